# An identity service decides whether someone may enroll, and on what terms.
# Each of the twenty settings is reasonable by itself. Some of them aren't when they meet.

flag signups_paused
flag invite_only
flag sso_skips_invite
flag raise_minimum_age
flag parental_consent
flag new_risk_model
flag penalize_vpn
flag penalize_new_device
flag trust_sso
flag strict_risk_limit
flag manual_review
flag passkeys
flag retire_passwords
flag authenticator_app
flag retire_sms
flag require_two_factors
flag grace_period
flag short_sessions
flag split_recovery_codes
flag new_welcome_email

input age
input invited
input via_sso
input risk           # from 0 to 100
input on_vpn
input new_device
input smartphone

# Who may start?
  jump_if signups_paused paused
  jump_unless invite_only check_age
  both admitted sso_skips_invite via_sso
  either admitted admitted invited
  jump_unless admitted uninvited

check_age:
  set minimum_age 13
  jump_unless raise_minimum_age compare_age
  set minimum_age 16
compare_age:
  lt underage age minimum_age
  jump_if underage minor

# How risky are they?
score_risk:
  jump_unless new_risk_model vpn
  mul risk risk 5
  div risk risk 4
vpn:
  both applies penalize_vpn on_vpn
  jump_unless applies device
  add risk risk 20
device:
  both applies penalize_new_device new_device
  jump_unless applies sso
  add risk risk 15
sso:
  both applies trust_sso via_sso
  jump_unless applies judge_risk
  div risk risk 2
judge_risk:
  mul tightening strict_risk_limit 20
  sub limit 80 tightening
  ge risky risk limit
  jump_if risky too_risky

# Which ways to sign in can they set up?
  eq factors retire_passwords 0
  eq sms retire_sms 0
  add factors factors sms
  jump_unless smartphone check_factors
  add factors factors passkeys
  add factors factors authenticator_app
check_factors:
  add needed 1 require_two_factors
  ge enough factors needed
  either enough enough grace_period   # The grace period was only meant for the second factor.
  jump_unless enough too_few_factors

# Ten recovery codes, which may be shared among the factors.
  set codes 10
  jump_unless split_recovery_codes session
  div codes codes factors

session:
  set days 30
  jump_unless short_sessions done
  set days 7
done:
  jump_unless factors locked_out
  min factors factors 2
  return enrolled factors_to_set_up=factors session_days=days

minor:
  jump_if parental_consent score_risk
  return refused_too_young minimum_age=minimum_age
too_risky:
  jump_if manual_review review
  return refused_too_risky
review:
  return sent_to_review
paused:
  return refused_paused
uninvited:
  return refused_uninvited
too_few_factors:
  return refused_too_few_factors
locked_out:
  return enrolled_with_no_way_to_sign_in
