import big { Nat }
import ./schedule { Schedule }
import ./tally { Tally }
import ./together

type Setting =
  | signups_paused
  | invite_only
  | sso_skips_invite
  | raise_minimum_age
  | parental_consent
  | new_risk_model
  | penalize_vpn
  | penalize_new_device
  | trust_sso
  | strict_risk_limit
  | manual_review
  | passkeys
  | retire_passwords
  | authenticator_app
  | retire_sms
  | require_two_factors
  | grace_period
  | short_sessions
  | split_recovery_codes
  | new_welcome_email

// Bit i is the setting in position i.
type Settings { bits: Int }

fn Settings.has(self, setting: Setting) -> Bool { (@bits >> Int(setting)) & 1 == 1 }

// The enrollment logic as ordinary code, which shares nothing with the parser or the machines.
fn enroll(on: Settings, inputs: [Int]) -> Text {
  [age, invited, via_sso, base_risk, on_vpn, new_device, smartphone] = inputs else panic("inputs")
  if on.has(:signups_paused) { return "refused_paused" }

  is_invited = invited == 1 or (on.has(:sso_skips_invite) and via_sso == 1)
  if on.has(:invite_only) and not is_invited { return "refused_uninvited" }

  minimum_age = if on.has(:raise_minimum_age) { 16 } else { 13 }
  if age < minimum_age and not on.has(:parental_consent) {
    return "refused_too_young minimum_age={minimum_age}"
  }

  var risk = if on.has(:new_risk_model) { base_risk * 5 / 4 } else { base_risk }
  if on.has(:penalize_vpn) { risk += 20 * on_vpn }
  if on.has(:penalize_new_device) { risk += 15 * new_device }
  if on.has(:trust_sso) and via_sso == 1 { risk /= 2 }
  if risk >= if on.has(:strict_risk_limit) { 60 } else { 80 } {
    return if on.has(:manual_review) { "sent_to_review" } else { "refused_too_risky" }
  }

  factors = Int(not on.has(:retire_passwords))
    + Int(not on.has(:retire_sms))
    + smartphone * (Int(on.has(:passkeys)) + Int(on.has(:authenticator_app)))
  needed = if on.has(:require_two_factors) { 2 } else { 1 }
  if factors < needed and not on.has(:grace_period) { return "refused_too_few_factors" }
  if factors == 0 and on.has(:split_recovery_codes) { return "fault: division by zero at line 87" }
  if factors == 0 { return "enrolled_with_no_way_to_sign_in" }

  days = if on.has(:short_sessions) { 7 } else { 30 }
  "enrolled factors_to_set_up={min(factors, 2)} session_days={days}"
}

test "the demonstration's counts and examples agree with a million separate runs" {
  set_time_limit(120s)
  (program, people) = load()
  expect program.flags == Setting.all.map(setting => Text(setting.name))
  inputs = people[each(0..3)].inputs

  var counts = Map<Text, Int>(), fewest_on = Map<Text, Int>()
  for bits in 0..1 << 20 {
    outcome = enroll(Settings { bits }, inputs)
    counts.increment(outcome)
    edit fewest = fewest_on.get_or_insert(outcome, 20)
    fewest = min(fewest, bits.count_ones())
  }

  tally = Tally.of(
    program,
    together.run(program, Schedule.of(program), inputs, 100, 1000),
    Nat.from_u64(1 << 20),
  )
  expect tally.entries.size == counts.size
  for entry in tally.entries {
    expect entry.count.decimal() == "{counts[entry.outcome]}"
    var bits = 0
    for flag, is_on in entry.example { bits |= Int(is_on) << flag }
    expect enroll(Settings { bits }, inputs) == entry.outcome
    expect bits.count_ones() == fewest_on[entry.outcome]
  }
}
