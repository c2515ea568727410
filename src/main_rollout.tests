// These tests run the real main with --rollout.
import server/scenarios { run_command, write_file }
import ./main { exits, printed, refused, run_rollout, with_tool }

const lockout =
  "flag a\nflag b\nboth x a b\njump_if x locked\nreturn fine\nlocked:\nreturn locked_out\n"

const checkout = """
  flag zone_pricing
  flag coupons
  flag free_shipping
  flag split_payment
  input total
  input cards
    mul off coupons 30
    sub total total off
    mul off zone_pricing 15
    sub total total off
    jump_if free_shipping pay
    add total total 10
  pay:
    le loss total 0
    jump_if loss unpaid
    jump_unless split_payment done
    div total total cards
  done:
    return paid
  unpaid:
    return given_away total=total
  """

// Goes through the hours. Each check has two handlers at the end of the file, which jump back.
fn hourly(checks: Size, hours: Size) -> Text {
  var flags = "", body = "", handlers = ""
  for i in 0..checks {
    flags.add("flag old{i}\nflag new{i}\n")
    body.add("le t of_day {i}\njump_if t done{i}\n")
    body.add("jump_if new{i} by_new{i}\njump_if old{i} by_old{i}\ndone{i}:\n")
    handlers.add("by_new{i}:\nset way 2\njump done{i}\nby_old{i}:\nset way 1\njump done{i}\n")
  }

  "{flags}input hour\nadd end hour {hours}\nset way 0\nnext:\nrem of_day hour 24\n{body}"
    + "add hour hour 1\nlt t hour end\njump_if t next\nreturn ok way=way\n{handlers}"
}

// Verdicts

test "a rollout passes if no allowed combination ends badly" with scenarios {
  with_tool(() => {
    expect run_rollout("signup people", "bad refused\nnever strict,!lenient") == printed("""
      teen: 1 outcome in 6 allowed combinations
        count  outcome   example
            6  accepted  -

      adult: 1 outcome in 6 allowed combinations
        count  outcome   example
            6  accepted  -

      PASS: no sample can end badly
      """)
    expect run_rollout("plain --stats", "") == printed("""
      main: 1 outcome in 1 allowed combination
        count  outcome  example
            1  ok       -
        It took 1 instruction and 0 nodes.

      PASS: no sample can end badly
      """)
  })
}

test "it fails if one does, and lists the causes" with scenarios {
  with_tool(() => {
    plans = """
      # What may ship this quarter.
      never signups_paused
      never retire_sms,!passkeys   # Passkeys come first.

      bad enrolled_with_no_way_to_sign_in
      """
    expect run_rollout("--demo", plans) == exits(3, """
      employee: 6 outcomes in 393,216 allowed combinations
          count  outcome                                       example
        122,880  enrolled factors_to_set_up=2 session_days=30  -
        122,880  enrolled factors_to_set_up=2 session_days=7   short_sessions
         98,304  refused_uninvited                             invite_only
         18,432  enrolled factors_to_set_up=1 session_days=30  retire_passwords
         18,432  enrolled factors_to_set_up=1 session_days=7   retire_passwords,short_sessions
         12,288  refused_too_few_factors                       retire_passwords,require_two_factors

      teenager: 8 outcomes in 393,216 allowed combinations
          count  outcome                                       example
        107,520  enrolled factors_to_set_up=2 session_days=30  -
        107,520  enrolled factors_to_set_up=2 session_days=7   short_sessions
         98,304  refused_too_young minimum_age=16              raise_minimum_age
         18,432  refused_too_risky                             new_risk_model,penalize_new_device,strict_risk_limit
         18,432  sent_to_review                                new_risk_model,penalize_new_device,strict_risk_limit,manual_review
         16,128  enrolled factors_to_set_up=1 session_days=30  retire_passwords
         16,128  enrolled factors_to_set_up=1 session_days=7   retire_passwords,short_sessions
         10,752  refused_too_few_factors                       retire_passwords,require_two_factors

      traveler: 9 outcomes in 393,216 allowed combinations
         count  outcome                                       example
        73,728  refused_too_risky                             penalize_vpn,strict_risk_limit
        73,728  sent_to_review                                penalize_vpn,strict_risk_limit,manual_review
        51,200  refused_too_few_factors                       retire_passwords,require_two_factors
        46,080  enrolled factors_to_set_up=1 session_days=30  retire_passwords
        46,080  enrolled factors_to_set_up=1 session_days=7   retire_passwords,short_sessions
        40,960  enrolled factors_to_set_up=2 session_days=30  -
        40,960  enrolled factors_to_set_up=2 session_days=7   short_sessions
        10,240  enrolled_with_no_way_to_sign_in               passkeys,retire_passwords,retire_sms,grace_period
        10,240  fault: division by zero at line 87            passkeys,retire_passwords,retire_sms,grace_period,split_recovery_codes

      FAIL: 1 of 3 samples can end badly
      never passkeys,retire_passwords,retire_sms,grace_period  # traveler: enrolled_with_no_way_to_sign_in
      """)
  })
}

test "a fault doesn't matter if it's ruled out" with scenarios {
  with_tool(() => {
    expect run_rollout("spin --max-jumps 9", "").exit_code == 3
    expect run_rollout("spin", "never stuck").exit_code == 0
  })
}

test "a sample may be named PASS, a rule repeated, and a bad outcome out of reach" with scenarios {
  with_tool(() => {
    write_file(
      "program",
      "flag a\r\nflag b\ninput risk\r\nboth x a risk # Note.\njump_if x shut\r\n"
        + "return ok\nreturn unreached\r\nshut:\nreturn locked",
    )
    write_file("samples", "PASS risk=1\r\n\ncalm risk=0\n")
    rules = "# Rules\r\nbad locked\nbad unreached\r\nnever a,!b\nnever a,!b\r\n"
    expect run_rollout("program samples", rules) == exits(3, """
      PASS: 2 outcomes in 3 allowed combinations
        count  outcome  example
            2  ok       -
            1  locked   a,b

      calm: 1 outcome in 3 allowed combinations
        count  outcome  example
            3  ok       -

      FAIL: 1 of 2 samples can end badly
      never a,b  # PASS: locked
      """)
  })
}

test "a bad rollout is refused, with no report" with scenarios {
  with_tool(() => {
    write_file("program", lockout)
    expect run_rollout("program", "never a,!b\nbad locked_owt\n")
      == refused("rollout.txt:2: no return has the outcome 'locked_owt'")
    expect run_rollout("program", "never a,b\nnever !a\nnever a,!b\n")
      == refused("rollout.txt: the rules allow no combination")
    expect run_command("program --rollout missing") == refused("missing: no such file or folder")

    answer = run_rollout("program --alone a", "")
    expect answer.exit_code == 2 and answer.stdout == ""
    expect answer.stderr.contains("--alone can't be used with --rollout")
  })
}

// Causes

test "the causes are one list for all the samples, and pasting them gives a pass" with scenarios {
  with_tool(() => {
    write_file("program", checkout)
    write_file(
      "samples",
      """
        large total=100 cards=2
        medium total=40 cards=1
        small total=25 cards=1
        voucher total=100 cards=0
        """,
    )
    answer = run_rollout("program samples", "bad given_away\n")
    expect answer == exits(3, """
      large: 1 outcome in 16 allowed combinations
        count  outcome  example
           16  paid     -

      medium: 2 outcomes in 16 allowed combinations
        count  outcome              example
           14  paid                 -
            2  given_away total=-5  zone_pricing,coupons,free_shipping

      small: 4 outcomes in 16 allowed combinations
        count  outcome               example
           10  paid                  -
            2  given_away total=-10  zone_pricing,coupons
            2  given_away total=-20  zone_pricing,coupons,free_shipping
            2  given_away total=-5   coupons,free_shipping

      voucher: 2 outcomes in 16 allowed combinations
        count  outcome                             example
            8  fault: division by zero at line 17  split_payment
            8  paid                                -

      FAIL: 3 of 4 samples can end badly
      never split_payment  # voucher: fault: division by zero at line 17
      never coupons,free_shipping  # small: given_away total=-5
      never zone_pricing,coupons  # small: given_away total=-10
      """)

    pasted = answer.stdout.lines().last_items(3).join("\n")
    expect run_rollout("program samples", "bad given_away\n{pasted}").exit_code == 0
  })
}

test "a cause may have no flag on" with scenarios {
  with_tool(() => {
    write_file(
      "program",
      """
        flag backoff
        flag give_up
        flag log
          set tries 0
        again:
          add tries tries 1
          ge enough tries 3
          both stop enough give_up
          jump_unless stop again
          return stopped tries=tries slow=backoff
        """,
    )
    expect run_rollout("program --max-jumps 5", "never log\n") == exits(3, """
      main: 3 outcomes in 4 allowed combinations
        count  outcome                                   example
            2  fault: too many backward jumps at line 9  -
            1  stopped tries=3 slow=0                    give_up
            1  stopped tries=3 slow=1                    backoff,give_up

      FAIL: 1 of 1 sample can end badly
      # with no flag on, main: fault: too many backward jumps at line 9
      """)
  })
}

test "only ten causes are listed" with scenarios {
  with_tool(() => {
    var flags = "", code = "both pair x y\n"
    for i, name in ["k", "j", "i", "h", "g", "f", "e", "d", "c", "b", "pair"] {
      flags.add(if name == "pair" { "flag x\nflag y\n" } else { "flag {name}\n" })
      code.add("set rule {i + 1}\njump_if {name} broke\n")
    }

    write_file("program", "{flags}{code}return fine\nbroke:\nreturn broken rule=rule\n")
    expect run_rollout("program", "bad broken\n") == exits(3, """
      main: 12 outcomes in 4,096 allowed combinations
        count  outcome         example
        2,048  broken rule=1   k
        1,024  broken rule=2   j
          512  broken rule=3   i
          256  broken rule=4   h
          128  broken rule=5   g
           64  broken rule=6   f
           32  broken rule=7   e
           16  broken rule=8   d
            8  broken rule=9   c
            4  broken rule=10  b
            3  fine            -
            1  broken rule=11  x,y

      FAIL: 1 of 1 sample can end badly
      never b  # main: broken rule=10
      never c  # main: broken rule=9
      never d  # main: broken rule=8
      never e  # main: broken rule=7
      never f  # main: broken rule=6
      never g  # main: broken rule=5
      never h  # main: broken rule=4
      never i  # main: broken rule=3
      never j  # main: broken rule=2
      never k  # main: broken rule=1
      # There are more.
      """)
  })
}

// The budget

test "ruling out most of a program that outgrows the budget lets it finish" with scenarios {
  with_tool(() => {
    var flags = "", code = "set x 0\n", rules = ""
    for i in 0..40 {
      flags.add("flag f{i}\n")
      code.add("mul x x 2\nadd x x f{i}\n")
      if 1 <= i <= 37 { rules.add("never f{i}\n") }
    }

    write_file("program", "{flags}{code}div check 1 x\nreturn bucket x=x\n")
    expect run_rollout("program --budget 100000", "{rules}never !f39\nnever f0,f38\n")
      == printed("""
        main: 3 outcomes in 3 allowed combinations
          count  outcome                example
              1  bucket x=1             f39
              1  bucket x=3             f38,f39
              1  bucket x=549755813889  f0,f39

        PASS: no sample can end badly
        """)
  })
}

test "the verdict is unknown if a sample or the rules outgrow the budget" with scenarios {
  with_tool(() => {
    write_file("program", lockout)
    expect run_rollout("program --budget 0", "bad locked_out\n") == exits(1, """
      main: INCOMPLETE, as the diagrams outgrew their budget of 0 nodes
        Nothing is claimed about 4 of the 4 allowed combinations.

      UNKNOWN: the diagrams outgrew their budget
      """)
    expect run_rollout("program --budget 1", "never a,b")
      == exits(1, "UNKNOWN: the diagrams outgrew their budget")

    // It's so even though a bad outcome has been found.
    expect run_rollout("gated --budget 1", "bad ok") == exits(1, """
      main: INCOMPLETE, as the diagrams outgrew their budget of 1 node
        at least  outcome  example
               2  ok       -
        Nothing is claimed about 2 of the 4 allowed combinations.

      UNKNOWN: the diagrams outgrew their budget
      """)
  })
}

test "if the search for causes outgrows the budget, those that are certain are listed"
    with scenarios {
  with_tool(() => {
    // Each sample has one pair of its own. Setting the pairs aside together takes a wide diagram.
    var text = "input n\n", people = ""
    for i in 0..12 { text.add("flag f{i}\nset unused f{i}\n") }
    for i in 0..6 {
      text.add("ne t n {i}\njump_if t l{i}\nboth t f{i} f{i + 6}\njump_if t clash\nl{i}:\n")
      people.add("s{i} n={i}\n")
    }

    write_file("program", text + "return ok\nclash:\nreturn clash")
    write_file("samples", people)
    causes = List.filled_by(6, i => "never f{i},f{i + 6}  # s{i}: clash\n").join("")
    whole = run_rollout("program samples", "bad clash")
    expect whole.exit_code == 3
      and whole.stdout.ends_with("\nFAIL: 6 of 6 samples can end badly\n{causes}")
    expect run_rollout("program samples --budget 14", "bad clash")
      == exits(3, "{whole.stdout}# The search for causes outgrew the budget.")
  })
}

// The limit on jumps

test "a limit on jumps that nothing reaches doesn't cost the verdict" with scenarios {
  with_tool(() => {
    write_file("program", hourly(checks: 10, hours: 8760))
    write_file("samples", "p0 hour=0\n")
    expect run_rollout("program samples --brief --budget 5000", "")
      == printed("Left out: 1 sample that can't end badly\n\nPASS: no sample can end badly")
  })
}

test "a combination that passes the limit by one jump faults there" with scenarios {
  with_tool(() => {
    write_file("program", hourly(checks: 2, hours: 25).replace("\n", "\r\n"))
    write_file("samples", "midnight hour=0  # Fits.\r\none hour=1\r\n")
    rules = "# Only the new ways.\r\nnever old0\r\nnever old1\r\nnever new1,!new0\r\n"
    expect run_rollout("program samples --max-jumps 69", rules) == exits(3, """
      midnight: 2 outcomes in 3 allowed combinations
        count  outcome   example
            2  ok way=2  new0
            1  ok way=0  -

      one: 3 outcomes in 3 allowed combinations
        count  outcome                                    example
            1  fault: too many backward jumps at line 26  new0,new1
            1  ok way=0                                   -
            1  ok way=2                                   new0

      FAIL: 1 of 2 samples can end badly
      never new0,new1  # one: fault: too many backward jumps at line 26
      """)
  })
}
