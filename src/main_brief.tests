// These tests run the real main with --brief.
import server/scenarios { run_command, write_file }
import ./main { exits, printed, risk_first, risks, run_rollout, with_tool }

const consent = """
  flag strict
  flag consent
  input age
    mul minimum strict 2
    add minimum minimum 16
    ge allowed age minimum
    jump_if allowed accept
    jump_if consent ask
    return refused minimum=minimum
  ask:
    return refused_for_now
  accept:
    return accepted
  """

const retries = """
  flag retry
  flag share
  input tries
  input devices
    mul left retry tries
  again:
    jump_unless left done
    sub left left 1
    jump again
  done:
    set codes 10
    jump_unless share out
    div codes codes devices
  out:
    return enrolled codes=codes
  """

test "--brief prints just the samples that can end badly, and counts the rest" with scenarios {
  with_tool(() => {
    plans = """
      never signups_paused
      never retire_sms,!passkeys
      bad enrolled_with_no_way_to_sign_in
      """
    expect run_rollout("--demo --brief", plans) == exits(3, """
      traveler: 9 outcomes in 393,216 allowed combinations
         count  outcome                                       example
        73,728  refused_too_risky                             penalize_vpn,strict_risk_limit
        73,728  sent_to_review                                penalize_vpn,strict_risk_limit,manual_review
        51,200  refused_too_few_factors                       retire_passwords,require_two_factors
        46,080  enrolled factors_to_set_up=1 session_days=30  retire_passwords
        46,080  enrolled factors_to_set_up=1 session_days=7   retire_passwords,short_sessions
        40,960  enrolled factors_to_set_up=2 session_days=30  -
        40,960  enrolled factors_to_set_up=2 session_days=7   short_sessions
        10,240  enrolled_with_no_way_to_sign_in               passkeys,retire_passwords,retire_sms,grace_period
        10,240  fault: division by zero at line 87            passkeys,retire_passwords,retire_sms,grace_period,split_recovery_codes

      Left out: 2 samples that can't end badly

      FAIL: 1 of 3 samples can end badly
      never passkeys,retire_passwords,retire_sms,grace_period  # traveler: enrolled_with_no_way_to_sign_in
      """)

    write_file("program", consent)
    write_file(
      "samples",
      "adult age=30\nteen age=17\nelder age=70\nchild age=9\ntwin age=17\nparent age=30\n",
    )
    expect run_rollout("program samples --brief", "bad refused\n") == exits(3, """
      teen: 3 outcomes in 4 allowed combinations
        count  outcome             example
            2  accepted            -
            1  refused minimum=18  strict
            1  refused_for_now     strict,consent

      child: 3 outcomes in 4 allowed combinations
        count  outcome             example
            2  refused_for_now     consent
            1  refused minimum=16  -
            1  refused minimum=18  strict

      twin: 3 outcomes in 4 allowed combinations
        count  outcome             example
            2  accepted            -
            1  refused minimum=18  strict
            1  refused_for_now     strict,consent

      Left out: 3 samples that can't end badly

      FAIL: 3 of 6 samples can end badly
      # with no flag on, child: refused minimum=16
      """)
  })
}

test "--brief may leave out all of the samples, or none" with scenarios {
  with_tool(() => {
    write_file("program", consent)
    write_file("samples", "adult age=30\nteen age=17\nchild age=9\n")
    expect run_rollout("program samples --brief", "bad refused\nnever !consent\n") == printed("""
      Left out: 3 samples that can't end badly

      PASS: no sample can end badly
      """)

    write_file("samples", "teen age=17\n")
    expect run_rollout("program samples --brief", "bad refused\n") == exits(3, """
      teen: 3 outcomes in 4 allowed combinations
        count  outcome             example
            2  accepted            -
            1  refused minimum=18  strict
            1  refused_for_now     strict,consent

      FAIL: 1 of 1 sample can end badly
      never strict  # teen: refused minimum=18
      """)

    write_file("program", "flag a\n  return ok\n")
    expect run_rollout("program --brief", "") == printed("""
      Left out: 1 sample that can't end badly

      PASS: no sample can end badly
      """)
  })
}

test "--brief prints a sample that can fault" with scenarios {
  with_tool(() => {
    write_file("program", retries)
    write_file(
      "samples",
      "patient tries=4 devices=1\nusual tries=3 devices=2\nnew tries=0 devices=0\n",
    )
    expect run_rollout("program samples --max-jumps 3 --brief", "") == exits(3, """
      patient: 2 outcomes in 4 allowed combinations
        count  outcome                                   example
            2  enrolled codes=10                         -
            2  fault: too many backward jumps at line 9  retry

      new: 2 outcomes in 4 allowed combinations
        count  outcome                             example
            2  enrolled codes=10                   -
            2  fault: division by zero at line 13  share

      Left out: 1 sample that can't end badly

      FAIL: 2 of 3 samples can end badly
      never retry  # patient: fault: too many backward jumps at line 9
      never share  # new: fault: division by zero at line 13
      """)
  })
}

test "--brief finds one sample among a thousand" with scenarios {
  with_tool(() => {
    var people = ""
    for i in 1..=1002 {
      people.add("u{i} age={if i == 700 { 17 } else { 18 + i % 50 }}\n")
    }

    write_file("program", consent)
    write_file("samples", people)
    expect run_rollout("program samples --brief", "bad refused\n") == exits(3, """
      u700: 3 outcomes in 4 allowed combinations
        count  outcome             example
            2  accepted            -
            1  refused minimum=18  strict
            1  refused_for_now     strict,consent

      Left out: 1,001 samples that can't end badly

      FAIL: 1 of 1,002 samples can end badly
      never strict  # u700: refused minimum=18
      """)
  })
}

test "with --brief, a line of --stats stays or goes with its report" with scenarios {
  with_tool(() => {
    whole = run_rollout("signup people --stats", "bad refused").stdout
    [teen, _, verdict] =
      whole.trim_end().split_text("\n\n").list() else panic("there are two samples")
    expect teen.contains("It took")
    expect run_rollout("signup people --stats --brief", "bad refused")
      == exits(3, "{teen}\n\nLeft out: 1 sample that can't end badly\n\n{verdict}")
  })
}

test "--brief never says that an unfinished sample can't end badly" with scenarios {
  with_tool(() => {
    write_file(
      "program",
      "flag a\nflag b\ninput n\njump_unless n end\njump_unless a end\nreturn on b=b\nend:\nreturn ok",
    )
    write_file("samples", "small n=0\nlarge n=1\ntiny n=0\n")
    expect run_rollout("program samples --budget 1 --brief", "bad on") == exits(1, """
      large: INCOMPLETE, as the diagrams outgrew their budget of 1 node
        at least  outcome  example
               2  ok       -
        Nothing is claimed about 2 of the 4 allowed combinations.

      Left out: 2 samples that can't end badly

      UNKNOWN: the diagrams outgrew their budget
      """)
    expect run_rollout("program samples --budget 1 --brief", "never a,b")
      == exits(1, "UNKNOWN: the diagrams outgrew their budget")
  })
}

test "--brief prints an unfinished sample that has no table at all" with scenarios {
  with_tool(() => {
    write_file("program", risk_first)
    write_file("samples", risks)
    expect run_rollout("program samples --brief --budget 0", "bad locked\n") == exits(1, """
      risky: INCOMPLETE, as the diagrams outgrew their budget of 0 nodes
        Nothing is claimed about 2 of the 2 allowed combinations.

      Left out: 2 samples that can't end badly

      UNKNOWN: the diagrams outgrew their budget
      """)
    expect run_rollout("program samples --brief --budget 0", "never a\n")
      == exits(1, "UNKNOWN: the diagrams outgrew their budget")
  })
}

test "--brief is in the help, and is refused without --rollout" with scenarios {
  with_tool(() => {
    expect run_command("--help").stdout.contains("--brief")
    for arguments in ["--demo --brief", "--demo --brief --alone -", "--brief"] {
      answer = run_command(arguments)
      expect answer.exit_code == 2 and answer.stdout == ""
      expect answer.stderr.contains("--brief needs --rollout")
    }
  })
}
