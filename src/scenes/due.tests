// What `due` lists.
import server/scenarios { CommandResult, run_command, write_file }
import ./desks { plant, with_dated_desk }
import ./helpers { actions, bags, names, one_problem, set_clock, with_desk }

test "what's due is listed, oldest first" with scenarios {
  with_dated_desk(() => {
    before = names()
    expected = """
      case  days  action      note
      B11    126  check C5    shelf 11
      B12    126  dispose     shelf 12
      B7      96  check C1    shelf 7
      B9      90  dispose     shelf 9
      C2      21  compensate  ref 102
      C1      16  trace       ref 101
      C5       8  deliver     ref 105
      C3       5  trace       ref 103
      undated: 2

      """
    expect bags("due --on 2027-01-05") == expected
    set_clock("2027-01-05T23:59:00Z")
    for command in ["due", "due --on today"] { expect bags(command) == expected }
    expect names() == before
  })
}

test "only open cases are due or undated" with scenarios {
  with_desk(() => {
    expect bags("due") == "nothing is due\n"
    plant("")
    expect bags("due") == "nothing is due\nundated: 4\n"
    for command in ["match B1 C1", "withdraw B2", "withdraw C2"] { _ = bags(command) }
    expect bags("due") == "nothing is due\nundated: 2\n"
    for id in ["B1", "B2", "C1", "C2"] { _ = bags("amend {id} --date 2026-01-09") }
    expect bags("due") == "case  days  action      note\nC1     365  compensate\n"
    _ = bags("handover B1 C1")
    expect bags("due") == "nothing is due\n"
  })
}

test "a claim is chased from 5 days, and compensated from 21" with scenarios {
  (command, chase) = each(("list", "trace"), ("match B1 C1", "deliver"))
  with_desk(() => {
    for step in ["found pram --date today", "claim pram --date today", command] { _ = bags(step) }
    for day in ["2026-01-01", "2027-01-13"] { expect actions("--on {day}") == "" }
    expect actions("--on 2027-01-14") == "C1 5 {chase}"
    expect actions("--on 2027-01-29") == "C1 20 {chase}"
    expect actions("--on 2027-01-30") == "C1 21 compensate"
  })
}

test "of one age, bags come before claims, and then the lower number" with scenarios {
  with_desk(() => {
    for id in ["C10", "C9", "C2"] { _ = bags("claim skis --id {id} --date 2026-10-11") }
    for id in ["B100", "B20"] { _ = bags("found pram --id {id} --date 2026-10-11") }
    for command in ["found cot --id B1", "match B1 C2"] { _ = bags(command) }
    expect actions("")
      == "B20 90 dispose, B100 90 dispose, C2 90 compensate, C9 90 compensate, C10 90 compensate"
  })
}

test "a bag is checked against the best open claim that wasn't rejected" with scenarios {
  with_desk(() => {
    for command in [
      "found pram --tag KL123456 --date 2026-10-11",
      "found cot",
      "claim skis --id C1 --tag 23456",
      "claim pram --id C9 --tag 23456",
      "claim pram --id C10 --tag 23456",
      "match B2 C9",
    ] {
      _ = bags(command)
    }

    for (command, action) in [
      ("dispatch B2 C9", "check C9"),
      ("handover B2 C9", "check C10"),
      ("reject B1 C10", "check C1"),
      ("withdraw C1", "dispose"),
      ("amend C10 --date today", "dispose"),
      ("amend C10 --route OSL", "check C10"),
    ] {
      _ = bags(command)
      expect actions("") == "B1 90 {action}"
    }
  })
}

test "a score of 35 keeps a bag, and 34 doesn't" with scenarios {
  with_desk(() => {
    _ = bags("found pram --route OSL --date 2026-10-11")
    _ = bags("claim pram --route LIS-AMS-OSL --date 2026-10-08")
    expect bags("suggest").contains("B1      34")
    expect actions("") == "C1 93 compensate, B1 90 dispose"
    for command in ["amend B1 --tag 23456", "claim skis --tag KL123456"] { _ = bags(command) }
    _ = bags("withdraw C1")
    expect bags("suggest").contains("B1      35")
    expect actions("") == "B1 90 check C2"
  })
}

test "what's due leaves out held cases, and warns" with scenarios {
  with_desk(() => {
    for command in ["found pram", "claim skis"] { _ = bags("{command} --date 2026-01-09") }
    write_file(each("desk/claimed/C2", "desk/matched/B2+C2"), "")
    expect run_command("due") == CommandResult {
      stdout: "case  days  action      note\nB1     365  dispose\nC1     365  compensate\n",
      stderr: "bags: {one_problem}\n",
    }
  })
}
