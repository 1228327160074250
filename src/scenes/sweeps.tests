// What a sweep withdraws, and what stops it. faults.tests and clerks.tests have sweeps too.
import server/scenarios { CommandResult, run_command, write_file }
import ./desks { Leftover, plant, with_dated_desk }
import ./helpers { bags, names, one_problem, refused, set_clock, suggested, with_desk, write_case }

const not_swept = "nothing is swept until a supervisor has put the desk in order"

test "a sweep withdraws the bags that may go, and stops for a damaged claim" with scenarios {
  with_dated_desk(() => {
    expect bags("sweep --on 2027-01-05") == "B9 is withdrawn\nB12 is withdrawn\n"
    expect bags("sweep --on 2027-01-05") == "nothing to sweep\n"
    write_file("desk/claimed/C8", `{"id": "C8", "descr`)
    expect run_command("sweep --on 2027-01-06") == refused("{not_swept}\nbags: {one_problem}")
    listed = run_command("list found")
    expect listed.exit_code == 0 and listed.stdout == """
      B1   found  2026-12-18            OSL  black suitcase
      B2   found  2026-12-19            OSL  black suitcase
      B3   found  2026-12-22            OSL  black suitcase
      B4   found  2026-12-23            OSL  black suitcase
      B5   found  2027-01-04            OSL  black suitcase
      B6   found                        OSL  black suitcase
      B7   found  2026-10-01  23456     OSL  black suitcase
      B8   found  2026-12-21            OSL  black suitcase
      B10  found  2026-10-08                 silver box
      B11  found  2026-09-01  LH777888       blue backpack

      """

    scenarios.remove_file("desk/claimed/C8")
    expect bags("sweep") == "B10 is withdrawn\n"
  })
}

test "a word in place of a tag is shown as typed, and neither loses a bag nor keeps one"
    with scenarios {
  with_desk(() => {
    for command in ["found pram --tag Un-known", "claim pram --tag KL123456"] {
      _ = bags("{command} --route LIS-AMS --date 2026-10-11")
    }

    _ = bags("found cot --tag unknown --date 2026-10-11")
    _ = bags("claim skis --tag unknown")
    expect bags("sweep") == "B2 is withdrawn\n"
    expect suggested("") == "C1 B1"
    expect bags("show B1").contains("tag          Un-known\n")
  })
}

test "a sweep can't be for a day after today" with scenarios {
  with_desk(() => {
    _ = bags("found pram --date 2026-10-12")
    expect run_command("sweep --on 2027-01-10")
      == CommandResult { exit_code: 2, stderr: "bags: --on: can't be a day after today\n" }
    for command in ["sweep", "sweep --on today", "sweep --on 2027-01-09"] {
      expect bags(command) == "nothing to sweep\n"
    }

    set_clock("2027-01-10T00:00:00Z")
    expect bags("sweep") == "B1 is withdrawn\n"
  })
}

test "a problem for a supervisor stops a sweep, even one with nothing to do" with scenarios {
  day = each("today", "2026-01-09")
  (path, contents) = each(
    ("claimed/C2", ""),
    ("found/B4", ""),
    ("dispatched/C1+B1", ""),
    ("claimed/C2.bak", `{"id": "C2", "description": "skis"}`),
    ("matched/C2+B4", `{"id": "C2", "description": "skis"}`),
    ("rejected/B2+C2.0000000000000000.0000000000000000", ""),
  )
  with_desk(() => {
    for command in ["found pram", "claim pram", "match B1 C1", "dispatch B1 C1"] {
      _ = bags(command)
    }

    for bag in ["skis", "cot"] { _ = bags("found {bag} --date 2026-01-09") }
    write_file("desk/{path}", contents)
    before = names()
    expect run_command("sweep --on {day}") == refused("{not_swept}\nbags: {one_problem}")
    expect names() == before
  })
}

test "a sweep doesn't read closed cases" with scenarios {
  with_desk(() => {
    _ = bags("found pram --date 2026-01-09")
    write_file("desk/withdrawn/C1", "")
    expect bags("sweep") == "B1 is withdrawn\n"
  })
}

test "a sweep judges the cases as recovery leaves them" with scenarios {
  (leftover, swept) =
    each((Leftover.bag_linked, "B1 is withdrawn\n"), (Leftover.both_linked, "nothing to sweep\n"))
  with_desk(() => {
    plant(leftover.paths)
    write_case("found/B1", "pram", date: "2026-01-09")
    expect run_command("sweep")
      == CommandResult { stdout: swept, stderr: "bags: {leftover.repair}\n" }
  })
}

test "a bag that was once matched is only kept by the usual rule" with scenarios {
  (tag, commands, swept) = each(
    ("KL123456", ["dispatch B1 C1", "cancel B1 C1"], "B1 is withdrawn\n"),
    ("KL123456", ["handover B1 C1", "reopen C1"], "nothing to sweep\n"),
    ("", ["handover B1 C1", "reopen C1"], "B1 is withdrawn\n"),
  )
  with_desk(() => {
    for command in ["found", "claim"] { _ = bags("{command} pram --tag '{tag}' --date 2026-09-01") }
    _ = bags("match B1 C1")
    for command in commands { expect run_command(command).exit_code == 0 }
    expect bags("sweep") == swept
  })
}
