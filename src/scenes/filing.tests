// Filing a case: its details, their limits, and its id.
import server/scenarios { CommandResult, run_command, write_file }
import ./desks { plant }
import ./helpers { bags, edit_desk, names, one_problem, refused, with_desk }

test "bags and claims are numbered, listed and shown" with scenarios {
  with_desk(() => {
    expect bags("found 'black suitcase' --tag 12?456 --note 'shelf 4'") == "B1\n"
    expect bags("claim 'red rucksack' --route LIS-OSL") == "C1\n"
    expect bags("found pram --id B9") == "B9\n"
    expect bags("found skis") == "B10\n"
    expect bags("list") == """
      B1   found      12?456           black suitcase
      B9   found                       pram
      B10  found                       skis
      C1   claimed            LIS-OSL  red rucksack

      """
    expect bags("list claimed") == "C1  claimed      LIS-OSL  red rucksack\n"
    expect bags("list matched") == ""
    expect bags("show B1") == """
      case         B1
      stage        found
      tag          12?456
      description  black suitcase
      note         shelf 4

      """
    expect run_command("show B2") == refused("there's no case B2")
  })
}

test "bad details are refused" with scenarios {
  with_desk(() => {
    expect run_command(
      each("found ''", "found a --tag 1*2", "claim a --route Oslo", "show 7")
    ).exit_code == 2
    expect bags("list") == ""
  })
}

test "a pasted tag or route is refused" with scenarios {
  command = each("found pram", "claim pram", "amend B1")
  (option, value) = each(("--tag", "1".repeat(100_000)), ("--route", "OSL-".repeat(25_000)))
  with_desk(() => {
    _ = bags("found skis")
    result = run_command("{command} {option} {value}")
    expect result.exit_code == 2 and result.stdout == "" and result.stderr.contains(option)
    expect bags("list") == "B1  found        skis\n"
  })
}

test "a tag or a route may have 60 characters, counting its spaces and dashes" with scenarios {
  (command, id) = each(("found pram", "B2"), ("claim pram", "C1"), ("amend B1", "B1"))
  (option, longest) =
    each(("--tag", "12 3-4".repeat(10)), ("--route", "LIS, " + "AMS-".repeat(13) + "OSL"))
  with_desk(() => {
    _ = bags("found skis")
    result = run_command("{command} {option} '{longest} '")
    expect result == CommandResult {
      exit_code: 2,
      stderr: "bags: {option}: takes at most 60 characters (see --help)\n",
    }

    expect bags("list") == "B1  found        skis\n"
    _ = bags("{command} {option} '{longest}'")
    expect bags("show {id}").contains(longest)
  })
}

test "a description that's typed with only symbols has no word" with scenarios {
  (command, symbol) = (each("found", "claim", "amend B1 --description"), each("®", "™", "´", "❤️"))
  with_desk(() => {
    _ = bags("found pram")
    result = run_command("{command} {symbol}")
    expect result.exit_code == 2 and result.stderr.contains("needs at least one word")
    expect bags("list") == "B1  found        pram\n"
  })
}

test "a chosen id files one case, and never replaces another" with scenarios {
  with_desk(() => {
    expect bags("found pram --id B9") == "B9\n"
    expect bags("found pram --id B9") == "B9\n"
    expect run_command("found skis --id B9") == refused("B9 is another case's id")
    for other in ["--tag 456", "--route OSL", "--note shelf", "--date today"] {
      expect run_command("found pram --id B9 {other}") == refused("B9 is another case's id")
    }

    expect run_command("found skis --id C9") == refused("C9 isn't a bag's id")
    expect bags("list") == "B9  found        pram\n"

    _ = bags("found cot --id B9223372036854775807")
    expect run_command("found skis") == refused("choose an id with --id")
  })
}

test "a lost case's id isn't given to another while a link names it" with scenarios {
  (paths, command, lost, next) = each(
    ("matched/B1+C7", "claim", "C7", "C8"),
    ("delivered/C1+B7", "found", "B7", "B8"),
    ("rejected/B1+C7.0000000000000000.0000000000000000 found/B1", "claim", "C7", "C8"),
  )
  with_desk(() => {
    plant(paths)
    before = names()
    expect run_command("{command} cot --id {lost}")
      == refused("{lost} is held for a supervisor\nbags: {one_problem}")
    expect names() == before
    expect run_command("{command} cot").stdout == "{next}\n"
  })
}

test "a new case is numbered after one that was renamed by hand" with scenarios {
  stray = each("found/B7.bak", "found/B7~", "matched/C9+B7 (copy)", "rejected/B7+C9")
  with_desk(() => {
    write_file("desk/{stray}", "")
    expect run_command("found cot").stdout == "B8\n"
  })
}

test "a case that was renamed by hand keeps its id from --id too" with scenarios {
  (command, home) = each(("found", "found/B2"), ("claim", "claimed/C2"))
  id = home.last_bytes(2)
  with_desk(() => {
    plant("")
    edit_desk(top => top.rename(home, "{home}.bak"))
    before = names()
    expect run_command("{command} cot --id {id}")
      == refused("{id} is held for a supervisor\nbags: {one_problem}")
    expect names() == before
  })
}

test "a stray name only reserves an id that's set apart in it" with scenarios {
  with_desk(() => {
    for stray in ["B2.bak", "B30old"] { write_file("desk/found/{stray}", "") }
    expect run_command("found cot").stdout == "B3\n"
  })
}
