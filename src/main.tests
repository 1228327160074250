// These tests run the real main on a simulated machine.
import server/scenarios { CommandResult, run_command, write_file }

fn with_desk(scene: fn()) {
  scenarios.run(main, autostart: false, () => {
    expect run_command("init") == CommandResult {}
    scene()
  })
}

// Runs a command that has to succeed with no warning, and returns what it printed.
fn bags(arguments: Str) -> Text {
  result = run_command(arguments)
  expect result.stderr == "" and result.exit_code == 0
  result.stdout
}

fn refused(reason: Str) -> CommandResult {
  CommandResult { exit_code: 1, stderr: "bags: {reason}\n" }
}

test "bags and claims are numbered, listed and shown" with scenarios {
  with_desk(() => {
    expect bags("found 'black suitcase' --tag 12?456 --note 'shelf 4'") == "B1\n"
    expect bags("claim 'red rucksack' --route LIS-OSL") == "C1\n"
    expect bags("found pram --id B9") == "B9\n"
    expect bags("found skis") == "B10\n"
    expect bags("list") == """
      B1   found    12?456           black suitcase
      B9   found                     pram
      B10  found                     skis
      C1   claimed          LIS-OSL  red rucksack

      """
    expect bags("list claimed") == "C1  claimed    LIS-OSL  red rucksack\n"
    expect bags("list matched") == ""
    expect bags("show B1") == """
      case         B1
      stage        found
      tag          12?456
      description  black suitcase
      note         shelf 4

      """
    expect run_command("show B2") == refused("there's no case B2")
  })
}

test "a chosen id files one case, and never replaces another" with scenarios {
  with_desk(() => {
    expect bags("found pram --id B9") == "B9\n"
    expect bags("found pram --id B9") == "B9\n"
    expect run_command("found skis --id B9") == refused("B9 is another case's id")
    expect run_command("found skis --id C9") == refused("C9 isn't a bag's id")
    expect bags("list") == "B9  found      pram\n"

    _ = bags("found cot --id B9223372036854775807")
    expect run_command("found skis") == refused("choose an id with --id")
  })
}

test "bad details are refused" with scenarios {
  with_desk(() => {
    expect run_command(
      each("found ''", "found a --tag 1*2", "claim a --route Oslo", "show 7")
    ).exit_code == 2
    expect bags("list") == ""
  })
}

test "a folder that isn't a desk is left alone" with scenarios {
  with_desk(() => {
    expect run_command("--desk other list") == CommandResult {
      exit_code: 2,
      stderr: "bags: other is missing. `bags init` makes a desk\n",
    }

    write_file("other/found/B1", "")
    expect run_command("--desk other list").stderr.starts_with("bags: other/claimed is missing")
  })
}

test "only a waiting bag and claim can be rejected" with scenarios {
  with_desk(() => {
    _ = bags("found pram")
    _ = bags("claim pram")
    expect run_command("reject B1 B1") == refused("B1 and B1 aren't a bag and a claim")
    expect run_command("reject B1 C2") == refused("there's no case C2")
    for command in ["reject B1 C1", "reject C1 B1"] {
      expect bags(command) == "B1 and C1 won't be suggested again unless their details change\n"
    }
  })
}
