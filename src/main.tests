// The command line, and a desk that isn't there. The other tests that run main are in scenes/, with
// a file for each subject.
import server/scenarios { CommandResult, main_host, run_command, write_file }
import ./scenes/helpers { bags, edit_desk, with_desk }

test "--help lists reopen" with scenarios {
  with_desk(() => { expect bags("--help").contains("\n  reopen ID ") })
}

test "an option that's given twice is refused, even with the same value" with scenarios {
  details = [
    ("--tag", "--tag KL123456 --tag KL654321"),
    ("--tag", "--tag=456 --note shelf --tag 456"),
    ("--route", "--route OSL --route ''"),
    ("--date", "--date today --date today"),
    ("--note", "--note Ana --note 555"),
  ]
  var lines: List<(Text, Text)> = [
    ("--id", "found cot --id B3 --id B3"),
    ("--id", "claim cot --id C3 --id C4"),
    ("--description", "amend B1 --description cot --description cot"),
    ("--top", "suggest --top 1 --top 1"),
    ("--anyway", "match B1 C1 --anyway --anyway"),
    ("--on", "due --on today --on today"),
    ("--on", "sweep --on 2026-01-01 --on today"),
    ("--desk", "--desk other --desk desk withdraw B1"),
    ("--desk", "--desk desk withdraw B1 --desk desk"),
  ]
  for command in ["found cot", "claim 'two suitcases'", "amend B1"] {
    for (option, words) in details { lines.push((option, "{command} {words}")) }
  }

  with_desk(() => {
    for command in ["found pram --date 2026-01-01", "claim skis"] { _ = bags(command) }
    before = bags("list") + bags("show B1")
    for (option, line) in lines {
      expect run_command(line)
        == CommandResult { exit_code: 2, stderr: "bags: {option} was given twice (see --help)\n" }

      expect bags("list") + bags("show B1") == before
    }
  })
}

test "a folder that isn't a desk is left alone" with scenarios {
  with_desk(() => {
    expect run_command("--desk other list") == CommandResult {
      exit_code: 2,
      stderr: "bags: other is missing. `bags init` makes a desk\n",
    }

    write_file("other/found/B1", "")
    expect run_command("--desk other list").stderr.starts_with("bags: other/claimed is missing")
  })
}

test "nothing runs while any folder is missing, until init makes it again" with scenarios {
  folder = each(Folder.all.map(folder => copy folder.name) + ["rejected"])
  with_desk(() => {
    edit_desk(top => top.remove(folder))
    expect run_command("found pram") == CommandResult {
      exit_code: 2,
      stderr: "bags: desk/{folder} is missing. `bags init` makes a desk\n",
    }

    _ = bags("init")
    expect bags("found pram") == "B1\n"
  })
}

test "a file in place of the desk or any of its folders means that there's no desk" with scenarios {
  path = each(Folder.all.map(folder => "desk/{folder.name}") + ["desk/rejected", "desk"])
  with_desk(() => {
    main_host().run_function(() => io.Folder.open_to_edit(".").remove_tree(path))
    write_file(path, "")
    expect run_command("found pram")
      == CommandResult { exit_code: 2, stderr: "bags: {path}: it isn't a folder\n" }
  })
}
