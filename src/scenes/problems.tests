// What's listed and held for a supervisor.
import file_details
import server/scenarios { CommandResult, main_host, run_command, write_file }
import ./desks { Write, plant, rejection }
import ./helpers { bags, names, one_problem, paths_of, read_link, refused, with_desk }

test "an impossible pattern is listed and left alone, and other cases carry on" with scenarios {
  with_desk(() => {
    plant("matched/B1+C1 matched/C1+B1 matched/C2+B1")
    before = names()
    expect run_command("recover") == CommandResult {
      exit_code: 4,
      stdout: """
        for a supervisor: B1, C1, C2: a case is paired with more than one other
          matched/B1+C1
          matched/C1+B1
          matched/C2+B1
        1 case in order, 1 problem

        """,
    }

    expect run_command("reject B2 C2")
      == refused("C2 is held for a supervisor\nbags: {one_problem}")
    expect run_command("list")
      == CommandResult { stdout: "B2  found        skis\n", stderr: "bags: {one_problem}\n" }
    expect names() == before
  })
}

test "damaged, stray and lost files are listed" with scenarios {
  with_desk(() => {
    plant("")
    _ = bags("reject B2 C2")
    scenarios.remove_file("desk/claimed/C2")
    write_file("desk/found/B1", `{"id": "B2", "description": "skis"}`)
    write_file("desk/matched/to\ndo", "")
    expect run_command("recover").stdout == """
      for a supervisor: a name isn't one that the desk makes
        matched/to\\ndo
      for a supervisor: C2: the case is in no folder, but a rejection names it
      for a supervisor: B1: can't read found/B1: it holds the details of B2
        found/B1
      2 cases in order, 3 problems

      """
    expect run_command("claim cot").stdout == "C3\n"
  })
}

test "a killed save's draft is removed, but a folder with such a name is only listed"
    with scenarios {
  folder = each("found", "rejected")
  with_desk(() => {
    plant("")
    write_file("desk/found/.B3.08a60607b54d8395.saving~", "")
    photo = "{folder}/.partial-tree-of-photos/pram.jpg"
    write_file("desk/{photo}", "a photo")
    expect run_command("recover") == CommandResult {
      exit_code: 4,
      stdout: """
        for a supervisor: a name isn't one that the desk makes
          {folder}/.partial-tree-of-photos
        4 cases in order, 1 problem

        """,
    }

    expect not names().contains("saving") and read_link(photo) == "a photo"
    expect run_command("match B1 C1").exit_code == 0
  })
}

test "a folder or a symbolic link with a case's name is held, and the desk carries on"
    with scenarios {
  with_desk(() => {
    plant("")
    write_file("desk/found/B3/pram.jpg", "")
    main_host().run_function(() => file_details.make_symlink("C1", "desk/claimed/C3"))
    expect run_command("recover").stdout == """
      for a supervisor: B3: can't read found/B3: it's a folder
        found/B3
      for a supervisor: C3: can't read claimed/C3: it's a symbolic link, which isn't followed
        claimed/C3
      4 cases in order, 2 problems

      """
  })
}

test "a lost bag is listed once, however many rejections name it" with scenarios {
  with_desk(() => {
    plant("claimed/C1 claimed/C2 {rejection} {rejection.replace("C1", "C2")}")
    expect run_command("recover").stdout == """
      for a supervisor: B1: the case is in no folder, but a rejection names it
      3 cases in order, 1 problem

      """
  })
}

test "a case that this clerk may not read is held" with scenarios {
  with_desk(() => {
    plant("")
    main_host().edit_disk(disk => { disk.denied = ["desk/found/B1"] })
    result = run_command("recover")
    expect result.stdout.starts_with("for a supervisor: B1: can't read found/B1: ")
    expect result.exit_code == 4
  })
}

test "a stray name beside a case doesn't hold that case" with scenarios {
  with_desk(() => {
    plant("")
    write_file("desk/found/B1~", "")
    for command in ["found pram --id B1", "match B1 C1"] {
      expect run_command(command).exit_code == 0
    }
  })
}

test "no command changes a case whose file is damaged" with scenarios {
  (write, id) = (each(Write.all), each("B1", "C1"))
  if not write.command.contains(id) { return }
  damage = each("", `{"id": "C2", "description": "skis"}`)
  with_desk(() => {
    plant(write.start)
    before = names()
    path = paths_of(id, before)[0]
    write_file("desk/{path}", damage)
    result = run_command(write.command)
    expect result.exit_code == 1 and result.stderr.starts_with("bags: can't read {path}: ")
    expect names() == before and read_link(path) == damage
  })
}

test "no command changes a held case" with scenarios {
  write = each(Write.all.filter(write => write is not :file))
  with_desk(() => {
    start = if write.start == "" { "found/B1 claimed/C1" } else { write.start }
    plant("{start} delivered/B2+C1 delivered/C2+B1")
    before = names()
    result = run_command(write.command)
    expect result.exit_code == 1 and result.stderr.contains("1 is held for a supervisor\n")
    expect names() == before
  })
}
