// What recovery makes of the links that a kill leaves, and of those that only look like them.
import server/scenarios { run_command, write_file }
import ./desks {
  Leftover, cancelled, every_leftover, matched, pair_paths, plant, rejection, waiting,
}
import ./helpers { bags, edit_desk, names, paths_of, refused, with_desk, write_case }

fn path_set(paths: Str) -> Set<Text> { Set.of(paths.words().map(path => copy path)) }

test "recovery finishes or undoes what the links show" with scenarios {
  leftover = each(Leftover.all)
  with_desk(() => {
    plant(leftover.paths)
    expect bags("recover") == "{leftover.repair}\n4 cases in order, 0 problems\n"
    expect names() == leftover.after
  })
}

test "one recovery mends every group that was interrupted" with scenarios {
  with_desk(() => {
    plant("{Leftover.both_linked.paths} found/B2 claimed/C2 matched/B2+C2")
    expect bags("recover") == """
      finished the match of B1 and C1
      undid the match of B2 and C2
      4 cases in order, 0 problems

      """
    expect names() == matched
  })
}

test "any other command recovers first, and says so" with scenarios {
  with_desk(() => {
    plant(Leftover.both_linked.paths)
    expect run_command("reject B1 C1")
      == refused("finished the match of B1 and C1\nbags: B1 is matched with C1")
    expect names() == matched
  })
}

test "with one link more or less than a kill leaves, recovery doesn't guess" with scenarios {
  set_time_limit(300s)
  paired = ["matched", "dispatched", "delivered", "cancelling"]
  toggles = ["found/B1", "claimed/C1", "withdrawn/B1", "withdrawn/C1"].map(path => copy path)
    + paired.flat_map(stage => ["B1+C1", "C1+B1", "B1+C2", "B2+C1"].map(name => "{stage}/{name}"))
  leftover = each(every_leftover().filter(paths => paths.contains("+")))
  toggle = each(toggles)
  paths = if leftover.contains(toggle) {
    leftover.replace(toggle, "")
  } else {
    "{leftover} {toggle}"
  }

  at_rest = ["waiting", "matched", "dispatched", "delivered"].map(stage => {
    (bag, other) = pair_paths(stage)
    "{bag} {other}"
  })

  // An earlier rejection may be beside any pattern.
  is_possible = (every_leftover() + at_rest).any(known => {
    path_set(paths) == path_set(known) or path_set(paths) == path_set("{known} {rejection}")
  })

  with_desk(() => {
    plant("{paths} found/B2 claimed/C2")
    before = names()
    exit_code = run_command("recover").exit_code
    if is_possible {
      expect exit_code == 0
      expect at_rest.has((paths_of("B1", names()) + paths_of("C1", names())).join(" "))
    } else {
      expect exit_code == 4 and names() == before
    }
  })
}

test "a copy isn't taken for a link, since removing it could lose an edit" with scenarios {
  with_desk(() => {
    plant("")
    write_case("matched/B1+C1", "pram with a bell")
    expect run_command("recover").stdout
      .starts_with("for a supervisor: B1, C1: B1's names are different files\n")
    expect names() == "{waiting} matched/B1+C1"
  })
}

test "a copy in place of either name of either case stops any recovery" with scenarios {
  (leftover, id) = (each(every_leftover()), each("B1", "C1"))
  [old_name, new_name] = paths_of(id, leftover) else return
  copied = each(old_name, new_name)
  with_desk(() => {
    plant(leftover)
    edit_desk(top => {
      // A save swaps a new file in. `write_file` would edit the one that both names share.
      top.save(copied, top.read(copied).replace("pram", "pram with a bell"))
      expect top.read(old_name) != top.read(new_name)
    })

    before = names()
    result = run_command("recover")
    expect result.exit_code == 4 and result.stdout.contains(": {id}'s names are different files\n")
    expect names() == before
  })
}

test "recovery doesn't move a case whose file is damaged" with scenarios {
  (leftover, id) = (each(every_leftover()), each("B1", "C1"))
  [path, ..] = paths_of(id, leftover) else return
  with_desk(() => {
    plant(leftover)
    edit_desk(top => top.open_to_write(path).resize(9))
    before = names()
    result = run_command("recover")
    expect result.exit_code == 4 and result.stdout.contains(": can't read ")
    expect names() == before
  })
}

test "a cancellation isn't finished without its rejection" with scenarios {
  with_desk(() => {
    plant(Leftover.cancel_halfway.paths)
    write_file("desk/cancelling/C1+B1", "")
    expect run_command("recover").stdout.contains("B1, C1: can't read cancelling/C1+B1")
    expect names() == "cancelling/B1+C1 cancelling/C1+B1 claimed/C2 found/B2"
  })
}

test "a pair that's part way back to waiting needs a supervisor if its rejection is gone"
    with scenarios {
  leftover = each(every_leftover().filter(paths => paths.contains(rejection)))
  replacement = each("", rejection.replace("C1", "C2"), rejection.replace("B1", "B2"), rejection)
  with_desk(() => {
    plant("{leftover.replace(rejection, replacement)} found/B2 claimed/C2")
    before = names()
    result = run_command("recover")
    if replacement == rejection {
      expect result.exit_code == 0 and names() == cancelled
    } else {
      expect result.stdout.starts_with(
        "for a supervisor: B1, C1: the cancellation's rejection is missing\n"
      )
      expect result.exit_code == 4 and names() == before
    }

    expect not run_command("suggest").stdout.contains("B1")
  })
}

test "a rejection of older details doesn't stand in for a cancellation's own" with scenarios {
  leftover = each(every_leftover().filter(paths => paths.contains(rejection)))
  older = each("0000000000000000.66603460c0773361", "66603460c0773361.0000000000000000")
  with_desk(() => {
    plant(leftover.replace(rejection, "rejected/B1+C1.{older}"))
    before = names()
    expect not run_command("suggest").stdout.contains("B1")
    expect run_command("recover").stdout
      .starts_with("for a supervisor: B1, C1: the cancellation's rejection is missing\n")
    expect names() == before
  })
}
