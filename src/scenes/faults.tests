// Commands under a kill, a power cut or a failing disk.
import server/scenarios { check_all_or_nothing, main_host, run_command }
import ./desks { Write, matched, plant, stock_shelf }
import ./helpers { bags, names, names_in_stages, paths_of, read_link, with_desk, with_machine }

const swept_shelf = "claimed/C1 found/B2 withdrawn/B1 withdrawn/B3"

test "after a kill, a power cut or a disk fault, a command is done whole or not at all"
    with scenarios {
  set_time_limit(600s)
  write = each(Write.all)
  with_desk(() => {
    plant(write.start)
    check_all_or_nothing(write.command, reads: ["list", "suggest", "recover"])
  })
}

test "whatever fails, every case has a link, even before recovery" with scenarios {
  set_time_limit(600s)
  with_desk(() => {
    plant("")
    simulate(() => {
      for command in ["match B1 C1", "cancel B1 C1", "match B1 C2"] { _ = run_command(command) }
    })

    scenarios.power_loss()
    before = names_in_stages()
    for id in ["B1", "B2", "C1", "C2"] { expect before.contains("/{id}") }

    expect bags("recover").ends_with("4 cases in order, 0 problems\n")
    expect names().count("matched/") is 0 | 2
  })
}

test "whatever fails, a case keeps its details, and one that's said to be waiting can be matched"
    with scenarios {
  set_time_limit(600s)
  start = each("withdrawn/B1", "delivered/B1+C1 delivered/C1+B1")
  with_desk(() => {
    plant(start)
    _ = bags("recover")  // This syncs the planted links.
    saved = read_link(paths_of("B1", start)[0])
    result = simulate(() => run_command("reopen B1"))
    scenarios.power_loss()
    expect bags("recover").ends_with("4 cases in order, 0 problems\n")
    expect paths_of("B1", names()).map(path => read_link(path)) == [saved]
    if result.stdout != "" { expect bags("match B1 C1") == "B1 and C1 are matched\n" }
  })
}

test "what's done after an init that was cut short survives a power cut" with scenarios {
  with_machine(() => {
    simulate(only: [:crash, :error], () => { _ = run_command("init") })
    if run_command("list").exit_code == 2 { _ = bags("init") }
    for command in ["found pram", "claim pram", "reject B1 C1"] { _ = bags(command) }
    scenarios.power_loss()
    expect names() == "claimed/C1 found/B1 rejected/B1+C1"
  })
}

// A refusal says that nothing changed, and a damaged file sends for a supervisor.
test "a failing disk isn't reported as a refusal or as a damaged file" with scenarios {
  set_time_limit(300s)
  with_desk(() => {
    plant("")
    main_host().edit_disk(disk => { disk.failing_calls = [each(0..300)] })
    result = run_command("match B1 C1")
    main_host().edit_disk(disk => { disk.failing_calls = [] })
    if result.exit_code == 0 { expect names() == matched } else { expect result.exit_code == 3 }
  })
}

test "after a kill, a power cut or a disk fault, the next sweep finishes the job" with scenarios {
  set_time_limit(300s)
  with_desk(() => {
    stock_shelf()
    first = simulate(() => run_command("sweep"))
    scenarios.power_loss()
    expect bags("recover").ends_with("4 cases in order, 0 problems\n")
    left = match names() {
      "claimed/C1 found/B1 found/B2 found/B3" => "B1 is withdrawn\nB3 is withdrawn\n"
      "claimed/C1 found/B2 found/B3 withdrawn/B1" => "B3 is withdrawn\n"
      else => "nothing to sweep\n"
    }

    // What the first one said was done has stayed done.
    for line in first.stdout.lines() { expect not left.contains(line) }
    if first.exit_code == 0 { expect names() == swept_shelf }
    expect bags("sweep") == left
    expect names() == swept_shelf
  })
}

test "a sweep that the disk stops prints the bags that it had finished" with scenarios {
  with_desk(() => {
    stock_shelf()
    main_host().edit_disk(disk => { disk.denied = ["desk/withdrawn/B3"] })
    result = run_command("sweep")
    expect result.exit_code == 3 and result.stdout == "B1 is withdrawn\n"
  })
}
