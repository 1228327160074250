// Clerks and supervisors who work at the same time.
import io
import sim
import server/scenarios { check_concurrent, main_host, run_command }
import ./desks { matched, plant, stock_shelf, waiting }
import ./helpers { bags, names, with_desk }

table Race        | first: Str     | second: Str          | start: Str {
  for_one_bag     | "match B1 C1"  | "match B1 C2"        | ""
  for_one_claim   | "match B1 C1"  | "match B2 C1"        | ""
  for_one_id      | "found cot"    | "found sled"         | ""
  match_withdraw  | "match B1 C1"  | "withdraw C1"        | ""
  match_reject    | "match B1 C1"  | "reject B1 C1"       | ""
  match_amend     | "match B1 C1"  | "amend B1 --tag 456" | ""
  match_recover   | "match B1 C1"  | "recover"            | ""
  cancel_handover | "cancel B1 C1" | "handover B1 C1"     | "matched/B1+C1 matched/C1+B1"
  cancel_suggest  | "cancel B1 C1" | "suggest"            | "matched/B1+C1 matched/C1+B1"
  two_reopenings  | "reopen B1"    | "reopen C1"          | "delivered/B1+C1 delivered/C1+B1"
  reopen_match    | "reopen B1"    | "match B2 C1"        | "delivered/B1+C1 delivered/C1+B1"
  reopen_amend    | "reopen B1"    | "amend B1 --tag 456" | "withdrawn/B1"
  reopen_recover  | "reopen C1"    | "recover"            | "withdrawn/C1"
  two_recoveries  | "recover"      | "recover"            | "cancelling/B1+C1 cancelling/C1+B1"
}

// Once the lock is free, moves the desk aside and puts a copy in its place.
fn swap_desk() {
  _lock = io.lock("desk/")
  io.rename("desk", "aside")
  (aside, top) = (io.Folder.open_to_read("aside"), io.Folder.open_or_create("desk"))
  for entry in aside.walk(enter: _ => true) {
    if entry.stat.kind is :folder {
      top.make_folders(entry.name)
    } else {
      top.save(entry.name, aside.read(entry.name))
    }
  }
}

test "two clerks at once act as if one went after the other" with scenarios {
  set_time_limit(600s)
  race = each(Race.all)
  with_desk(() => {
    plant(race.start)
    check_concurrent(race.first, race.second, reads: ["list", "suggest", "recover"])
  })
}

test "a sweep and another clerk act as if one went after the other" with scenarios {
  set_time_limit(600s)
  other = each("claim cot --tag 333333", "match B3 C1", "amend B3 --date today", "sweep")
  with_desk(() => {
    stock_shelf()
    check_concurrent("sweep", other, reads: ["list", "recover"])
  })
}

test "a sweep and the reopening of a claim act as if one went after the other" with scenarios {
  set_time_limit(600s)
  with_desk(() => {
    stock_shelf()
    _ = bags("withdraw C1")
    check_concurrent("sweep", "reopen C1", reads: ["list", "recover"])
  })
}

// `check_concurrent` would pass a sweep that let a claim be filed, and then withdrew its bag
// anyway.
test "a claim that's filed before its bag is withdrawn saves that bag" with scenarios {
  set_time_limit(300s)
  last_operation = 200
  operation = each(1..=last_operation)
  with_desk(() => {
    stock_shelf()
    (result, was_waiting) = sim.pause_at_file_operation(
      operation,
      5s,
      () => run_command("sweep"),
      _ => {
        _ = bags("claim cot --tag 333333")
        names().contains("found/B3")
      },
    )

    if operation == last_operation { expect was_waiting is none }  // So no operation was left out.
    expect result.exit_code == 0
    expect names().contains("found/B3") == (was_waiting == true)
  })
}

test "whenever a supervisor swaps the desk, a command's change is on the new one" with scenarios {
  set_time_limit(300s)
  last_operation = 150
  operation = each(1..=last_operation)
  (command, after) = each(("found cot", "{waiting} found/B3"), ("match B1 C1", matched))
  with_desk(() => {
    plant("")
    (result, swap) = sim.pause_at_file_operation(
      operation,
      5s,
      () => run_command(command),
      _ => main_host().run_function(() => swap_desk()),
    )

    if operation == last_operation { expect swap is none }  // So no operation was left out.
    expect result.exit_code == 0 and names() == after
  })
}
