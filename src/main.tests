// These tests run the real main on a simulated machine.
import sim
import server/scenarios {
  CommandResult, check_all_or_nothing, check_concurrent, main_host, run_command, write_file,
}
import ./scenes/desks { Write, matched, plant, stock_shelf, waiting }
import ./scenes/helpers {
  bags, edit_desk, names, names_in_stages, paths_of, read_link, suggested, with_desk, with_machine,
}

test "an option that's given twice is refused, even with the same value" with scenarios {
  details = [
    ("--tag", "--tag KL123456 --tag KL654321"),
    ("--tag", "--tag=456 --note shelf --tag 456"),
    ("--route", "--route OSL --route ''"),
    ("--date", "--date today --date today"),
    ("--note", "--note Ana --note 555"),
  ]
  var lines: List<(Text, Text)> = [
    ("--id", "found cot --id B3 --id B3"),
    ("--id", "claim cot --id C3 --id C4"),
    ("--description", "amend B1 --description cot --description cot"),
    ("--top", "suggest --top 1 --top 1"),
    ("--anyway", "match B1 C1 --anyway --anyway"),
    ("--on", "due --on today --on today"),
    ("--on", "sweep --on 2026-01-01 --on today"),
    ("--desk", "--desk other --desk desk withdraw B1"),
    ("--desk", "--desk desk withdraw B1 --desk desk"),
  ]
  for command in ["found cot", "claim 'two suitcases'", "amend B1"] {
    for (option, words) in details { lines.push((option, "{command} {words}")) }
  }

  with_desk(() => {
    for command in ["found pram --date 2026-01-01", "claim skis"] { _ = bags(command) }
    before = bags("list") + bags("show B1")
    for (option, line) in lines {
      expect run_command(line)
        == CommandResult { exit_code: 2, stderr: "bags: {option} was given twice (see --help)\n" }

      expect bags("list") + bags("show B1") == before
    }
  })
}

test "a folder that isn't a desk is left alone" with scenarios {
  with_desk(() => {
    expect run_command("--desk other list") == CommandResult {
      exit_code: 2,
      stderr: "bags: other is missing. `bags init` makes a desk\n",
    }

    write_file("other/found/B1", "")
    expect run_command("--desk other list").stderr.starts_with("bags: other/claimed is missing")
  })
}

test "nothing runs while any folder is missing, until init makes it again" with scenarios {
  folder = each(Folder.all.map(folder => copy folder.name) + ["rejected"])
  with_desk(() => {
    edit_desk(top => top.remove(folder))
    expect run_command("found pram") == CommandResult {
      exit_code: 2,
      stderr: "bags: desk/{folder} is missing. `bags init` makes a desk\n",
    }

    _ = bags("init")
    expect bags("found pram") == "B1\n"
  })
}

test "a file in place of the desk or any of its folders means that there's no desk" with scenarios {
  path = each(Folder.all.map(folder => "desk/{folder.name}") + ["desk/rejected", "desk"])
  with_desk(() => {
    main_host().run_function(() => io.Folder.open_to_edit(".").remove_tree(path))
    write_file(path, "")
    expect run_command("found pram")
      == CommandResult { exit_code: 2, stderr: "bags: {path}: it isn't a folder\n" }
  })
}

// A refusal says that nothing changed, and a damaged file sends for a supervisor.
test "a failing disk isn't reported as a refusal or as a damaged file" with scenarios {
  set_time_limit(300s)
  with_desk(() => {
    plant("")
    main_host().edit_disk(disk => { disk.failing_calls = [each(0..300)] })
    result = run_command("match B1 C1")
    main_host().edit_disk(disk => { disk.failing_calls = [] })
    if result.exit_code == 0 { expect names() == matched } else { expect result.exit_code == 3 }
  })
}

const swept_shelf = "claimed/C1 found/B2 withdrawn/B1 withdrawn/B3"

test "after a kill, a power cut or a disk fault, the next sweep finishes the job" with scenarios {
  set_time_limit(300s)
  with_desk(() => {
    stock_shelf()
    first = simulate(() => run_command("sweep"))
    scenarios.power_loss()
    expect bags("recover").ends_with("4 cases in order, 0 problems\n")
    left = match names() {
      "claimed/C1 found/B1 found/B2 found/B3" => "B1 is withdrawn\nB3 is withdrawn\n"
      "claimed/C1 found/B2 found/B3 withdrawn/B1" => "B3 is withdrawn\n"
      else => "nothing to sweep\n"
    }

    // What the first one said was done has stayed done.
    for line in first.stdout.lines() { expect not left.contains(line) }
    if first.exit_code == 0 { expect names() == swept_shelf }
    expect bags("sweep") == left
    expect names() == swept_shelf
  })
}

test "a sweep that the disk stops prints the bags that it had finished" with scenarios {
  with_desk(() => {
    stock_shelf()
    main_host().edit_disk(disk => { disk.denied = ["desk/withdrawn/B3"] })
    result = run_command("sweep")
    expect result.exit_code == 3 and result.stdout == "B1 is withdrawn\n"
  })
}

test "a sweep and another clerk act as if one went after the other" with scenarios {
  set_time_limit(600s)
  other = each("claim cot --tag 333333", "match B3 C1", "amend B3 --date today", "sweep")
  with_desk(() => {
    stock_shelf()
    check_concurrent("sweep", other, reads: ["list", "recover"])
  })
}

test "a sweep and the reopening of a claim act as if one went after the other" with scenarios {
  set_time_limit(600s)
  with_desk(() => {
    stock_shelf()
    _ = bags("withdraw C1")
    check_concurrent("sweep", "reopen C1", reads: ["list", "recover"])
  })
}

// `check_concurrent` would pass a sweep that let a claim be filed, and then withdrew its bag
// anyway.
test "a claim that's filed before its bag is withdrawn saves that bag" with scenarios {
  set_time_limit(300s)
  last_operation = 200
  operation = each(1..=last_operation)
  with_desk(() => {
    stock_shelf()
    (result, was_waiting) = sim.pause_at_file_operation(
      operation,
      5s,
      () => run_command("sweep"),
      _ => {
        _ = bags("claim cot --tag 333333")
        names().contains("found/B3")
      },
    )

    if operation == last_operation { expect was_waiting is none }  // So no operation was left out.
    expect result.exit_code == 0
    expect names().contains("found/B3") == (was_waiting == true)
  })
}

test "--help lists reopen" with scenarios {
  with_desk(() => { expect bags("--help").contains("\n  reopen ID ") })
}

test "after a kill, a power cut or a disk fault, a command is done whole or not at all"
    with scenarios {
  set_time_limit(600s)
  write = each(Write.all)
  with_desk(() => {
    plant(write.start)
    check_all_or_nothing(write.command, reads: ["list", "suggest", "recover"])
  })
}

test "whatever fails, every case has a link, even before recovery" with scenarios {
  set_time_limit(600s)
  with_desk(() => {
    plant("")
    simulate(() => {
      for command in ["match B1 C1", "cancel B1 C1", "match B1 C2"] { _ = run_command(command) }
    })

    scenarios.power_loss()
    before = names_in_stages()
    for id in ["B1", "B2", "C1", "C2"] { expect before.contains("/{id}") }

    expect bags("recover").ends_with("4 cases in order, 0 problems\n")
    expect names().count("matched/") is 0 | 2
  })
}

test "whatever fails, a case keeps its details, and one that's said to be waiting can be matched"
    with scenarios {
  set_time_limit(600s)
  start = each("withdrawn/B1", "delivered/B1+C1 delivered/C1+B1")
  with_desk(() => {
    plant(start)
    _ = bags("recover")  // This syncs the planted links.
    saved = read_link(paths_of("B1", start)[0])
    result = simulate(() => run_command("reopen B1"))
    scenarios.power_loss()
    expect bags("recover").ends_with("4 cases in order, 0 problems\n")
    expect paths_of("B1", names()).map(path => read_link(path)) == [saved]
    if result.stdout != "" { expect bags("match B1 C1") == "B1 and C1 are matched\n" }
  })
}

test "what's done after an init that was cut short survives a power cut" with scenarios {
  with_machine(() => {
    simulate(only: [:crash, :error], () => { _ = run_command("init") })
    if run_command("list").exit_code == 2 { _ = bags("init") }
    for command in ["found pram", "claim pram", "reject B1 C1"] { _ = bags(command) }
    scenarios.power_loss()
    expect names() == "claimed/C1 found/B1 rejected/B1+C1"
  })
}

table Race        | first: Str     | second: Str          | start: Str {
  for_one_bag     | "match B1 C1"  | "match B1 C2"        | ""
  for_one_claim   | "match B1 C1"  | "match B2 C1"        | ""
  for_one_id      | "found cot"    | "found sled"         | ""
  match_withdraw  | "match B1 C1"  | "withdraw C1"        | ""
  match_reject    | "match B1 C1"  | "reject B1 C1"       | ""
  match_amend     | "match B1 C1"  | "amend B1 --tag 456" | ""
  match_recover   | "match B1 C1"  | "recover"            | ""
  cancel_handover | "cancel B1 C1" | "handover B1 C1"     | "matched/B1+C1 matched/C1+B1"
  cancel_suggest  | "cancel B1 C1" | "suggest"            | "matched/B1+C1 matched/C1+B1"
  two_reopenings  | "reopen B1"    | "reopen C1"          | "delivered/B1+C1 delivered/C1+B1"
  reopen_match    | "reopen B1"    | "match B2 C1"        | "delivered/B1+C1 delivered/C1+B1"
  reopen_amend    | "reopen B1"    | "amend B1 --tag 456" | "withdrawn/B1"
  reopen_recover  | "reopen C1"    | "recover"            | "withdrawn/C1"
  two_recoveries  | "recover"      | "recover"            | "cancelling/B1+C1 cancelling/C1+B1"
}

test "two clerks at once act as if one went after the other" with scenarios {
  set_time_limit(600s)
  race = each(Race.all)
  with_desk(() => {
    plant(race.start)
    check_concurrent(race.first, race.second, reads: ["list", "suggest", "recover"])
  })
}

// Once the lock is free, moves the desk aside and puts a copy in its place.
fn swap_desk() {
  _lock = io.lock("desk/")
  io.rename("desk", "aside")
  (aside, top) = (io.Folder.open_to_read("aside"), io.Folder.open_or_create("desk"))
  for entry in aside.walk(enter: _ => true) {
    if entry.stat.kind is :folder {
      top.make_folders(entry.name)
    } else {
      top.save(entry.name, aside.read(entry.name))
    }
  }
}

test "whenever a supervisor swaps the desk, a command's change is on the new one" with scenarios {
  set_time_limit(300s)
  last_operation = 150
  operation = each(1..=last_operation)
  (command, after) = each(("found cot", "{waiting} found/B3"), ("match B1 C1", matched))
  with_desk(() => {
    plant("")
    (result, swap) = sim.pause_at_file_operation(
      operation,
      5s,
      () => run_command(command),
      _ => main_host().run_function(() => swap_desk()),
    )

    if operation == last_operation { expect swap is none }  // So no operation was left out.
    expect result.exit_code == 0 and names() == after
  })
}

type Few = Int where 1 <= it <= 2
type Verb = confirm | confirm_anyway | reject | cancel | dispatch | handover

type Action =
  | pair(Verb, Few, Few)
  | repaint(is_bag: Bool, Few)
  | withdraw(is_bag: Bool, Few)
  | reopen(is_bag: Bool, Few)

type Day = List<Action> where it.size <= 25

data ModelCase { stage: Text = "waiting", partner: Text = "", is_red: Bool = false }
data Model { cases: Map<Text, ModelCase>, rejected: Set<Text> = Set() }

fn Model.pairing(self, bag: Str, other: Str) -> Text {
  "{bag} {@cases[bag].is_red} {other} {@cases[other].is_red}"
}

fn Model.both_wait(self, bag: Str, other: Str) -> Bool {
  @cases[bag].stage == "waiting" and @cases[other].stage == "waiting"
}

fn Model.put(edit self, bag: Str, other: Str, stage: Str) {
  for (id, partner) in [(bag, other), (other, bag)] {
    @cases[id] = ModelCase {
      ..@cases[id],
      stage,
      partner: if stage == "waiting" { "" } else { partner },
    }
  }
}

// Returns whether the desk should accept this.
fn Model.apply(edit self, verb: Verb, bag: Str, other: Str) -> Bool {
  pairing = @pairing(bag, other)
  (is_waiting, is_rejected) = (@both_wait(bag, other), @rejected.has(pairing))
  stage: Text = if @cases[bag].partner == other { @cases[bag].stage } else { "apart" }
  is_under_way = stage == "matched" or stage == "dispatched"
  (is_allowed, next) = match verb {
    :confirm => (stage == "matched" or is_waiting and not is_rejected, "matched")
    :confirm_anyway => (stage == "matched" or is_waiting, "matched")
    :reject => (is_waiting, "waiting")
    :cancel => (is_under_way or is_waiting and is_rejected, "waiting")
    :dispatch => (is_under_way, "dispatched")
    :handover => (stage != "apart", "delivered")
  }

  if not is_allowed { return false }
  if next == "waiting" { @rejected.add(pairing) }
  @put(bag, other, next)
  true
}

// Returns the action's command, and whether the desk should accept it.
fn Model.act(edit self, action: Action) -> (Text, Bool) {
  match action {
    :pair(verb, bag, other) => {
      word = match verb {
        :confirm => "match"
        :confirm_anyway => "match --anyway"
        else => verb.name
      }

      ("{word} B{bag} C{other}", @apply(verb, "B{bag}", "C{other}"))
    }
    :repaint(is_bag, number) => {
      id = "{if is_bag { "B" } else { "C" }}{number}"
      @cases[id].is_red = not @cases[id].is_red
      ("amend {id} --description '{if @cases[id].is_red { "red " } else { "" }}pram'", true)
    }
    :withdraw(is_bag, number) => {
      id = "{if is_bag { "B" } else { "C" }}{number}"
      is_single = @cases[id].partner == ""
      if is_single { @cases[id].stage = "withdrawn" }
      ("withdraw {id}", is_single)
    }
    :reopen(is_bag, number) => {
      id = "{if is_bag { "B" } else { "C" }}{number}"
      was = @cases[id]
      if was.stage == "withdrawn" { @cases[id].stage = "waiting" }
      if was.stage == "delivered" { @put(id, was.partner, "waiting") }
      ("reopen {id}", was.stage != "matched" and was.stage != "dispatched")
    }
  }
}

fn Model.names(self) -> List<Text> {
  paths: List<Text> = @cases.map((id, case) => {
    folder = if case.stage != "waiting" {
      case.stage[..]
    } else if id[0] == 'B' {
      "found"
    } else {
      "claimed"
    }

    if case.partner == "" { "{folder}/{id}" } else { "{folder}/{id}+{case.partner}" }
  })

  paths.sorted()
}

test "the folders and the suggestions agree with a model" (day: Day) with scenarios {
  set_time_limit(300s)
  with_desk(() => {
    for command in ["found", "found", "claim", "claim"] { _ = bags("{command} pram") }
    var model = Model { cases: Map.of(["B1", "B2", "C1", "C2"], id => (copy id, ModelCase {})) }
    for action in day {
      (command, is_accepted) = model.act(action)
      expect run_command(command).exit_code == if is_accepted { 0 } else { 1 }
      expect names_in_stages() == model.names().join(" ")

      offered = suggested("")
      for (bag, other) in [("B1", "C1"), ("B1", "C2"), ("B2", "C1"), ("B2", "C2")] {
        expect offered.contains("{other} {bag}")
          == (model.both_wait(bag, other) and not model.rejected.has(model.pairing(bag, other)))
      }
    }
  })
}
