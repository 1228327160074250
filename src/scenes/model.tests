// Random days at the desk, against a model from the spec's words. Every case is a pram, so any
// pairing that hasn't been rejected is suggested.
import server/scenarios { run_command }
import ./helpers { bags, names_in_stages, suggested, with_desk }

type Few = Int where 1 <= it <= 2
type Verb = confirm | confirm_anyway | reject | cancel | dispatch | handover

type Action =
  | pair(Verb, Few, Few)
  | repaint(is_bag: Bool, Few)
  | withdraw(is_bag: Bool, Few)
  | reopen(is_bag: Bool, Few)

type Day = List<Action> where it.size <= 25

data ModelCase { stage: Text = "waiting", partner: Text = "", is_red: Bool = false }
data Model { cases: Map<Text, ModelCase>, rejected: Set<Text> = Set() }

fn Model.pairing(self, bag: Str, other: Str) -> Text {
  "{bag} {@cases[bag].is_red} {other} {@cases[other].is_red}"
}

fn Model.both_wait(self, bag: Str, other: Str) -> Bool {
  @cases[bag].stage == "waiting" and @cases[other].stage == "waiting"
}

fn Model.put(edit self, bag: Str, other: Str, stage: Str) {
  for (id, partner) in [(bag, other), (other, bag)] {
    @cases[id] = ModelCase {
      ..@cases[id],
      stage,
      partner: if stage == "waiting" { "" } else { partner },
    }
  }
}

// Returns whether the desk should accept this.
fn Model.apply(edit self, verb: Verb, bag: Str, other: Str) -> Bool {
  pairing = @pairing(bag, other)
  (is_waiting, is_rejected) = (@both_wait(bag, other), @rejected.has(pairing))
  stage: Text = if @cases[bag].partner == other { @cases[bag].stage } else { "apart" }
  is_under_way = stage == "matched" or stage == "dispatched"
  (is_allowed, next) = match verb {
    :confirm => (stage == "matched" or is_waiting and not is_rejected, "matched")
    :confirm_anyway => (stage == "matched" or is_waiting, "matched")
    :reject => (is_waiting, "waiting")
    :cancel => (is_under_way or is_waiting and is_rejected, "waiting")
    :dispatch => (is_under_way, "dispatched")
    :handover => (stage != "apart", "delivered")
  }

  if not is_allowed { return false }
  if next == "waiting" { @rejected.add(pairing) }
  @put(bag, other, next)
  true
}

// Returns the action's command, and whether the desk should accept it.
fn Model.act(edit self, action: Action) -> (Text, Bool) {
  match action {
    :pair(verb, bag, other) => {
      word = match verb {
        :confirm => "match"
        :confirm_anyway => "match --anyway"
        else => verb.name
      }

      ("{word} B{bag} C{other}", @apply(verb, "B{bag}", "C{other}"))
    }
    :repaint(is_bag, number) => {
      id = "{if is_bag { "B" } else { "C" }}{number}"
      @cases[id].is_red = not @cases[id].is_red
      ("amend {id} --description '{if @cases[id].is_red { "red " } else { "" }}pram'", true)
    }
    :withdraw(is_bag, number) => {
      id = "{if is_bag { "B" } else { "C" }}{number}"
      is_single = @cases[id].partner == ""
      if is_single { @cases[id].stage = "withdrawn" }
      ("withdraw {id}", is_single)
    }
    :reopen(is_bag, number) => {
      id = "{if is_bag { "B" } else { "C" }}{number}"
      was = @cases[id]
      if was.stage == "withdrawn" { @cases[id].stage = "waiting" }
      if was.stage == "delivered" { @put(id, was.partner, "waiting") }
      ("reopen {id}", was.stage != "matched" and was.stage != "dispatched")
    }
  }
}

fn Model.names(self) -> List<Text> {
  paths: List<Text> = @cases.map((id, case) => {
    folder = if case.stage != "waiting" {
      case.stage[..]
    } else if id[0] == 'B' {
      "found"
    } else {
      "claimed"
    }

    if case.partner == "" { "{folder}/{id}" } else { "{folder}/{id}+{case.partner}" }
  })

  paths.sorted()
}

test "the folders and the suggestions agree with a model" (day: Day) with scenarios {
  set_time_limit(300s)
  with_desk(() => {
    for command in ["found", "found", "claim", "claim"] { _ = bags("{command} pram") }
    var model = Model { cases: Map.of(["B1", "B2", "C1", "C2"], id => (copy id, ModelCase {})) }
    for action in day {
      (command, is_accepted) = model.act(action)
      expect run_command(command).exit_code == if is_accepted { 0 } else { 1 }
      expect names_in_stages() == model.names().join(" ")

      offered = suggested("")
      for (bag, other) in [("B1", "C1"), ("B1", "C2"), ("B2", "C1"), ("B2", "C2")] {
        expect offered.contains("{other} {bag}")
          == (model.both_wait(bag, other) and not model.rejected.has(model.pairing(bag, other)))
      }
    }
  })
}
