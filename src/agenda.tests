import ./links { Cases, Pair }
import ./pairings { Fingerprint }
import ./patterns { Side, Stage }

// A model of `due`, from the ticket's words. Every case is a pram, which earns 30, and any two
// routes are the same one, which earns 20.
table Look | tag: Str   | route: Str {
  tagged   | "KL123456" | ""
  scrap    | "23456"    | "OSL"
  routed   | ""         | "OSL"
  plain    | ""         | ""
}

table model_tag_points(one: Look, other: Look) -> Int {
  :tagged           | :tagged           => 50
  :tagged or :scrap | :tagged or :scrap => 35
  _                 | _                 => 0
}

// These are on each side of every limit, and close enough to each other to try the dates' points.
const ages: List<Int?> = [none, -1, 0, 4, 5, 20, 21, 88, 89, 90, 91, 92, 93, 97, 400]

data Drawn { side: Side, look: Look, is_waiting: Bool, age_choice: u8, group: u8 }

fn Drawn.age(self) -> Int? { ages[Int(@age_choice) % ages.size] }

// A third of the pairings are.
fn is_rejected(bag: Drawn, other: Drawn) -> Bool { bag.group % 3 == other.group % 3 }

fn model_score(bag: Drawn, other: Drawn) -> Int {
  tag = model_tag_points(bag.look, other.look)
  var total = tag + 30
  if bag.look.route != "" and other.look.route != "" { total += 20 }
  if tag < 35 and bag.age() is some(found) and other.age() is some(landed) {
    if found - landed >= 2 { total -= 30 }
    for further in 1..=5 {
      if landed - found >= 2 + further { total -= 2 }
    }
  }

  total
}

// A case's number is its position in `all`, from 1.
fn model_action(case: Drawn, days: Int, all: [Drawn]) -> Text? {
  if case.side is :claim {
    if days >= 21 { return "compensate" }
    if days >= 5 {
      return if case.is_waiting { "trace" } else { "deliver" }
    }

    return none
  }

  if days < 90 or not case.is_waiting { return none }
  var owners = List<(Int, Int)>()
  for at, other in all {
    if other.side is :claim and model_score(case, other) >= 35 and not is_rejected(case, other) {
      owners.push((-model_score(case, other), at + 1))
    }
  }

  (_, number) = owners.sorted().first() else return "dispose"
  "check C{number}"
}

fn agenda_of(all: [Drawn]) -> Agenda {
  day = Date { year: 2027, month: 1, day: 9 }
  var cases = List<(Link, Details)>(), rejected = Set<Pairing>()
  for at, drawn in all {
    id = Id { side: drawn.side, number: at + 1 }
    stage: Stage = if drawn.is_waiting { :waiting } else { :matched }
    link = Cases.pair(Pair { bag: at + 1, claim: at + 1 }).link(id.side, stage)
    date = if drawn.age() is some(age) { day.plus_days(-age) } else { none }
    (tag, route) = (drawn.look.tag, drawn.look.route)
    cases.push((link, Details { id, tag, route, description: "pram", date }))
  }

  for at, bag in all {
    for other_at, other in all {
      if bag.side is :bag and other.side is :claim and is_rejected(bag, other) {
        rejected.add(Pairing.of(Fingerprint.of(cases[at].1), Fingerprint.of(cases[other_at].1)))
      }
    }
  }

  Agenda { day, cases: cases.sorted_by(((link, _)) => Int(link.id.side)), rejected }
}

type Shelf = List<Drawn> where it.size <= 30

test "what's due, and what's swept, agree with a model" (all: Shelf) {
  var rows = List<(Int, Int, Int, Text)>(), swept = List<Id>()
  for at, case in all {
    days = case.age() else continue
    action = model_action(case, days, all) else continue
    id = Id { side: case.side, number: at + 1 }
    rows.push((-days, if case.side is :bag { 0 } else { 1 }, at, "{id} {days} {action}"))
    if action == "dispose" { swept.push(id) }
  }

  var lines: List<Text> = [if rows.is_empty() { "nothing is due" } else { "case days action note" }]
  for row in rows.sorted() { lines.push(row.3) }
  undated = all.count(case => case.age() is none)
  if undated > 0 { lines.push("undated: {undated}") }

  agenda = agenda_of(all)
  expect agenda.report().lines().map(line => line.words().list().join(" ")) == lines
  expect agenda.disposable() == swept
}
