// What each command does with an open desk. Each returns the text to print.
import cli
import printf
import unicode
import ./desk { Desk, Refusal }
import ./details { Description, Details, Line, Route, Tag }
import ./links { Folder, Id, Link, Pair }
import ./patterns { Side }

pub data NewCase {
  description: Description,  // colour, make, kind and marks
  tag: Tag = "",  // as much of the tag as is known, with ? for an unreadable character
  route: Route = "",  // the airports that are known, in order, such as LIS-AMS-OSL
  note: Line = "",  // a shelf, a name or a phone number, which isn't used for ranking
  id: Id?,  // file it under this id, so that running the command twice files it once
}

pub NewCase is cli.Cli { description as "DESCRIPTION" }

pub fn file(edit desk: Desk, side: Side, new: NewCase) -> Text {
  id = new.id else desk.next_id(side)
  if id.side != side { fail Refusal { reason: "{id} isn't a {side.name}'s id" } }
  details = Details {
    id,
    tag: new.tag,
    route: new.route,
    description: new.description,
    note: new.note,
  }

  is_repeat = desk.is_in_use(id) and desk.read(desk.find(id)) == details
  if not is_repeat { desk.file(details) }
  "{id}\n"
}

fn stage_text(link: Link) -> Text {
  partner = link.partner_id() else return link.folder.name
  "{link.folder.name} with {partner}"
}

pub fn list(edit desk: Desk, folder: Folder?) -> Text {
  shown = desk.at_rest()
    .filter(link => folder is none or folder == link.folder)
    .sorted_by(link => (Int(link.folder), Int(link.id.side), link.id.number))
  rows = desk.read_each(shown).map(((link, details)) => {
    row: List<Text> = [
      "{link.id}",
      stage_text(link),
      details.tag,
      details.route,
      details.description,
    ]
    row
  })

  unicode.format_table(rows, [])
}

pub fn show(desk: Desk, id: Id) -> Text {
  link = desk.find(id)
  details = desk.read(link)
  rows: List<List<Text>> = [
    ["case", "{id}"],
    ["stage", stage_text(link)],
    ["tag", details.tag],
    ["route", details.route],
    ["description", details.description],
    ["note", details.note],
  ]
  unicode.format_table(rows.filter(row => not row[1].is_empty()), [])
}

fn refusal_at(link: Link) -> Refusal { Refusal { reason: "{link.id} is {stage_text(link)}" } }

fn pair_of(one: Id, other: Id) -> Pair {
  Pair.of(one, other) else fail Refusal { reason: "{one} and {other} aren't a bag and a claim" }
}

pub fn reject(edit desk: Desk, one: Id, other: Id) -> Text {
  pair = pair_of(one, other)
  for id in [one, other] {
    link = desk.find(id)
    if link.folder.stage is not :waiting { fail refusal_at(link) }
  }

  desk.reject(pair, :waiting)
  "{pair} won't be suggested again unless their details change\n"
}

// Opening the desk has already recovered it. This also reads every case, and lists the problems.
pub fn recover(edit desk: Desk) -> Text {
  cases = desk.read_each(desk.at_rest())
  var lines = copy desk.repairs
  for problem in desk.problems {
    lines.push("for a supervisor: {problem.reason}")
    for path in problem.paths { lines.push("  {path}") }
  }

  lines.push(
    "{cases.size.with_noun("case", "cases")} in order, {desk.problems.size.with_noun("problem", "problems")}"
  )

  // Anyone may have chosen a stray file's name.
  lines.map(line => printf.replace_control_chars(line.replace("\n", "\\n")) + "\n").join("")
}
