// What each command does with an open desk. Each puts all that it has to say in `reply`.
import cli
import printf
import time { Date }
import unicode
import ./agenda { Agenda }
import ./dates { TypedDate }
import ./desk { Desk, Refusal, was_read }
import ./details { Description, Details, Line, Route, Tag }
import ./links { Cases, Folder, Id, Link, Pair }
import ./pairings { Fingerprint }
import ./patterns { Move, Side, Stage }
import ./ranking { Candidate, Search, Top }
import ./replies { Reply }

// Only what's typed is limited. A limit on Tag or Route would make a longer one that's already
// saved count as damaged. Both are ASCII, so their size is their number of characters.
const max_typed_size = 60

type TypedTag = Tag where it.size <= max_typed_size, "takes at most 60 characters"
type TypedRoute = Route where it.size <= max_typed_size, "takes at most 60 characters"

// A saved description may be only a symbol that used to count as a word, but a typed one may not.
type TypedDescription = Description
  where not details.words(it).is_empty(), "needs at least one word"

pub data NewCase {
  description: TypedDescription,  // colour, make, kind and marks
  tag: TypedTag = "",  // as much of the tag as is known, with ? for an unreadable character
  route: TypedRoute = "",  // the airports that are known, in order, such as LIS-AMS-OSL
  date: TypedDate?,  // the day it was found or the passenger landed, as YYYY-MM-DD or today
  note: Line = "",  // a shelf, a name or a phone number, which isn't used for ranking
  id: Id?,  // file it under this id, so that running the command twice files it once
}

pub NewCase is cli.Cli { description as "DESCRIPTION" }

pub fn file(edit desk: Desk, side: Side, new: NewCase, edit reply: Reply) {
  id = new.id else desk.next_id(side)
  if id.side != side { fail Refusal { reason: "{id} isn't a {side.name}'s id" } }
  details = Details {
    id,
    tag: new.tag,
    route: new.route,
    description: new.description,
    note: new.note,
    date: new.date?.date(),
  }

  is_repeat = desk.is_in_use(id) and desk.read(desk.find(id)) == details
  if not is_repeat { desk.file(details) }
  reply.print("{id}\n")
}

pub data Changes {
  description: TypedDescription?,
  tag: TypedTag?,  // an empty one clears it, as with the route, the date and the note
  route: TypedRoute?,
  date: TypedDate?,  // YYYY-MM-DD or today
  note: Line?,
}
  where description is not none
      or tag is not none
      or route is not none
      or date is not none
      or note is not none, "give --description, --tag, --route, --date or --note"

pub Changes is cli.Cli

pub fn amend(desk: Desk, id: Id, changes: Changes, edit reply: Reply) {
  // A new date or note leaves all else alone. Neither is part of a pairing, so rejections stand.
  claim before Desk.amend(_, new) {
    if changes.tag is none and changes.route is none and changes.description is none {
      any Desk.read(_, _) returned was { new == Details { ..was, date: new.date, note: new.note } }
    }
  }

  was = desk.read(desk.find(id))
  desk.amend(Details {
    id,
    tag: changes.tag else was.tag,
    route: changes.route else was.route,
    description: changes.description else was.description,
    note: changes.note else was.note,
    date: if changes.date is some(typed) { typed.date() } else { was.date },
  })

  reply.print("{id} is amended\n")
}

fn date_text(case: Details) -> Text {
  if case.date is some(date) { "{date}" } else { "" }
}

pub fn list(edit desk: Desk, folder: Folder?, edit reply: Reply) {
  shown = desk.at_rest()
    .filter(link => folder is none or folder == link.folder)
    .sorted_by(link => (Int(link.folder), Int(link.id.side), link.id.number))
  rows = desk.read_each(shown).map(((link, details)) => {
    row: List<Text> = [
      "{link.id}",
      link.standing(),
      date_text(details),
      details.tag,
      details.route,
      details.description,
    ]
    row
  })

  reply.print(unicode.format_table(rows, []))
}

pub fn show(desk: Desk, id: Id, edit reply: Reply) {
  link = desk.find(id)
  details = desk.read(link)
  rows: List<List<Text>> = [
    ["case", "{id}"],
    ["stage", link.standing()],
    ["tag", details.tag],
    ["route", details.route],
    ["date", date_text(details)],
    ["description", details.description],
    ["note", details.note],
  ]
  reply.print(unicode.format_table(rows.filter(row => not row[1].is_empty()), []))
}

fn waiting_link(desk: Desk, id: Id) -> Link {
  link = desk.find(id)
  if link.folder.stage is not :waiting { fail Refusal.at(link) }
  link
}

// Rejections are looked up by the details that were read from a case's file.
spec fn is_as_read(candidate: Candidate) -> Bool {
  any Desk.read(_, _) returned details { candidate.fingerprint == Fingerprint.of(details) }
}

// The cases in a folder, lowest number first.
fn candidates(edit desk: Desk, folder: Folder) -> List<Candidate> {
  claim if succeeds {
    every candidate in result { is_as_read(candidate) }
  }

  links = desk.at_rest().filter(link => link.folder == folder).sorted_by(link => link.id.number)
  desk.read_each(links).map(((_, details)) => Candidate.of(details))
}

// Looks for partners for one case, or else for every waiting claim.
fn search_for(edit desk: Desk, only: Id?, top: Top) -> Search {
  claim if succeeds {
    every pairing in (old desk).rejected { result.rejected.has(pairing) }
  }

  claim if succeeds {
    every candidate in result.cases + result.others { is_as_read(candidate) }
  }

  cases: List<Candidate> = match only {
    some(id) => [Candidate.of(desk.read(waiting_link(desk, id)))]
    none => candidates(edit desk, :claimed)
  }

  others = candidates(edit desk, if only?.side == :bag { :claimed } else { :found })
  Search { cases, others, rejected: desk.rejected, top }
}

pub fn suggest(edit desk: Desk, only: Id?, top: Top, edit reply: Reply) {
  reply.report = :search(search_for(edit desk, only, top))
}

// The agenda has every open case on the desk, as it was read from its file, and no other.
spec fn is_whole_desk(judged: Agenda, desk: Desk) -> Bool {
  identical(judged.rejected, desk.rejected)
    and (every link in desk.links {
      if link.folder.stage is :waiting | :matched | :dispatched {
        any case in judged.cases { case.0 == link }
      }
    })
    and every case in judged.cases { desk.links.has(case.0) and was_read(case.0, case.1) }
}

fn agenda_for(edit desk: Desk, day: Date) -> Agenda {
  claim if succeeds { result.day == day }
  claim if succeeds and desk.problems.is_empty() { is_whole_desk(result, old desk) }

  links = desk.at_rest()
    .filter(link => link.folder.stage.is_open())
    .sorted_by(link => (Int(link.id.side), link.id.number))
  cases = desk.read_each(links)
  Agenda { day, cases, rejected: desk.rejected }
}

pub fn due(edit desk: Desk, day: Date, edit reply: Reply) {
  reply.report = :agenda(agenda_for(edit desk, day))
}

fn pair_of(one: Id, other: Id) -> Pair {
  Pair.of(one, other) else fail Refusal { reason: "{one} and {other} aren't a bag and a claim" }
}

pub fn reject(edit desk: Desk, one: Id, other: Id, edit reply: Reply) {
  claim if succeeds {
    Pair.of(one, other) is some(named) and Desk.reject(_, named, :waiting) returned _
  }

  pair = pair_of(one, other)
  for id in [one, other] { _ = waiting_link(desk, id) }
  desk.reject(pair, :waiting)
  reply.print("{pair} won't be suggested again unless their details change\n")
}

fn is_in(desk: Desk, cases: Cases, stage: Stage) -> Bool {
  cases.ids().all(id => desk.find(id) == cases.link(id.side, stage))
}

// Does nothing if the cases are there already, so a clerk can repeat a command that was cut short.
fn move_to(edit desk: Desk, cases: Cases, stage: Stage) {
  proved require stage is not :waiting

  if is_in(desk, cases, stage) { return }
  first = desk.find(cases.ids()[0])
  move = Move.all.first_where(move => move.from == first.folder.stage and move.to == stage)
    else fail Refusal.at(first)
  desk.advance(cases, move)
}

pub fn confirm(edit desk: Desk, one: Id, other: Id, is_rejection_ignored: Bool, edit reply: Reply) {
  pair = pair_of(one, other)

  // The clerk may be working from a list that's older than someone else's rejection.
  if not is_rejection_ignored and is_waiting_and_rejected(desk, pair) {
    fail Refusal { reason: "{pair} were rejected. If that was a mistake, add --anyway" }
  }

  move_to(edit desk, :pair(pair), :matched)
  reply.print("{pair} are matched\n")
}

fn is_waiting_and_rejected(desk: Desk, pair: Pair) -> Bool {
  is_in(desk, :pair(pair), :waiting) and desk.reads_as_rejected(pair, :waiting, :waiting)
}

pub fn dispatch(edit desk: Desk, one: Id, other: Id, edit reply: Reply) {
  pair = pair_of(one, other)
  move_to(edit desk, :pair(pair), :dispatched)
  reply.print("{pair} are dispatched\n")
}

pub fn hand_over(edit desk: Desk, one: Id, other: Id, edit reply: Reply) {
  pair = pair_of(one, other)
  move_to(edit desk, :pair(pair), :delivered)
  reply.print("{pair} are delivered\n")
}

pub fn cancel(edit desk: Desk, one: Id, other: Id, edit reply: Reply) {
  pair = pair_of(one, other)
  if not is_waiting_and_rejected(desk, pair) { move_to(edit desk, :pair(pair), :cancelling) }
  reply.print("{pair} are waiting again, and their pairing is rejected\n")
}

pub fn withdraw(edit desk: Desk, id: Id, edit reply: Reply) {
  move_to(edit desk, :single(id), :withdrawn)
  reply.print("{id} is withdrawn\n")
}

// A pair's two cases are always in one stage, so a delivered case takes its partner with it.
pub fn reopen(edit desk: Desk, id: Id, edit reply: Reply) {
  // It saves nothing and rejects nothing, so each case keeps the file that it had.
  claim never uses files except [files.read, Desk.perform, Desk.reject]
  claim Desk.reject never called

  // It only moves this case and any partner, and only from where it was closed.
  claim before Desk.advance(_, cases, move) {
    move.from is :withdrawn | :delivered and move.to is :waiting and cases.has(id)
  }

  claim if succeeds { desk.is_ready(id) }

  link = desk.find(id)
  match link.folder.stage {
    :waiting => _ = desk.read(link)  // If its file is damaged, it can't be matched.
    :withdrawn => desk.advance(:single(id), :reopen_single)
    :delivered => {
      partner = link.partner_id() else panic("a delivered case has a partner")
      desk.advance(:pair(pair_of(id, partner)), :reopen_pair)
      reply.warn("{partner} was delivered with {id}, and is waiting again too")
    }
    :matched | :dispatched | :cancelling => fail Refusal.at(link)
  }

  reply.print("{id} is waiting again\n")
}

// The desk stays locked throughout, so no claim is filed between judging a bag and withdrawing it.
// The reply gets a line for each bag as it goes, since a later run won't name that bag again.
pub fn sweep(edit desk: Desk, day: Date, edit reply: Reply) {
  claim never uses files except [files.read, Desk.advance]
  claim before Desk.advance(open, _, _) { open.problems.is_empty() }
  claim before Desk.advance(_, cases, move) {
    move is :withdraw and any agenda_for(_, _) returned judged {
      judged.day == day and is_whole_desk(judged, old desk) and any case in judged.cases {
        cases == :single(case.1.id) and judged.may_go(case.0, case.1)
      }
    }
  }

  judged = agenda_for(edit desk, day)

  // A claim that's held, damaged or under a stray name may be an owner's.
  if not desk.problems.is_empty() {
    fail Refusal { reason: "nothing is swept until a supervisor has put the desk in order" }
  }

  bags = judged.disposable()
  for id in bags { withdraw(edit desk, id, edit reply) }
  if bags.is_empty() { reply.print("nothing to sweep\n") }
}

// Opening the desk has already recovered it. This also reads every case, and lists the problems.
pub fn recover(edit desk: Desk, edit reply: Reply) {
  cases = desk.read_each(desk.at_rest())
  var lines = copy desk.repairs
  for problem in desk.problems {
    lines.push("for a supervisor: {problem.reason}")
    for path in problem.paths { lines.push("  {path}") }
  }

  lines.push(
    "{cases.size.with_noun("case", "cases")} in order, {desk.problems.size.with_noun("problem", "problems")}"
  )

  // Anyone may have chosen a stray file's name.
  for line in lines {
    reply.print(printf.replace_control_chars(line.replace("\n", "\\n")) + "\n")
  }

  if not desk.problems.is_empty() { reply.exit = :supervisor }
}
