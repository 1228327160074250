// What needs doing on a day, and which bags may go.
import time { Date }
import unicode
import ./details { Details }
import ./links { Id, Link }
import ./pairings { Pairing }
import ./ranking { Candidate }
import ./scoring

const days_to_chase = 5
const days_to_compensate = 21
const days_to_dispose = 90
const score_to_keep = 35

type Action = compensate | trace | deliver | dispose | check(owner: Id)

fn Action.text(self) -> Text {
  match self {
    :compensate => "compensate"
    :trace => "trace"
    :deliver => "deliver"
    :dispose => "dispose"
    :check(owner) => "check {owner}"
  }
}

fn claim_action(days: Int, is_waiting: Bool) -> Action? {
  if days >= days_to_compensate { return :compensate }
  if days < days_to_chase { return none }
  if is_waiting { :trace } else { :deliver }
}

spec fn may_belong(bag: Candidate, other: Candidate, rejected: Set<Pairing>) -> Bool {
  scoring.score(bag.clues, other.clues).total() >= 35
    and not pairings.is_rejected(rejected, bag.fingerprint, other.fingerprint)
}

// The best of the claims that this bag may belong to. A tie goes to the earlier one.
fn likely_owner(bag: Candidate, claims: [Candidate], rejected: Set<Pairing>) -> Id? {
  claim if result is none {
    every other in claims { not may_belong(bag, other, rejected) }
  }

  var owner: Id? = none, best = score_to_keep - 1
  for at, other in claims {
    // Without this, the proof needs a longer search than the prover will make.
    invariant if owner is none {
      best == score_to_keep - 1
        and every seen in claims[..at] { not may_belong(bag, seen, rejected) }
    }

    total = scoring.score(bag.clues, other.clues).total()
    if total > best and not pairings.is_rejected(rejected, bag.fingerprint, other.fingerprint) {
      owner = other.fingerprint.id
      best = total
    }
  }

  owner
}

// All that's needed to tell what's due, so that it can be worked out after the desk is unlocked.
pub data Agenda {
  day: Date,
  cases: List<(Link, Details)>,  // the open ones, with bags first and then by number
  rejected: Set<Pairing>,
}

data Task { id: Id, days: Int, action: Action, note: Text }

// A waiting bag of 90 days or more, which may belong to none of the claims.
pub spec fn Agenda.may_go(self, link: Link, bag: Details) -> Bool {
  bag.id.side is :bag
    and link.folder.stage is :waiting
    and bag.date is some(found)
    and @day.day_number() - found.day_number() >= 90
    and every other in @cases {
      if other.1.id.side is :claim {
        not may_belong(Candidate.of(bag), Candidate.of(other.1), @rejected)
      }
    }
}

// In the order of the cases.
fn Agenda.tasks(self) -> List<Task> {
  claim every task in result {
    if task.action is :dispose {
      any case in @cases { case.1.id == task.id and @may_go(case.0, case.1) }
    }
  }

  claims =
    @cases.filter(((_, case)) => case.id.side is :claim).map(((_, case)) => Candidate.of(case))

  var tasks = List<Task>()
  for (link, case) in @cases {
    date = case.date else continue
    days = time.days_between(date, @day)
    is_waiting = link.folder.stage is :waiting
    action: Action = match case.id.side {
      :claim => claim_action(days, is_waiting) else continue
      :bag if not is_waiting or days < days_to_dispose => continue
      :bag => match likely_owner(Candidate.of(case), claims, @rejected) {
        some(owner) => :check(owner)
        none => :dispose
      }
    }

    tasks.push(Task { id: case.id, days, action, note: case.note })
  }

  tasks
}

// The bags that a sweep withdraws, in the order of the cases.
pub fn Agenda.disposable(self) -> List<Id> {
  claim every id in result {
    any case in @cases { case.1.id == id and @may_go(case.0, case.1) }
  }

  @tasks().filter(task => task.action is :dispose).map(task => task.id)
}

pub fn Agenda.report(self) -> Text {
  var rows = List<List<Text>>()
  for task in @tasks().sorted_by(task => -task.days) {
    rows.push(["{task.id}", "{task.days}", task.action.text(), task.note])
  }

  undated = @cases.count(((_, case)) => case.date is none)
  last_line = if undated == 0 { "" } else { "undated: {undated}\n" }
  if rows.is_empty() { return "nothing is due\n{last_line}" }
  rows.insert(0, ["case", "days", "action", "note"])
  unicode.format_table(rows, [:left, :right, :left, :left]) + last_line
}
