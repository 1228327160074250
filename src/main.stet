// bags [--desk DIR] COMMAND
import cli
import io
import system
import zone { UnknownZone }
import ./commands { Changes, NewCase }
import ./dates
import ./desk { Desk, NotADesk, Refusal, Unreadable }
import ./links { Folder, Id }
import ./ranking { Search, Top }
import ./replies { Exit, Reply }

// These are the only ways to change the desk. Of them, `perform` has to prove that it leaves each
// case a link, and `stray` only removes the draft of a killed save.
claim never uses files except [
  files.read,
  desk.create,
  io.Folder.open_to_edit,
  io.Folder.lock,
  io.Folder.sync,
  Desk.file,
  Desk.amend,
  Desk.link,
  Desk.perform,
  Desk.stray,
]

claim never uses Desk.link except [Desk.perform, Desk.reject]

// Before the first of a cancelled pair is linked back to waiting, the two are rejected with the
// details that they have then. `perform` requires a rejection for each later step too.
claim before Desk.perform(_, cases, pattern, step) inside Desk.advance, Desk.repair {
  if cases is :pair(pair) and step.returns_cancelled_case() and not pattern.is_returning() {
    Desk.reject(_, pair, :cancelling) returned _
  }
}

// Each ranking is given every rejection that this run found in the desk's folder.
claim before Search.report(search) { desk.has_saved_rejections(search.rejected) }
claim never uses ranking.rank except [Search.report]

// Anyone may put a file on the desk, so none is read whole unless it easily fits in memory.
claim before io.Folder.read(_, _, max_bytes) { max_bytes <= 100_000_000 }

// `list` pads every row to the longest tag and route, so neither is saved with over 60 characters
// unless that case already had it.
claim before Desk.file(_, new) { new.tag.size <= 60 and new.route.size <= 60 }

claim before Desk.amend(_, new) {
  any Desk.read(_, _) returned was {
    was.id == new.id
      and (new.tag.size <= 60 or new.tag == was.tag)
      and (new.route.size <= 60 or new.route == was.route)
  }
}

// No date after today is saved, unless that case already had it.
claim before Desk.file(_, new) {
  if new.date is some(date) { dates.is_by_today(date) }
}

claim before Desk.amend(_, new) {
  if new.date is some(date) {
    dates.is_by_today(date)
      or any Desk.read(_, _) returned was { was.id == new.id and was.date == date }
  }
}

// A swept bag may be thrown away, so no sweep counts ages to a day that hasn't come.
claim before commands.sweep(_, day, _) { dates.is_by_today(day) }

// Tracks found bags and passengers' claims, as files in folders that are named for their stages.
data Options {
  desk: cli.File?,  // the desk's folder, if it isn't ./desk
  command: Command,
}

Options is cli.Cli { desk as "--desk DIR", command as "COMMAND" }

type Command =
  | init  // make the desk's folders
  | found(NewCase)  // file a found bag, and print its id
  | claim(NewCase)  // file a passenger's claim, and print its id
  | amend(id: Id, Changes)  // change a case's details
  | list(stage: Folder?)  // list the cases, or those in one stage
  | show(id: Id)  // print one case
  | suggest(id: Id?, Suggest)  // rank the possible matches for one case, or for every claim
  | reject(bag: Id, claim: Id)  // stop suggesting a pairing, until its details change
  | confirm(bag: Id, claim: Id, Confirm)  // pair a bag with a claim
  | cancel(bag: Id, claim: Id)  // take a pair apart, and reject its pairing
  | dispatch(bag: Id, claim: Id)  // hand a matched bag to the courier
  | handover(bag: Id, claim: Id)  // hand a matched or dispatched bag to its owner
  | withdraw(id: Id)  // close a bag or a claim that's still waiting
  | reopen(id: Id)  // put a closed bag or claim back to waiting
  | due(OnDay)  // list the claims that are overdue, and the bags that may go
  | sweep(OnDay)  // withdraw the bags that `due` marks dispose
  | recover  // finish or undo interrupted steps, and list what needs a supervisor

Command is cli.Cli { confirm as "match" }

data Suggest {
  top: Top = 3,  // how many to show for each case
}

data Confirm {
  anyway: Bool,  // match them even though the pairing was rejected
}

data OnDay {
  on: dates.Day = :today,  // the day to count ages to, as YYYY-MM-DD or today
}

fn carry_out(edit open: Desk, command: Command, edit reply: Reply) {
  match command {
    :init => {}
    :found(new) => commands.file(edit open, :bag, new, edit reply)
    :claim(new) => commands.file(edit open, :claim, new, edit reply)
    :amend(id, changes) => commands.amend(open, id, changes, edit reply)
    :list(folder) => commands.list(edit open, folder, edit reply)
    :show(id) => commands.show(open, id, edit reply)
    :suggest(id, options) => commands.suggest(edit open, id, options.top, edit reply)
    :reject(one, other) => commands.reject(edit open, one, other, edit reply)
    :confirm(one, other, options) =>
      commands.confirm(edit open, one, other, options.anyway, edit reply)
    :cancel(one, other) => commands.cancel(edit open, one, other, edit reply)
    :dispatch(one, other) => commands.dispatch(edit open, one, other, edit reply)
    :handover(one, other) => commands.hand_over(edit open, one, other, edit reply)
    :withdraw(id) => commands.withdraw(edit open, id, edit reply)
    :reopen(id) => commands.reopen(edit open, id, edit reply)
    :due(options) => commands.due(edit open, options.on.date(), edit reply)
    :sweep(options) => commands.sweep(edit open, options.on.date(), edit reply)
    :recover => commands.recover(edit open, edit reply)
  }
}

// The option that gives a day after today, if this command may not have one.
fn option_in_future(command: Command) -> Str? {
  (option, day) = match command {
    :found(new) | :claim(new) => ("--date", new.date?.day)
    :amend(_, changes) => ("--date", changes.date?.day)
    :sweep(options) => ("--on", some(options.on))
    else => return none
  }

  if (try day).is_after_today() { option } else { none }
}

fn run(path: Path, command: Command) -> Reply {
  if option_in_future(command) is some(option) {
    return Reply.failure(:future_day, "{option}: can't be a day after today")
  }

  if command is :init { desk.create(path) }
  var open = Desk.open(path), reply = Reply {}

  // `recover` prints the repairs and the problems in full, as its output.
  warns = command is not :recover
  if warns { reply.messages.extend(open.repairs) }

  carry_out(edit open, command, edit reply) catch e {
    (exit, message): (Exit, Text) = match e {
      Refusal(refusal) => (:refused, refusal.reason)
      Unreadable(file) => (:refused, "{file}")
      UnknownZone(unknown) => fail unknown
      io.Error(error) =>
        (:disk, "{error.unquoted()}. It may be done, or part done: run `bags recover`")
    }

    reply.exit = exit
    reply.warn(message)
  }

  if warns and not open.problems.is_empty() {
    count = open.problems.size.with_noun("problem", "problems")
    reply.warn("`bags recover` lists {count} for a supervisor")
  }

  reply
}

fn print_message(exit: Exit, message: Str) -> u8 {
  io.report(exit.code, "bags: {system.unquoted_line(message)}")
}

fn read_options() -> Options {
  options = cli.read<Options>("bags", reject_repeats: true)

  // That lets a flag be repeated, and --anyway is our only one.
  if options.command is :confirm(_, _, _) and Env.args().count(word => word == "--anyway") > 1 {
    fail cli.invalid("bags", "--anyway was given twice")
  }

  options
}

fn main() -> u8 {
  options = read_options() catch e { return cli.report(e) }
  reply = run(options.desk?.path() else "desk", options.command) catch e {
    match e {
      NotADesk(missing) =>
        Reply.failure(:no_desk, "{missing.path} is missing. `bags init` makes a desk")
      UnknownZone(unknown) => Reply.failure(:unknown_zone, "can't tell today's date: {unknown}")
      io.Error(error) if error.reason is :not_folder => Reply.failure(:no_desk, error.unquoted())
      io.Error(error) => Reply.failure(:disk, error.unquoted())
    }
  }

  for message in reply.messages { _ = print_message(reply.exit, message) }
  output = reply.output()
  io.with_stdout(add => add(output)) catch e { return print_message(:disk, "output was lost: {e}") }

  reply.exit.code
}
