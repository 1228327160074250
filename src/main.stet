// bags [--desk DIR] COMMAND
import cli
import io
import system
import ./commands { NewCase }
import ./desk { Desk, NotADesk, Refusal, Unreadable }
import ./links { Folder, Id }

// Tracks found bags and passengers' claims, as files in folders that are named for their stages.
data Options {
  desk: cli.File?,  // the desk's folder, if it isn't ./desk
  command: Command,
}

Options is cli.Cli { desk as "--desk DIR", command as "COMMAND" }

type Command =
  | init                        // make the desk's folders
  | found(NewCase)              // file a found bag, and print its id
  | claim(NewCase)              // file a passenger's claim, and print its id
  | list(stage: Folder?)        // list the cases, or those in one stage
  | show(id: Id)                // print one case
  | reject(bag: Id, claim: Id)  // stop suggesting a pairing, until its details change

table Exit | code: u8 {
  done     | 0
  refused  | 1
  no_desk  | 2
  disk     | 3
}

fn run(path: Path, command: Command) -> Text {
  if command is :init { desk.create(path) }
  var open = Desk.open(path)
  match command {
    :init => ""
    :found(new) => commands.file(edit open, :bag, new)
    :claim(new) => commands.file(edit open, :claim, new)
    :list(folder) => commands.list(open, folder)
    :show(id) => commands.show(open, id)
    :reject(one, other) => commands.reject(edit open, one, other)
  }
}

fn report(exit: Exit, message: Str) -> u8 {
  io.report(exit.code, "bags: {system.unquoted_line(message)}")
}

fn main() -> u8 {
  options = cli.read<Options>("bags") catch e { return cli.report(e) }

  // The desk is unlocked before anything is printed, so a pager can't hold up the other clerks.
  output = run(options.desk?.path() else "desk", options.command) catch e {
    return match e {
      Refusal(refusal) => report(:refused, refusal.reason)
      Unreadable(file) => report(:refused, "can't read {file.link.path()}: {file.reason}")
      NotADesk(missing) => report(:no_desk, "{missing.path} is missing. `bags init` makes a desk")
      io.Error(failure) => report(:disk, failure.unquoted())
    }
  }

  io.with_stdout(add => add(output)) catch e { return report(:disk, "output was lost: {e}") }
  Exit.done.code
}
