// What the scenes in this folder share: ways to run the real main on a simulated machine, to read
// its desk, and to change that by hand. The desks that they start from are in desks.tests.
import file_details
import io
import time
import server/scenarios { CommandResult, main_host, run_command, write_file }
import ../main

// Runs the scene on a machine that has the program, and no desk yet.
pub fn with_machine(scene: fn()) { scenarios.run(main.main, autostart: false, scene) }

pub fn with_desk(scene: fn()) {
  with_machine(() => {
    set_clock("2027-01-09T12:00:00Z")
    expect run_command("init") == CommandResult {}
    scene()
  })
}

pub fn set_clock(to: Str) {
  moment = time.parse(to) else panic("{to} isn't a time")
  scenarios.move_clock(moment - main_host().run_function(() => Clock.now()))
}

// Runs a command that has to succeed with no warning, and returns what it printed.
pub fn bags(arguments: Str) -> Text {
  result = run_command(arguments)
  expect result.stderr == "" and result.exit_code == 0
  result.stdout
}

pub fn refused(reason: Str) -> CommandResult {
  CommandResult { exit_code: 1, stderr: "bags: {reason}\n" }
}

pub const one_problem = "`bags recover` lists 1 problem for a supervisor"

// The first two columns of each suggestion.
pub fn suggested(arguments: Str) -> Text {
  report = bags("suggest {arguments}")
  report.lines()[1..].map(line => line.words().list()[..2].join(" ")).join(", ")
}

// The rows that `due` prints for cases with no notes.
pub fn actions(arguments: Str) -> Text {
  rows = bags("due {arguments}").lines().filter(line => line[0] is 'B' | 'C')
  rows.map(row => row.words().list().join(" ")).join(", ")
}

// Every name on the desk, in order, with a rejection's digests left out.
pub fn names() -> Text {
  paths = main_host().run_function(() => {
    io
      .walk("desk", _ => true)
      .filter(entry => entry.stat.kind is not :folder)
      .map(entry => entry.name)
  })

  paths
    .map(path => if path.starts_with("rejected/") { path.cut('.').0 } else { path[..] })
    .sorted()
    .join(" ")
}

// The same, without the rejections.
pub fn names_in_stages() -> Text {
  names().words().filter(path => not path.starts_with("rejected/")).join(" ")
}

// Those of `paths` that are this case's links in a stage.
pub fn paths_of(id: Str, paths: Str) -> List<Text> {
  paths.words()
    .filter(path => path.contains("/{id}") and not path.starts_with("rejected/"))
    .map(path => copy path)
}

pub fn read_link(path: Str) -> Text {
  main_host().run_function(() => io.Folder.open_to_read("desk").read_text(path))
}

// Changes the desk's folders by hand.
pub fn edit_desk(change: fn(io.Folder)) {
  main_host().run_function(() => change(io.Folder.open_to_edit("desk")))
}

pub fn link(from: Str, to: Str) {
  edit_desk(top => file_details.make_hard_link_in(top, from, to))
}

// Writes a case's file by hand, with the id that its name begins with and no empty fields.
pub fn write_case(
  path: Str,
  description: Str,
  tag: Str = "",
  route: Str = "",
  date: Str = "",
  note: Str = "",
) {
  fields = [
    ("id", id_in(path)),
    ("tag", tag),
    ("route", route),
    ("description", description),
    ("note", note),
    ("date", date),
  ]
  members = fields
    .filter(((_, value)) => not value.is_empty())
    .map(((name, value)) => "\"{name}\": \"{value}\"")
  write_file("desk/{path}", "\{{members.join(", ")}}")
}

// B7, for found/B7 or matched/B7+C3.
pub fn id_in(path: Str) -> Str {
  (path.cut('/').1 else panic("{path} has no folder")).cut('+').0
}
