// Typing, saving and showing dates.
import server/scenarios { CommandResult, run_command }
import ./helpers { bags, read_link, set_clock, with_desk }

const not_days: List<Text> = [
  "2026-02-30",
  "2026-13-01",
  "2026-1-5",
  "26-12-20",
  "20261220",
  "+026-12-20",
  "20/12/2026",
  "2026-12-20T10:00",
  " 2026-12-20",
  " ",
  "Today",
  "yesterday",
]

test "a date is saved, listed and shown, and stays until it's amended or cleared" with scenarios {
  with_desk(() => {
    _ = bags("found pram --tag 456 --route OSL --date 2026-12-20 --note 'shelf 4'")
    _ = bags("found skis --date ''")
    _ = bags("claim cot --date today")
    expect read_link("found/B1").ends_with("  \"date\": \"2026-12-20\"\n}\n")
    expect not read_link("found/B2").contains("date")
    expect bags("list") == """
      B1  found    2026-12-20  456  OSL  pram
      B2  found                          skis
      C1  claimed  2027-01-09            cot

      """

    _ = bags("amend B1 --note 'shelf 5'")
    expect bags("show B1") == """
      case         B1
      stage        found
      tag          456
      route        OSL
      date         2026-12-20
      description  pram
      note         shelf 5

      """

    for change in ["B1 --date ''", "B2 --date today", "C1 --date 2024-02-29"] {
      _ = bags("amend {change}")
    }

    expect bags("list") == """
      B1  found                456  OSL  pram
      B2  found    2027-01-09            skis
      C1  claimed  2024-02-29            cot

      """
  })
}

test "a date that isn't one, or is after today, is refused before the desk is opened"
    with scenarios {
  command = each("found pram", "claim pram", "amend B1", "--desk nowhere found pram")
  with_desk(() => {
    _ = bags("found skis")
    for date in not_days + ["2027-01-10", "9999-12-31"] {
      result = run_command("{command} --date '{date}'")
      expect result.exit_code == 2 and result.stdout == "" and result.stderr.contains("--date")
    }

    expect bags("list") == "B1  found        skis\n"
  })
}

test "--on has to be a day" with scenarios {
  command = each("due", "sweep")
  with_desk(() => {
    for day in not_days + [""] {
      result = run_command("{command} --on '{day}'")
      expect result.exit_code == 2 and result.stdout == "" and result.stderr.contains("--on")
    }
  })
}

test "today is the machine's local date" with scenarios {
  (setting, today, tomorrow) = each(
    ("TZ=UTC", "2027-01-09", "2027-01-10"),
    ("TZ=EAST-13", "2027-01-10", "2027-01-11"),
    ("TZ=WEST+13", "2027-01-08", "2027-01-09"),
  )
  with_desk(() => {
    for date in ["today", today] { _ = bags("{setting} found pram --date {date}") }
    expect run_command("{setting} found pram --date {tomorrow}")
      == CommandResult { exit_code: 2, stderr: "bags: --date: can't be a day after today\n" }
    expect bags("list") == "B1  found  {today}      pram\nB2  found  {today}      pram\n"
  })
}

test "an unknown time zone stops only a command that needs today's date" with scenarios {
  with_desk(() => {
    result = run_command("TZ=Nowhere/Town found pram --date {each("today", "2026-12-20")}")
    expect result.exit_code == 2 and result.stderr.starts_with("bags: can't tell today's date: ")
    expect bags("TZ=Nowhere/Town found pram") == "B1\n"
  })
}

test "a saved date still reads after the clock is put back" with scenarios {
  with_desk(() => {
    _ = bags("found pram --date today")
    set_clock("2026-06-01T12:00:00Z")
    _ = bags("amend B1 --note shelf")
    expect bags("list") == "B1  found  2027-01-09      pram\n"
  })
}
