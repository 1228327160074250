// One desk, taken through ranking, moves, recovery and filing in turn.
import server/scenarios { CommandResult, run_command, write_file }
import ./helpers { bags, refused, with_desk, write_case }

test "a desk with torn tags, pairs under way and problems gives each command's answer"
    with scenarios {
  with_desk(() => {
    write_case("claimed/C1", "black suitcase", "0074991234")
    write_case("claimed/C2", "green duffel", "0279 ?? 123456")
    write_case("found/B1", "black suitcase", "0074 KL 1234")
    write_case("found/B2", "green duffel", "6123")
    write_case("found/B3", "green duffel", "0279 ?6 1234")
    for name in ["B4+C3", "C3+B4"] { write_case("dispatched/{name}", "blue backpack") }
    write_case("matched/B5+C4", "yellow cello", "sk 654321", "CPH-OSL", "2026-12-30", "shelf 5")
    write_case("matched/C4+B5", "yellow cello")
    expect bags("init") == ""

    expect bags("cancel C3 B4") == "B4 and C3 are waiting again, and their pairing is rejected\n"
    expect bags("suggest") == """
      for  try  score  tag  route  words  date  description
      C1   B1      80   50      0     30     0  black suitcase
      C2   B3      80   50      0     30     0  green duffel
      C2   B2       5  -25      0     30     0  green duffel

      """
    expect run_command("match B4 C3")
      == refused("B4 and C3 were rejected. If that was a mistake, add --anyway")
    expect bags("handover C4 B5") == "B5 and C4 are delivered\n"
    expect bags("show B5") == """
      case         B5
      stage        delivered with C4
      tag          sk 654321
      route        CPH-OSL
      date         2026-12-30
      description  yellow cello
      note         shelf 5

      """

    for name in ["B6+C5", "C5+B6"] { write_case("cancelling/{name}", "red pram") }
    for path in ["matched/B7+C6", "claimed/C6"] { write_case(path, "skis") }
    write_file("desk/found/B20.bak", "")
    expect run_command("recover") == CommandResult {
      exit_code: 4,
      stdout: """
        finished the cancellation of B6 and C5
        for a supervisor: a name isn't one that the desk makes
          found/B20.bak
        for a supervisor: B7, C6: no interrupted step leaves these links
          claimed/C6
          matched/B7+C6
        11 cases in order, 2 problems

        """,
    }

    write_file("desk/found/B30old", "")
    expect run_command("found umbrella") == CommandResult {
      stdout: "B21\n",
      stderr: "bags: `bags recover` lists 3 problems for a supervisor\n",
    }
  })
}
