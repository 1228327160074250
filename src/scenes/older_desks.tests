// Desks that older versions of the program wrote.
import server/scenarios { run_command }
import ./helpers { actions, bags, edit_desk, link, refused, suggested, with_desk, write_case }

// A desk as the program left it before it knew airlines, printed tags, plurals in es or a limit on
// tags. Each row has a file's path, its tag and its description.
const desk_before_airlines: List<(Text, Text, Text)> = [
  ("claimed/C1", "KL123456", "black suitcase"),
  ("claimed/C2", "XQ123456", "black suitcase"),
  ("claimed/C3", "0074123456", "black suitcase"),
  ("claimed/C4", "", "brown boxes with glasses, scratches and patches"),
  ("claimed/C5", "KL123456", "boxes with scratches"),
  ("found/B1", "987", "black suitcase"),
  ("found/B2", "3456", "black suitcase"),
  ("found/B3", "074", "black suitcase"),
  ("found/B4", "0117123456", "black suitcase"),
  ("found/B5", "2074123456", "black suitcase"),
  ("found/B6", "", "black suitcase"),
  ("found/B7", "0074 KL 123456", "black suitcase"),
  ("found/B8", "", "brown box, glass, scratch, patch"),
  ("rejected/B7+C5.d18795fa0a11ddb0.2830663e9d0ea780", "0074 KL 123456", "black suitcase"),
  ("rejected/B8+C5.9bd28851966d8954.2830663e9d0ea780", "", "brown box, glass, scratch, patch"),
  ("withdrawn/B9", "1234567890".repeat(7), "black suitcase"),
]

// The program wrote these while a symbol could still be a word, or part of one. Each row has a
// bag's description, and the name of its rejection with C1.
const rejected_with_symbols: List<(Text, Text)> = [
  ("child´s car seat", "B1+C1.53c433129c1f937d.879d1ba350ae50b2"),
  ("™", "B2+C1.1fe59738f4045854.879d1ba350ae50b2"),
  ("❤️", "B3+C1.df8c3ab9102a8c12.879d1ba350ae50b2"),
  ("car seat", "B4+C1.1150ed3b9f490b74.879d1ba350ae50b2"),
]

fn with_symbols_as_words(scene: fn()) {
  with_desk(() => {
    write_case("claimed/C1", "Britax™ car seat")
    for (description, name) in rejected_with_symbols {
      id = name[..2]
      write_case("found/{id}", description)
      link("found/{id}", "rejected/{name}")
    }

    scene()
  })
}

test "a case that was saved with a long tag and route works, and keeps each until it's amended"
    with scenarios {
  (tag, route) = ("123456".repeat(20), "OSL-".repeat(30))
  with_desk(() => {
    write_case("found/B1", "pram", tag, route)
    _ = bags("claim pram --tag 123456")
    expect bags("suggest").ends_with("C1   B1      75   45      0     30     0  pram\n")
    for command in ["match B1 C1", "cancel B1 C1", "amend B1 --note shelf"] { _ = bags(command) }
    expect suggested("") == ""
    for command in ["match B1 C1 --anyway", "dispatch B1 C1", "handover B1 C1"] {
      _ = bags(command)
    }

    expect bags("recover") == "2 cases in order, 0 problems\n"
    expect bags("list").contains("{tag}  {route}")

    (change, new_tag, new_route) =
      each(("--tag 456", "456", route[..]), ("--route LIS", tag[..], "LIS"))
    _ = bags("amend B1 {change}")
    expect bags("show B1").contains("tag          {new_tag}\nroute        {new_route}\n")
  })
}

test "a desk from before airlines gets the new scores, and keeps its rejections and its long tag"
    with scenarios {
  with_desk(() => {
    for (path, tag, description) in desk_before_airlines { write_case(path, description, tag) }
    expect bags("init") == ""
    expect bags("suggest C1 --top 9") == """
      for  try  score  tag  route  words  date  description
      C1   B5      80   50      0     30     0  black suitcase
      C1   B7      80   50      0     30     0  black suitcase
      C1   B2      55   25      0     30     0  black suitcase
      C1   B3      45   15      0     30     0  black suitcase
      C1   B6      30    0      0     30     0  black suitcase
      C1   B1       5  -25      0     30     0  black suitcase
      C1   B4       5  -25      0     30     0  black suitcase

      """
    expect bags("suggest C2 --top 9") == """
      for  try  score  tag  route  words  date  description
      C2   B4      75   45      0     30     0  black suitcase
      C2   B5      75   45      0     30     0  black suitcase
      C2   B7      75   45      0     30     0  black suitcase
      C2   B2      55   25      0     30     0  black suitcase
      C2   B1      30    0      0     30     0  black suitcase
      C2   B3      30    0      0     30     0  black suitcase
      C2   B6      30    0      0     30     0  black suitcase

      """
    expect bags("suggest C3 --top 9") == """
      for  try  score  tag  route  words  date  description
      C3   B7      80   50      0     30     0  black suitcase
      C3   B2      55   25      0     30     0  black suitcase
      C3   B5      55   25      0     30     0  black suitcase
      C3   B3      45   15      0     30     0  black suitcase
      C3   B6      30    0      0     30     0  black suitcase
      C3   B1       5  -25      0     30     0  black suitcase
      C3   B4       5  -25      0     30     0  black suitcase

      """
    expect bags("suggest C4 --top 9") == """
      for  try  score  tag  route  words  date  description
      C4   B8      30    0      0     30     0  brown box, glass, scratch, patch

      """

    // B7 and B8 now score well for C5, but were rejected.
    expect bags("suggest C5 --top 9") == """
      for  try  score  tag  route  words  date  description
      C5   B5      50   50      0      0     0  black suitcase
      C5   B2      25   25      0      0     0  black suitcase
      C5   B3      15   15      0      0     0  black suitcase

      """

    too_long = run_command("found 'black suitcase' --tag {"1".repeat(61)}")
    expect too_long.exit_code == 2 and too_long.stdout == "" and too_long.stderr.contains("--tag")
    expect bags("amend B9 --route 'LIS, AMS-OSL-AMS-OSL-AMS-OSL-AMS-OSL-AMS-OSL-AMS-OSL-AMS-OSL'")
      == "B9 is amended\n"
    expect bags("recover") == "14 cases in order, 0 problems\n"
  })
}

test "a desk from when symbols were words still opens, and keeps its rejections" with scenarios {
  with_symbols_as_words(() => {
    expect bags("recover") == "5 cases in order, 0 problems\n"
    for id in ["B1", "B2", "B3", "B4"] {
      _ = bags("amend {id} --note shelf --date 2026-01-01")
      expect suggested(id) == ""
      expect run_command("match {id} C1")
        == refused("{id} and C1 were rejected. If that was a mistake, add --anyway")
    }

    _ = bags("amend C1 --description 'BRITAX™, car seat'")
    expect suggested("") == ""
    _ = bags("amend B4 --description 'red car seat'")
    expect suggested("") == "C1 B4"
  })
}

test "a pairing that an older version rejected doesn't keep a bag" with scenarios {
  with_desk(() => {
    for command in ["found", "claim"] {
      _ = bags("{command} Samsonite™ --tag KL123456 --date 2026-10-11")
    }

    expect actions("") == "B1 90 check C1, C1 90 compensate"
    link("found/B1", "rejected/B1+C1.d603c56decf9be5e.d603c56decf9be5e")
    expect bags("sweep") == "B1 is withdrawn\n"
  })
}

test "a cancellation that an older version began is finished, whatever its symbols" with scenarios {
  with_symbols_as_words(() => {
    link("found/B1", "cancelling/B1+C1")
    edit_desk(top => top.rename("claimed/C1", "cancelling/C1+B1"))
    expect bags("recover")
      == "finished the cancellation of B1 and C1\n5 cases in order, 0 problems\n"
    expect suggested("") == ""
  })
}

test "a pairing that's rejected again outlasts the retyping of its symbols" with scenarios {
  with_symbols_as_words(() => {
    _ = bags("reject B1 C1")
    _ = bags("amend B1 --description \"child's car seat\"")
    _ = bags("amend C1 --description 'Britax car seat'")
    expect suggested("B1") == ""
  })
}
