// What `suggest` shows, and in what order.
import server/scenarios { run_command }
import ./desks { with_dated_desk }
import ./helpers { bags, refused, suggested, with_desk }

test "suggestions are ranked by tag, route and description" with scenarios {
  with_desk(() => {
    expect bags("suggest") == "no suggestions\n"
    _ = bags("found 'black suitcase' --tag 0074999111 --route LIS-AMS-OSL")
    _ = bags("found 'Black trolley, red strap' --tag 12?456 --route OSL")
    _ = bags("found 'gray rucksack'")
    _ = bags("claim 'black suitcase with a red strap' --tag KL123456 --route LIS-AMS-OSL")
    _ = bags("claim 'grey backpack'")
    expect bags("suggest") == """
      for  try  score  tag  route  words  date  description
      C1   B2      71   35      6     30     0  Black trolley, red strap
      C1   B1      15  -25     20     20     0  black suitcase
      C2   B3      30    0      0     30     0  gray rucksack

      """
    expect suggested("--top 1") == "C1 B2, C2 B3"
    expect suggested("C1") == "C1 B2, C1 B1"
    expect suggested("B3") == "B3 C2"

    _ = bags("reject B2 C1")
    expect suggested("--top 1") == "C1 B1, C2 B3"
    expect suggested("B2") == ""

    _ = bags("match B3 C2")
    expect suggested("") == "C1 B1"
    expect run_command("suggest B3") == refused("B3 is matched with C2")
    _ = bags("cancel B3 C2")
    expect suggested("") == "C1 B1"
  })
}

test "three partners are shown, and a tie goes to the lower number" with scenarios {
  with_desk(() => {
    for id in ["B100", "B9", "B10", "B20"] { _ = bags("found pram --id {id}") }
    _ = bags("claim pram")
    expect suggested("") == "C1 B9, C1 B10, C1 B20"
  })
}

test "dates count in a ranking, and don't bring a rejected pairing back" with scenarios {
  with_dated_desk(() => {
    expect bags("suggest C1 --top 9") == """
      for  try  score  tag  route  words  date  description
      C1   B7      71   35      6     30     0  black suitcase
      C1   B2      36    0      6     30     0  black suitcase
      C1   B3      36    0      6     30     0  black suitcase
      C1   B6      36    0      6     30     0  black suitcase
      C1   B4      34    0      6     30    -2  black suitcase
      C1   B5      26    0      6     30   -10  black suitcase
      C1   B1       6    0      6     30   -30  black suitcase
      C1   B9       6    0      6     30   -30  black suitcase

      """
    expect bags("suggest B1").contains("B1   C1       6    0      6     30   -30  black suitcase\n")
  })
}

test "a desk with wrong, torn and unknown tags is ranked and swept" with scenarios {
  flown = "--route LIS-AMS --date 2026-09-01"
  with_desk(() => {
    for command in [
      "found 'black suitcase' --tag '0074 KL 991234'",
      "found 'black suitcase' --tag '0074 KL 123456'",
      "found 'black suitcase' --tag 0074991234",
      "found 'black suitcase' --tag KL991234",
      "found 'black suitcase' --tag 007499",
      "found 'black suitcase' --tag '0074 ?? 1234'",
      "found 'green duffel' --tag '0074 KL 55578' {flown}",
      "found 'green duffel' --tag unknown {flown}",
      "found 'green duffel' --tag '0074 KL 99999' {flown}",
      "found 'child´s Britax™ car seat'",
      "claim 'black suitcase' --tag '0074 KL 123456'",
      "claim 'green duffel' --tag KL555786 {flown}",
      "claim 'car seat' --tag unknown",
    ] {
      _ = bags(command)
    }

    expect bags("suggest C1 --top 9") == """
      for  try  score  tag  route  words  date  description
      C1   B2      80   50      0     30     0  black suitcase
      C1   B6      80   50      0     30     0  black suitcase
      C1   B1       5  -25      0     30     0  black suitcase
      C1   B3       5  -25      0     30     0  black suitcase
      C1   B4       5  -25      0     30     0  black suitcase
      C1   B5       5  -25      0     30     0  black suitcase

      """
    expect bags("suggest C2 --top 9") == """
      for  try  score  tag  route  words  date  description
      C2   B7      95   45     20     30     0  green duffel
      C2   B8      50    0     20     30     0  green duffel
      C2   B9      25  -25     20     30     0  green duffel

      """
    expect bags("sweep --on 2027-01-05") == "B9 is withdrawn\n"

    _ = bags("reject B10 C3")
    expect bags("amend B10 --description \"child's Britax car seat\"") == "B10 is amended\n"
    expect bags("suggest C3") == "no suggestions\n"
  })
}
