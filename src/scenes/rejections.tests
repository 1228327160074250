// What rejects a pairing, and what brings it back.
import server/scenarios { run_command }
import ./desks { cancelled, plant }
import ./helpers { bags, names, refused, suggested, with_desk }

test "only a waiting bag and claim can be rejected" with scenarios {
  with_desk(() => {
    _ = bags("found pram")
    _ = bags("claim pram")
    expect run_command("reject B1 B1") == refused("B1 and B1 aren't a bag and a claim")
    expect run_command("reject B1 C2") == refused("there's no case C2")
    for command in ["reject B1 C1", "reject C1 B1"] {
      expect bags(command) == "B1 and C1 won't be suggested again unless their details change\n"
    }
  })
}

test "a cancellation rejects the details that the pair has by then" with scenarios {
  with_desk(() => {
    plant("")
    for command in ["match B1 C1", "amend C1 --tag 456", "cancel B1 C1"] { _ = bags(command) }
    expect suggested("C1") == ""
  })
}

test "a rejected pairing comes back only while its details differ" with scenarios {
  id = each("B1", "C1")
  with_desk(() => {
    plant("")
    _ = bags(each("reject B1 C1", "match B1 C1"))
    _ = bags("cancel B1 C1")
    for (change, expected) in [
      ("--note 'shelf 9'", ""),
      ("--date 2027-01-02", ""),
      ("--description ' PRAM!'", ""),
      ("--tag 456", "C1 B1"),
      ("--tag ''", ""),
      ("--date ''", ""),
      ("--route OSL", "C1 B1"),
      ("--route '' --description 'red pram'", "C1 B1"),
    ] {
      expect bags("amend {id} {change}") == "{id} is amended\n"
      expect suggested("C1") == expected
    }

    expect bags("show {id}").ends_with("description  red pram\nnote         shelf 9\n")
    expect run_command("amend {id}").exit_code == 2
    expect names() == cancelled
  })
}

test "a new note leaves the other details, and so the rejection, as they were" with scenarios {
  with_desk(() => {
    for command in ["found stroller", "claim pushchair"] {
      _ = bags("{command} --tag 456 --route OSL")
    }

    expect bags("suggest").ends_with("C1   B1      65   15     20     30     0  stroller\n")
    _ = bags("reject B1 C1")
    _ = bags("amend {each("B1", "C1")} --note 'shelf 9'")
    expect suggested("") == ""
  })
}

test "retyping a symbol doesn't bring a rejected pairing back" with scenarios {
  (typed, retyped) = each(
    ("child´s car seat", "child's car seat"),
    ("Samsonite™ case", "Samsonite case"),
    ("Samsonite case", "Samsonite™ case"),
  )
  with_desk(() => {
    for command in ["found", "claim"] { _ = bags("{command} \"{typed}\"") }
    _ = bags(each("reject B1 C1", "match B1 C1"))
    _ = bags("cancel B1 C1")
    for id in ["B1", "C1"] {
      _ = bags("amend {id} --description \"{retyped}\"")
      expect suggested("") == ""
    }
  })
}
