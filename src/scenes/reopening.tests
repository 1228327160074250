// Putting a withdrawn or delivered case back to waiting.
import server/scenarios { CommandResult, run_command, write_file }
import ./desks { cancelled, delivered, plant, stock_shelf, waiting }
import ./helpers { actions, bags, names, one_problem, refused, suggested, with_desk }

test "a withdrawn case is reopened as it was last shown, and the command can be repeated"
    with scenarios {
  (id, home) = each(("B1", "found"), ("C1", "claimed"))
  with_desk(() => {
    plant("")
    _ = bags("withdraw {id}")
    _ = bags("amend {id} --tag 456 --route OSL --date 2026-12-20 --note 'shelf 9'")
    shown = bags("show {id}")
    for _ in 0..2 {
      expect bags("reopen {id}") == "{id} is waiting again\n"
      expect names() == waiting
      expect bags("show {id}") == shown.replace("withdrawn", home)
    }

    expect suggested("C1") == "C1 B1"
    expect bags("match B1 C1") == "B1 and C1 are matched\n"
  })
}

test "a delivered case is reopened with its partner, and either can be matched with anyone"
    with scenarios {
  (id, partner) = each(("B1", "C1"), ("C1", "B1"))
  (bag, other) = each(("B1", "C1"), ("B1", "C2"), ("B2", "C1"))
  with_desk(() => {
    plant(delivered)
    for case in ["B1", "C1"] {
      _ = bags("amend {case} --tag 456 --route OSL --date 2026-12-20 --note 'ref {case}'")
    }

    (shown_bag, shown_claim) = (bags("show B1"), bags("show C1"))
    expect run_command("reopen {id}") == CommandResult {
      stdout: "{id} is waiting again\n",
      stderr: "bags: {partner} was delivered with {id}, and is waiting again too\n",
    }

    for case in [id, partner] { expect bags("reopen {case}") == "{case} is waiting again\n" }
    expect names() == waiting
    expect bags("show B1") == shown_bag.replace("delivered with C1", "found")
    expect bags("show C1") == shown_claim.replace("delivered with B1", "claimed")
    expect suggested("C1") == "C1 B1"
    expect bags("match {bag} {other}") == "{bag} and {other} are matched\n"
  })
}

test "a pair that was delivered in spite of a rejection is still rejected when it's reopened"
    with scenarios {
  with_desk(() => {
    plant("")
    for command in ["reject", "match --anyway", "handover"] { _ = bags("{command} B1 C1") }
    expect run_command("reopen C1").exit_code == 0
    expect names() == cancelled and suggested("C1") == ""
  })
}

test "a reopened case keeps its rejections, and the details that it was given after them"
    with scenarios {
  with_desk(() => {
    plant("")
    for command in ["reject B1 C1", "amend B1 --note shelf", "withdraw B1", "reopen B1"] {
      _ = bags(command)
    }

    expect suggested("B1") == "" and bags("show B1").ends_with("note         shelf\n")
    expect run_command("match B1 C1")
      == refused("B1 and C1 were rejected. If that was a mistake, add --anyway")
  })
}

test "a delivered case isn't reopened while its partner's file is damaged" with scenarios {
  (id, path) = each(("B1", "delivered/C1+B1"), ("C1", "delivered/B1+C1"))
  with_desk(() => {
    plant(delivered)
    write_file("desk/{path}", "")
    result = run_command("reopen {id}")
    expect result.exit_code == 1 and result.stderr.starts_with("bags: can't read {path}: ")
    expect result.stdout == "" and names() == delivered
  })
}

test "a case that's matched, dispatched or unknown isn't reopened" with scenarios {
  stage = each("matched", "dispatched")
  with_desk(() => {
    plant("{stage}/B1+C1 {stage}/C1+B1")
    before = names()
    expect run_command("reopen B1") == refused("B1 is {stage} with C1")
    expect run_command("reopen C1") == refused("C1 is {stage} with B1")
    expect run_command("reopen B3") == refused("there's no case B3")
    expect names() == before
  })
}

test "a case that can't be matched isn't said to be waiting again" with scenarios {
  with_desk(() => {
    plant("found/B1 found/B2 delivered/B2+C2")
    write_file("desk/found/B1", "")
    damaged = run_command("reopen B1")
    expect damaged.exit_code == 1 and damaged.stdout == ""
    expect damaged.stderr.starts_with("bags: can't read found/B1: ")
    expect run_command("reopen B2") == refused("B2 is held for a supervisor\nbags: {one_problem}")
  })
}

test "a reopened bag is swept again, unless its date is amended or a reopened claim keeps it"
    with scenarios {
  with_desk(() => {
    stock_shelf()
    _ = bags("withdraw C1")
    expect bags("sweep") == "B1 is withdrawn\nB2 is withdrawn\nB3 is withdrawn\n"
    for id in ["B1", "B2", "B3", "C1"] { _ = bags("reopen {id}") }
    _ = bags("amend B3 --date 2027-01-09")
    expect actions("") == "B1 365 dispose, B2 365 check C1"
    expect bags("sweep") == "B1 is withdrawn\n"
  })
}

test "a swept bag and a withdrawn claim go back to work" with scenarios {
  with_desk(() => {
    for command in [
      "found 'green Rimowa suitcase' --route AMS-OSL --note 'shelf 1' --date 2026-01-07",
      "found 'yellow cello' --tag 4321 --route OSL --note 'shelf 2' --date 2026-12-31",
      "found 'blue backpack' --tag LH777888 --note 'shelf 3' --date 2027-01-02",
      "claim 'green Rimowa suitcase' --route AMS-OSL --note 'ref 201' --date 2027-01-06",
      "claim 'yellow cello' --tag SK654321 --route CPH-OSL --note 'ref 202' --date 2026-12-30",
      "claim 'blue backpack' --tag LH777888 --note 'ref 203' --date 2027-01-02",
      "withdraw C2",
      "match B3 C3",
      "dispatch B3 C3",
    ] {
      _ = bags(command)
    }

    expect bags("sweep --on 2027-01-08") == "B1 is withdrawn\n"
    for id in ["B1", "B1", "C2"] { expect bags("reopen {id}") == "{id} is waiting again\n" }
    expect run_command("reopen C3") == refused("C3 is dispatched with B3")
    expect bags("due --on 2027-01-08") == """
      case  days  action   note
      B1     366  dispose  shelf 1
      C2       9  trace    ref 202
      C3       6  deliver  ref 203

      """
    expect bags("match B2 C2") == "B2 and C2 are matched\n"
  })
}
