// Matching, dispatching, handing over, cancelling and withdrawing.
import server/scenarios { run_command }
import ./desks { cancelled, matched, plant }
import ./helpers { bags, names, refused, with_desk }

test "a pair moves toward delivery, and each command can be repeated" with scenarios {
  with_desk(() => {
    plant("")
    for (command, stage) in [
      ("match", "matched"),
      ("dispatch", "dispatched"),
      ("handover", "delivered"),
    ] {
      for _ in 0..2 {
        expect bags("{command} B1 C2") == "B1 and C2 are {stage}\n"
        expect names()
          == "claimed/C1 {stage}/B1+C2 {stage}/C2+B1 found/B2".words().list().sorted().join(" ")
      }
    }

    for command in ["match", "dispatch", "cancel"] {
      expect run_command("{command} B1 C2") == refused("B1 is delivered with C2")
    }
  })
}

test "every command takes the claim before the bag too" with scenarios {
  with_desk(() => {
    plant("")
    for (command, after) in [
      ("reject", cancelled),
      ("match --anyway", "{matched} rejected/B1+C1"),
      ("cancel", cancelled),
      ("match --anyway", "{matched} rejected/B1+C1"),
      ("dispatch", "claimed/C2 dispatched/B1+C1 dispatched/C1+B1 found/B2 rejected/B1+C1"),
      ("handover", "claimed/C2 delivered/B1+C1 delivered/C1+B1 found/B2 rejected/B1+C1"),
    ] {
      _ = bags("{command} C1 B1")
      expect names() == after
    }
  })
}

test "a paired case can't take another partner, or move with one" with scenarios {
  with_desk(() => {
    plant("")
    expect run_command("handover B1 C1") == refused("B1 is found")
    _ = bags("match B1 C1")
    expect run_command("match B1 C2") == refused("B1 is matched with C1")
    expect run_command("match B2 C1") == refused("B1 is matched with C1")
    expect run_command("withdraw C1") == refused("C1 is matched with B1")
    _ = bags("match B2 C2")
    expect run_command("{each("dispatch", "handover", "cancel")} B1 C2")
      == refused("B1 is matched with C1")
    expect names() == "matched/B1+C1 matched/B2+C2 matched/C1+B1 matched/C2+B2"
  })
}

test "a cancelled pair waits again, and is only matched again on purpose" with scenarios {
  with_desk(() => {
    plant("")
    expect run_command("cancel B1 C1") == refused("B1 is found")
    _ = bags("match B1 C1")
    if each(false, true) { _ = bags("dispatch B1 C1") }
    for _ in 0..2 {
      expect bags("cancel B1 C1") == "B1 and C1 are waiting again, and their pairing is rejected\n"
      expect names() == cancelled
    }

    expect run_command("match B1 C1")
      == refused("B1 and C1 were rejected. If that was a mistake, add --anyway")
    _ = bags("match B1 C1 --anyway")
    expect names() == "{matched} rejected/B1+C1"
    _ = bags("cancel B1 C1")
    expect names() == cancelled
  })
}

test "a withdrawn case can't be matched" with scenarios {
  with_desk(() => {
    plant("")
    expect bags("withdraw C1") == "C1 is withdrawn\n"
    expect bags("withdraw B2") == "B2 is withdrawn\n"
    expect run_command("match B1 C1") == refused("C1 is withdrawn")
    expect run_command("match B2 C2") == refused("B2 is withdrawn")
    expect names() == "claimed/C2 found/B1 withdrawn/B2 withdrawn/C1"
  })
}
