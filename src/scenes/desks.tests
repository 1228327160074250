// The desks that scenes on more than one subject start from.
import file_details
import server/scenarios
import ./helpers { bags, edit_desk, id_in, link, with_desk, write_case }

// Files B1, B2, C1 and C2, and then gives the cases that `paths` mentions just those links.
pub fn plant(paths: Str) {
  for command in ["found pram", "found skis", "claim pram", "claim skis"] { _ = bags(command) }
  edit_desk(top => {
    for home in ["found/B1", "found/B2", "claimed/C1", "claimed/C2"] {
      id = home.last_bytes(2)
      if not paths.contains(id) { continue }
      top.rename(home, "aside")
      for path in paths.words() {
        if path.contains("/{id}") { file_details.make_hard_link_in(top, "aside", path) }
      }

      top.remove("aside")
    }
  })
}

// What `names` gives when B1 and C1 are at rest, and B2 and C2 are waiting.
pub const matched = "claimed/C2 found/B2 matched/B1+C1 matched/C1+B1"
pub const delivered = "claimed/C2 delivered/B1+C1 delivered/C1+B1 found/B2"
pub const waiting = "claimed/C1 claimed/C2 found/B1 found/B2"
pub const cancelled = "{waiting} rejected/B1+C1"

// The rejection of B1 and C1, as `plant` files them.
pub const rejection = "rejected/B1+C1.66603460c0773361.66603460c0773361"

// Some of the links that a kill can leave, what recovery says, and the names that it leaves.
pub table Leftover | paths: Str                                         | repair: Str                              | after: Str {
  bag_linked       | "found/B1 claimed/C1 matched/B1+C1"                | "undid the match of B1 and C1"           | waiting
  both_linked      | "found/B1 claimed/C1 matched/B1+C1 matched/C1+B1"  | "finished the match of B1 and C1"        | matched
  bag_unlinked     | "claimed/C1 matched/B1+C1 matched/C1+B1"           | "finished the match of B1 and C1"        | matched
  cancel_begun     | "matched/B1+C1 matched/C1+B1 cancelling/B1+C1"     | "undid the cancellation of B1 and C1"    | matched
  cancel_halfway   | "cancelling/B1+C1 cancelling/C1+B1"                | "finished the cancellation of B1 and C1" | cancelled
  handover         | "delivered/B1+C1 delivered/C1+B1 dispatched/C1+B1" | "finished the handover of B1 and C1"     | delivered
  reopen_begun     | "delivered/B1+C1 delivered/C1+B1 found/B1"         | "undid the reopening of B1 and C1"       | delivered
  reopen_linked    | "delivered/B1+C1 delivered/C1+B1 found/B1 claimed/C1" | "finished the reopening of B1 and C1" | waiting
  withdrawal       | "claimed/C1 withdrawn/C1"                          | "finished the withdrawal of C1"          | "claimed/C2 found/B1 found/B2 withdrawn/C1"
}

// Every set of links that a kill can leave for B1 and C1, written out from the order in README.md.
pub fn every_leftover() -> List<Text> {
  var all: List<Text> = [
    "found/B1 withdrawn/B1",
    "claimed/C1 withdrawn/C1",
    "cancelling/B1+C1 cancelling/C1+B1",
  ]
  for (from, to) in [
    ("waiting", "matched"),
    ("matched", "dispatched"),
    ("matched", "delivered"),
    ("dispatched", "delivered"),
    ("matched", "cancelling"),
    ("dispatched", "cancelling"),
    ("cancelling", "waiting"),
    ("delivered", "waiting"),
  ] {
    (old_bag, old_claim) = pair_paths(from)
    (new_bag, new_claim) = pair_paths(to)
    saved = if from == "cancelling" { rejection } else { "" }
    all.push("{old_bag} {new_bag} {old_claim} {saved}")
    all.push("{old_bag} {new_bag} {old_claim} {new_claim} {saved}")
    all.push("{new_bag} {old_claim} {new_claim} {saved}")
  }

  all
}

pub fn pair_paths(stage: Str) -> (Text, Text) {
  if stage == "waiting" { return ("found/B1", "claimed/C1") }
  ("{stage}/B1+C1", "{stage}/C1+B1")
}

// Each command that writes, and the links that it starts from.
pub table Write | command: Str                  | start: Str {
  file          | "found cot --id B3"           | ""
  amend         | "amend B1 --description skis" | ""
  reject        | "reject B1 C1"                | ""
  withdraw      | "withdraw C1"                 | ""
  discard       | "withdraw B1"                 | ""
  confirm       | "match B1 C1"                 | ""
  dispatch      | "dispatch B1 C1"              | "matched/B1+C1 matched/C1+B1"
  collect       | "handover B1 C1"              | "matched/B1+C1 matched/C1+B1"
  deliver       | "handover B1 C1"              | "dispatched/B1+C1 dispatched/C1+B1"
  cancel        | "cancel B1 C1"                | "matched/B1+C1 matched/C1+B1"
  recall        | "cancel B1 C1"                | "dispatched/B1+C1 dispatched/C1+B1"
  reopen        | "reopen C1"                   | "withdrawn/C1"
  reshelve      | "reopen B1"                   | "withdrawn/B1"
  retrieve      | "reopen B1"                   | "delivered/B1+C1 delivered/C1+B1"
}

// B1 and B3 may go, and C1 keeps B2.
pub fn stock_shelf() {
  for bag in ["pram --tag 111111", "skis --tag 222222", "cot --tag 333333"] {
    _ = bags("found {bag} --date 2026-01-09")
  }

  _ = bags("claim skis --tag 222222")
}

// Each row has a file's path, its tag, its route, its description and its date.
const dated_desk: List<(Text, Text, Text, Text, Text)> = [
  ("claimed/C1", "KL123456", "LIS-AMS-OSL", "black suitcase", "2026-12-20"),
  ("claimed/C2", "SK654321", "", "green duffel", "2026-12-15"),
  ("claimed/C3", "", "", "red pushchair", "2026-12-31"),
  ("claimed/C4", "", "", "yellow skis", "2027-01-01"),
  ("claimed/C7", "", "", "guitar", ""),
  ("delivered/B14+C6", "", "", "brown chest", "2026-09-02"),
  ("delivered/C6+B14", "", "", "brown chest", "2026-09-01"),
  ("dispatched/B13+C5", "", "", "blue backpack", "2026-09-01"),
  ("dispatched/C5+B13", "LH777888", "", "blue backpack", "2026-12-28"),
  ("found/B1", "", "OSL", "black suitcase", "2026-12-18"),
  ("found/B2", "", "OSL", "black suitcase", "2026-12-19"),
  ("found/B3", "", "OSL", "black suitcase", "2026-12-22"),
  ("found/B4", "", "OSL", "black suitcase", "2026-12-23"),
  ("found/B5", "", "OSL", "black suitcase", "2027-01-04"),
  ("found/B6", "", "OSL", "black suitcase", ""),
  ("found/B7", "23456", "OSL", "black suitcase", "2026-10-01"),
  ("found/B8", "", "OSL", "black suitcase", ""),
  ("found/B9", "", "OSL", "black suitcase", "2026-10-07"),
  ("found/B10", "", "", "silver box", "2026-10-08"),
  ("found/B11", "LH777888", "", "blue backpack", "2026-09-01"),
  ("found/B12", "SK654321", "", "green duffel", "2026-09-01"),
]

// B8 was rejected before it had a date, and B12 after.
const dated_rejections: List<(Text, Text)> = [
  ("found/B8", "rejected/B8+C1.3fc9b3b140bfdd93.fab3e2d5f91ff957"),
  ("found/B12", "rejected/B12+C2.f103275cd35d216a.f103275cd35d216a"),
]

// Writes those files, with notes such as "shelf 7" and "ref 103", and then gives B8 a date.
pub fn with_dated_desk(scene: fn()) {
  with_desk(() => {
    for (path, tag, route, description, date) in dated_desk {
      id = id_in(path)
      note = if id[0] == 'B' { "shelf {id[1..]}" } else { "ref 10{id[1..]}" }
      write_case(path, description, tag, route, date, note)
    }

    for (bag, name) in dated_rejections { link(bag, name) }
    expect bags("amend B8 --date 2026-12-21") == "B8 is amended\n"
    scene()
  })
}
