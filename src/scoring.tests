import time { Date }
import ./links { Id }

fn clues(description: Str, route: Str = "") -> Clues {
  Clues.of(Details { id: Id { side: :bag, number: 1 }, route, description })
}

test "a route scores by its airports and legs" {
  points = ["LIS-AMS-OSL", "AMS-OSL", "OSL-AMS-LIS", "osl", "JFK", ""].map(route => {
    score(clues("x", route), clues("x", "LIS-AMS-OSL")).route
  })

  expect points == [20, 15, 12, 6, 0, 0]
}

test "a description scores by its words, whatever their order or form" {
  points = ["Gray rucksack with straps", "strap, grey backpack", "grey case", "a bag"].map(text => {
    score(clues(text), clues("grey backpack strap")).description
  })

  expect points == [30, 30, 12, 0]
}

fn word_points(one: Str, other: Str) -> Int { score(clues(one), clues(other)).description }

test word_points {
  "brown boxes with scratches and patches", "brown box, scratch, patch" => 30
  "glasses", "glass"  => 30
  "brushes", "brush"  => 30
  "Xes", "X"          => 30
  "axes", "ax"        => 30
  "axes", "axe"       => 30
  "quiches", "quiche" => 30
  "mousses", "mousse" => 30
  "cases", "trolley"  => 30
  "mousses", "mouse"  => 0
  "capes", "cap"      => 0
  "bathes", "bath"    => 0
}

// Every word of up to `size` letters, from those that plurals turn on and one other.
fn every_word(size: Size) -> List<Text> {
  var words: List<Text> = [""]
  for _ in 0..size {
    words = [""] + words.flat_map(word => "cehsxo".chars.map(letter => "{word}{letter}"))
  }

  words
}

test "a plural agrees with its singular, in es after ch, sh, ss or x, and in s" {
  for word in every_word(4) {
    for ending in ["ch", "sh", "ss", "x"] {
      expect word_points("{word}{ending}es", "{word}{ending}") == 30
    }

    if word.size == 3 or (word.size > 3 and not word.ends_with("s")) {
      expect word_points("{word}s", word) == 30
    }
  }
}

test "a final e only goes unnoticed where a plural in es would add one" {
  for word in every_word(4).filter(word => not word.is_empty()) {
    if not ["ch", "sh", "ss", "x"].any(ending => word.ends_with(ending)) {
      expect word_points("{word}e", word) == 0
    }
  }
}

test "an apostrophe doesn't make a word for two descriptions to share" {
  apostrophe = each("'", "’")
  pram = clues("child{apostrophe}s pram")
  expect score(pram, clues("men{apostrophe}s skis")).description == 0
  expect score(pram, clues(each("childs pram", "child pram"))).description == 30
}

test "a symbol doesn't hide a word, or count as one" {
  expect word_points(each("Samsonite™", "Samsonite®"), "Samsonite") == 30
  expect word_points("child´s seat", "child's seat") == 30
  expect word_points("red ❤️", "blue ☀️") == 0
}

test "a score is the same from both sides, and at most 100" (one: Details, other: Details) {
  forward = score(Clues.of(one), Clues.of(other))
  expect forward == score(Clues.of(other), Clues.of(one))
  expect -25 <= forward.total() - forward.date <= 100
  expect -30 <= forward.date <= 0
}

// Scores a bag against a claim for KL123456, from either side. An empty date is none.
fn dated_score(tag: Str, found: Str, landed: Str) -> Score {
  bag = Clues.of(Details {
    id: Id { side: :bag, number: 1 },
    tag,
    description: "pram",
    date: Date.parse(found),
  })

  claimed = Clues.of(Details {
    id: Id { side: :claim, number: 1 },
    tag: "KL123456",
    description: "pram",
    date: Date.parse(landed),
  })

  expect score(bag, claimed) == score(claimed, bag)
  score(bag, claimed)
}

test "a bag that's found too early or late loses points" {
  (found, points) = each(
    ("0000-01-01", -30),
    ("2026-12-28", -30),
    ("2026-12-29", 0),
    ("2026-12-30", 0),
    ("2027-01-01", 0),
    ("2027-01-02", -2),
    ("2027-01-03", -4),
    ("2027-01-05", -8),
    ("2027-01-06", -10),
    ("2027-01-07", -10),
    ("9999-12-31", -10),
  )
  dated = dated_score("", found, "2026-12-30")
  expect dated.date == points and dated.total() == 30 + points
}

test "a date doesn't count unless both cases have one" {
  expect dated_score("", each("", "2020-01-01"), "").date == 0
  expect dated_score("", "", "2026-12-30").date == 0
}

test "a date doesn't count against a tag that earns 35 or more" {
  (found, points) = each(("2020-01-01", -30), ("2030-01-01", -10))
  for (tag, earned) in [("23456", 35), ("123456", 45), ("0074123456", 50)] {
    expect dated_score(tag, found, "2026-12-30").total() == earned + 30
  }

  for (tag, earned) in [("3456", 25), ("KL128456", 22), ("987", -25)] {
    expect dated_score(tag, found, "2026-12-30").total() == earned + 30 + points
  }
}
