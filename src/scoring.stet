// How alike a bag and a claim are, out of 100.
import time { Date, DayNumber }
import ./details { Details }
import ./patterns { Side }
import ./tags { ParsedTag }

const route_points = 20
const description_points = 30

// A tag that earns this much outweighs any date, which may have been mistyped.
const convincing_tag_points = 35

// A bag may fly ahead of its owner, or follow a little later.
fn points_for_delay(days_after_landing: Int) -> Int {
  if days_after_landing <= -2 { return -30 }
  if days_after_landing <= 2 { return 0 }
  -min(2 * (days_after_landing - 2), 10)
}

// The "s" is what's left of an apostrophe, as in "child's".
const filler_words: Set<Text> =
  Set.of(["a", "an", "and", "bag", "in", "of", "on", "s", "the", "with"])

table usual_word(word: Str) -> Str {
  "gray"                   => "grey"
  "navy"                   => "blue"
  "rucksack" or "knapsack" => "backpack"
  "case" or "trolley"      => "suitcase"
  "duffle" or "holdall"    => "duffel"
  "stroller" or "buggy"    => "pushchair"
  "xes"                    => "x"  // It's too short for `stem`.
  else                     => word
}

fn without_s(word: Str) -> Str {
  if word.size > 3 { word.trim_suffix("s") } else { word }
}

// What a plural and its singular have in common, which needn't be a word. "Axes" may be the plural
// of "ax" or of "axe", so the e goes from a singular too.
fn stem(word: Str) -> Str {
  short = without_s(word)
  has_plural_e = ["che", "she", "sse", "xe"].any(ending => short.ends_with(ending))

  // "Glass" loses an s as if it were a plural, so "glasses" has to lose that one as well.
  if has_plural_e { without_s(short.trim_suffix("e")) } else { short }
}

// A case's details, ready to be compared with many others.
pub type Clues { tag: ParsedTag, route: Set<Text>, words: Set<Text>, side: Side, day: DayNumber? }

pub fn Clues.of(case: Details) -> Clues {
  // With the legs as well as the airports, the same route scores above its return trip.
  airports = details.airports(case.route)
  var route = Set.of(airports)
  for at in 1..airports.size { route.add("{airports[at - 1]}-{airports[at]}") }

  var words = Set<Text>()
  for word in details.words(case.description) {
    root = stem(word)
    if not filler_words.has(root) { words.add(usual_word(root)) }
  }

  Clues {
    tag: ParsedTag.of(case.tag),
    route,
    words,
    side: case.id.side,
    day: case.date?.day_number(),
  }
}

pub data Score { tag: Int, route: Int, description: Int, date: Int }

pub fn Score.total(self) -> Int { @tag + @route + @description + @date }

pub fn score(one: Clues, other: Clues) -> Score {
  tag = tags.points(one.tag, other.tag)
  Score {
    tag,
    route: overlap(one.route, other.route, route_points),
    description: overlap(one.words, other.words, description_points),
    date: if tag >= convincing_tag_points { 0 } else { date_points(one, other) },
  }
}

pub proof fn no_date_lowers_a_convincing_tag(
  one: Details,
  other: Details,
  one_date: Date?,
  other_date: Date?,
) {
  claim if score(Clues.of(one), Clues.of(other)).tag >= 35 {
    score(
      Clues.of(Details { ..one, date: one_date }),
      Clues.of(Details { ..other, date: other_date }),
    ).total() == score(Clues.of(one), Clues.of(other)).total()
  }
}

fn date_points(one: Clues, other: Clues) -> Int {
  match (one.side, one.day, other.side, other.day) {
    (:bag, some(found), :claim, some(landed)) | (:claim, some(landed), :bag, some(found)) =>
      points_for_delay(found - landed)
    else => 0
  }
}

// The part of `points` that's in proportion to the items that both sets have.
fn overlap(one: Set<Text>, other: Set<Text>, points: Int) -> Int {
  shared = one.count(item => other.has(item))
  if shared == 0 { 0 } else { points * 2 * shared / (one.size + other.size) }
}
