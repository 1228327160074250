// How alike a bag and a claim are, out of 100.
import time { Date, DayNumber }
import ./details { Details }
import ./patterns { Side }

const route_points = 20
const description_points = 30
const tag_conflict_points = -25  // This doesn't rule a bag out, since bags do get new tags.

// A whole tag is ten digits, as in 0074123456, or its airline's code and the last six of them, as
// in KL123456, or both, as it's printed: 0074 KL 123456.
const number_size = 10
const code_size = 2
const serial_size = 6
const prefix_size = number_size - serial_size

// The second to fourth of a tag's ten digits. README.md lists these airlines too.
table airline_number(code: [u8]) -> Str? {
  "AA" => "001"
  "AC" => "014"
  "AF" => "057"
  "AY" => "105"
  "B6" => "279"
  "BA" => "125"
  "DL" => "006"
  "DY" => "328"
  "EK" => "176"
  "IB" => "075"
  "KL" => "074"
  "LH" => "220"
  "LX" => "724"
  "OS" => "257"
  "QR" => "157"
  "SK" => "117"
  "SQ" => "618"
  "TK" => "235"
  "TP" => "047"
  "UA" => "016"
  else => none
}

// One character may have been misread if this many others agree.
const enough_to_forgive = 5

// Two characters agree by chance too often to count. Six are a whole serial number.
table points_for_agreeing(characters: Size) -> Int {
  0..=2 => 0
  3     => 15
  4     => 25
  5     => 35
  6..=7 => 45
  else  => 50
}

// A tag that earns this much outweighs any date, which may have been mistyped.
const convincing_tag_points = 35

// A bag may fly ahead of its owner, or follow a little later.
fn points_for_delay(days_after_landing: Int) -> Int {
  if days_after_landing <= -2 { return -30 }
  if days_after_landing <= 2 { return 0 }
  -min(2 * (days_after_landing - 2), 10)
}

// The "s" is what's left of an apostrophe, as in "child's".
const filler_words: Set<Text> =
  Set.of(["a", "an", "and", "bag", "in", "of", "on", "s", "the", "with"])

table usual_word(word: Str) -> Str {
  "gray"                   => "grey"
  "navy"                   => "blue"
  "rucksack" or "knapsack" => "backpack"
  "case" or "trolley"      => "suitcase"
  "duffle" or "holdall"    => "duffel"
  "stroller" or "buggy"    => "pushchair"
  "xes"                    => "x"  // It's too short for `stem`.
  else                     => word
}

fn without_s(word: Str) -> Str {
  if word.size > 3 { word.trim_suffix("s") } else { word }
}

// What a plural and its singular have in common, which needn't be a word. "Axes" may be the plural
// of "ax" or of "axe", so the e goes from a singular too.
fn stem(word: Str) -> Str {
  short = without_s(word)
  has_plural_e = ["che", "she", "sse", "xe"].any(ending => short.ends_with(ending))

  // "Glass" loses an s as if it were a plural, so "glasses" has to lose that one as well.
  if has_plural_e { without_s(short.trim_suffix("e")) } else { short }
}

// A case's details, ready to be compared with many others.
pub type Clues { tag: Text, route: Set<Text>, words: Set<Text>, side: Side, day: DayNumber? }

pub fn Clues.of(case: Details) -> Clues {
  // With the legs as well as the airports, the same route scores above its return trip.
  airports = details.airports(case.route)
  var route = Set.of(airports)
  for at in 1..airports.size { route.add("{airports[at - 1]}-{airports[at]}") }

  var words = Set<Text>()
  for word in details.plain_words(case.description) {
    root = stem(word)
    if not filler_words.has(root) { words.add(usual_word(root)) }
  }

  // A word such as "unknown" says nothing of the tag.
  tag = details.tag_characters(case.tag)
  is_word = tag.bytes.all(byte => byte.is_letter())

  Clues {
    tag: if is_word { "" } else { tag },
    route,
    words,
    side: case.id.side,
    day: case.date?.day_number(),
  }
}

pub data Score { tag: Int, route: Int, description: Int, date: Int }

pub fn Score.total(self) -> Int { @tag + @route + @description + @date }

pub fn score(one: Clues, other: Clues) -> Score {
  tag = tag_points(one.tag, other.tag)
  Score {
    tag,
    route: overlap(one.route, other.route, route_points),
    description: overlap(one.words, other.words, description_points),
    date: if tag >= convincing_tag_points { 0 } else { date_points(one, other) },
  }
}

pub proof fn no_date_lowers_a_convincing_tag(
  one: Details,
  other: Details,
  one_date: Date?,
  other_date: Date?,
) {
  claim if score(Clues.of(one), Clues.of(other)).tag >= 35 {
    score(
      Clues.of(Details { ..one, date: one_date }),
      Clues.of(Details { ..other, date: other_date }),
    ).total() == score(Clues.of(one), Clues.of(other)).total()
  }
}

fn date_points(one: Clues, other: Clues) -> Int {
  match (one.side, one.day, other.side, other.day) {
    (:bag, some(found), :claim, some(landed)) | (:claim, some(landed), :bag, some(found)) =>
      points_for_delay(found - landed)
    else => 0
  }
}

// The part of `points` that's in proportion to the items that both sets have.
fn overlap(one: Set<Text>, other: Set<Text>, points: Int) -> Int {
  shared = one.count(item => other.has(item))
  if shared == 0 { 0 } else { points * 2 * shared / (one.size + other.size) }
}

// A code has at least one letter, as in KL, B6 or 4U.
fn has_code(tag: [u8]) -> Bool { tag.first_items(code_size).any(byte => byte.is_letter()) }

// Digits, any of which may be a ?.
fn has_no_letters(tag: [u8]) -> Bool { not tag.any(byte => byte.is_letter()) }

fn is_whole(tag: [u8]) -> Bool {
  tag.size >= if has_code(tag) { code_size + serial_size } else { number_size }
}

// A code and six digits, as in KL123456.
fn is_short_form(tag: [u8]) -> Bool {
  tag.size == code_size + serial_size and has_code(tag) and has_no_letters(tag[code_size..])
}

// The ten digits of a tag that was copied as it's printed.
fn without_code(tag: [u8]) -> List<u8>? {
  if tag.size != number_size + code_size { return none }

  // A ? may be a letter of the code that can't be read.
  if tag[prefix_size..][..code_size].all(byte => byte.is_digit()) { return none }
  number = concat([tag[..prefix_size], tag.last_items(serial_size)])
  if has_no_letters(number) { number } else { none }
}

// Whether the tag has no letters but for the two places from `at`, which may be off either end.
fn has_letters_only_at(tag: [u8], at: Int) -> Bool {
  every place in 0..tag.size { at <= place < at + code_size or not tag[place].is_letter() }
}

// Where a torn printed tag has a code with digits before it, as 74KL123 has at 2. The caller says
// which codes count, since 79B6123 may show 9B or B6.
fn torn_code_place(tag: [u8], counts: fn([u8]) -> Bool) -> Size? {
  if tag.size >= number_size + code_size { return none }
  for at in 1..=min(prefix_size, tag.size - code_size) {
    rest = tag[at..]
    is_shaped = rest.size <= code_size + serial_size and has_code(rest)
    if is_shaped and has_letters_only_at(tag, at) and counts(rest[..code_size]) { return at }
  }

  none
}

fn tag_points(one: [u8], other: [u8]) -> Int {
  match (without_code(one), without_code(other)) {
    (some(mine), some(theirs)) => max(fit_points(one, other), fit_points(mine, theirs))
    (some(number), none) => points_against_printed(other, one, number)
    (none, some(number)) => points_against_printed(one, other, number)
    (none, none) => points_as_written(from_shared_code(one, other), from_shared_code(other, one))
  }
}

// A torn printed tag without the digits before its code, if `other` is a short form with that code.
fn from_shared_code(tag: [u8], other: [u8]) -> [u8] {
  if not is_short_form(other) { return tag }
  at = torn_code_place(tag, shown => shown == other[..code_size]) else return tag
  tag[at..]
}

// A whole printed tag is tried both with its code and as `number`, its ten digits.
fn points_against_printed(tag: [u8], printed: [u8], number: [u8]) -> Int {
  code = printed[prefix_size..][..code_size]
  is_torn = is_torn_with_code(tag, code)
  var best = if is_torn { tag_conflict_points } else { points_as_written(tag, number) }

  if is_short_form(tag) and not is_torn {
    // Against a tag that has no letters, a known airline's code is only scored as its number.
    if has_no_letters(printed) and airline_number(tag[..code_size]) is not none { return best }
    best = max(best, fit_points(tag.last_items(serial_size), printed.last_items(serial_size)))
  }

  // As against ten digits, a tag of the short form's size earns nothing for its code.
  skipped = if has_code(tag) and tag.size == code_size + serial_size { code_size } else { 0 }
  spare = printed.size - tag.size
  for shift in min(spare, 0)..=max(spare, 0) {
    at = prefix_size - shift
    if is_torn and not has_letters_only_at(tag, at) { continue }
    if has_digit_for_code(tag, at, code) { continue }
    best = max(best, fit_points(tag[max(-shift, skipped)..], printed[max(shift + skipped, 0)..]))
  }

  best
}

// Whether this is a torn printed tag, which only fits another where their codes meet. One letter
// among digits needn't be a code, since it may be a misread digit. And unless the other tag's code
// is B6, 9B612345 may be airline 9B's short form.
fn is_torn_with_code(tag: [u8], other_code: [u8]) -> Bool {
  place = torn_code_place(tag, shown => {
    is_clear = airline_number(shown) is not none or not shown.any(byte => byte.is_digit())
    shown == other_code or (is_clear and not is_short_form(tag))
  })

  place is not none
}

// Whether a printed tag's code would stand in for one of this tag's digits, if it were at `at`.
fn has_digit_for_code(tag: [u8], at: Int, code: [u8]) -> Bool {
  for place, theirs in code {
    mine = tag.get(at + place) else continue
    if not mine.is_digit() or theirs.is_digit() { continue }

    // The digit may be half of a code, as in B6 or ?6 for ??, or in a misread K1 for KL.
    other_place = code_size - 1 - place
    beside = tag.get(at + other_place) else return true
    may_be_code = beside.is_letter() or (beside == '?' and theirs == '?')
    if not may_be_code or code[other_place].is_digit() or not has_letters_only_at(tag, at) {
      return true
    }
  }

  false
}

fn points_as_written(one: [u8], other: [u8]) -> Int {
  if has_code(one) == has_code(other) { return best_fit(one, other) }
  (coded, number) = if has_code(one) { (one, other) } else { (other, one) }
  serial = coded[min(code_size, coded.size)..]

  if serial.size == serial_size {
    // The code stands for four digits. We never know the first, and may know the airline's three.
    var digits: [u8; number_size] = ['?'; number_size]
    digits[prefix_size..].copy_from(serial)
    if has_no_letters(serial) and has_no_letters(number) {
      if airline_number(coded[..code_size]) is some(airline) {
        digits[1..prefix_size].copy_from(airline)
      }
    }

    return best_fit(digits, number)
  }

  // A scrap's first two characters may be a code, or the end of one and a digit that counts.
  max(best_fit(serial, number), best_fit(coded, number))
}

// Slides the shorter tag along the longer, and scores the place where it fits best.
fn best_fit(one: [u8], other: [u8]) -> Int {
  (short, long) = if one.size <= other.size { (one, other) } else { (other, one) }

  // A scrap has to fit inside a whole tag, but two scraps may only overlap, or not even that.
  overhang = if is_whole(long) { 0 } else { short.size }
  var best = tag_conflict_points
  for shift in -overhang..=long.size - short.size + overhang {
    best = max(best, fit_points(short[max(-shift, 0)..], long[max(shift, 0)..]))
  }

  best
}

// Scores two tags that are lined up at their starts.
fn fit_points(one: [u8], other: [u8]) -> Int {
  var agreeing = 0, differing = 0
  for at in 0..min(one.size, other.size) {
    (mine, theirs) = (one[at], other[at])

    // A letter against a digit says nothing, since KL123456 is also written 0074123456.
    if mine == '?' or theirs == '?' or mine.is_digit() != theirs.is_digit() { continue }
    if mine == theirs { agreeing += 1 } else { differing += 1 }
    if differing > 1 { return tag_conflict_points }
  }

  if differing == 0 { return points_for_agreeing(agreeing) }
  if agreeing >= enough_to_forgive {
    points_for_agreeing(agreeing) / 2
  } else {
    tag_conflict_points
  }
}
