import time { Date }
import ./links { Id }

fn clues(description: Str, route: Str = "") -> Clues {
  Clues.of(Details { id: Id { side: :bag, number: 1 }, route, description })
}

fn tag_points(one: [u8], other: [u8]) -> Int {
  tags.points(ParsedTag.of(one.utf8_lossy()), ParsedTag.of(other.utf8_lossy()))
}

test "more of a tag is better evidence" {
  expect tag_points("0074123456", "0074123456") == 50
  expect tag_points("XQ123456", "0074123456") == 45
  expect tag_points("12?456", "0074123456") == 35
  expect tag_points("3456", "0074123456") == 25
  expect tag_points("412", "0074123456") == 15
  expect tag_points(each("56", "", "??????????"), "0074123456") == 0
}

test "one misread character halves the points, and more count against the pair" {
  expect tag_points("0074128456", "0074123456") == 25
  expect tag_points(each("0074128856", "23457", "34560", "AF123456"), "KL123456") == -25
  expect tag_points(each("3457", "4560"), each("0074123456", "KL123456")) == -25

  // These could be the four digits that an unknown airline's code stands for.
  expect tag_points(each("3457", "4560"), "XQ123456") == 0
}

test "two scraps may overlap, and never conflict" {
  expect tag_points("1234", "23456") == 15
  expect tag_points("1234", "9999") == 0
}

test "a scrap of a tag's ten digits fits its short form, and other scraps" {
  expect tag_points("00741234", "KL123456") == 45
  expect tag_points("00741", "KL123456") == 25
  expect tag_points("00741234", "XQ123456") == 25
  expect tag_points("00741", "XQ123456") == 0
  expect tag_points("00741234", "74123456") == 45
  expect tag_points("3456", "00741234") == 0
}

test "a digit in an airline's code isn't a misread digit of its number" {
  expect tag_points("B6123456", "0279123456") == 50
  expect tag_points("U2123456", "0279123456") == 45
  expect tag_points("B61234", "0279123456") == 25
}

test "a short tag's six digits have to be the last six" {
  expect tag_points("KL741234", "0074123456") == -25
}

test "a known airline's code stands for its number" {
  expect tag_points(each("987", "0117123456"), "KL123456") == -25
  expect tag_points("074", "KL123456") == 15
  expect tag_points(each("0074123456", "2074123456"), each("KL123456", "KL12?456")) == 50
}

test "other codes, scraps with a code and tags with letters aren't looked up" {
  expect tag_points(each("987", "074"), each("XQ123456", "K?123456", "KL12", "KL12345A")) == 0
  expect tag_points("0117123456", "XQ123456") == 45
  expect tag_points("17SK123456", "KL123456") == 45
}

// Scores two tags as a clerk typed them.
fn typed_points(one: Str, other: Str) -> Int {
  case = Details { id: Id { side: :bag, number: 1 }, description: "pram" }
  score(Clues.of(Details { ..case, tag: one }), Clues.of(Details { ..case, tag: other })).tag
}

test "a tag that's copied as it's printed agrees with itself" {
  printed = each("0074 KL 123456", "0074kl123456", "?074 KL 12?456")
  expect typed_points(printed, each("0074123456", "KL123456", "0074 KL 123456")) == 50
  expect typed_points(printed, "0074999111") == -25
}

test "a printed tag keeps the points that it earns with its code" {
  expect typed_points("0074 KL 123456", "KL12") == 25
  expect typed_points("0074 KL 123456", "XQ123456") == 45
}

test "another airline's printed tag earns a short form its six digits, if the code can be read" {
  printed = each("0117 SK 123456", "0099 4U 123456")
  expect typed_points(printed, each("KL123456", "B6123456")) == 45
  expect typed_points("0117 ?? 123456", "KL123456") == -25
}

test "only four digits, a code and six digits are tried without the code" {
  other = each("007499123456", "0074 KL 12345", "0074 KL 1234567", "0074 KL 12345A")
  expect typed_points(other, "0074123456") == -25
  expect typed_points("007A KL 123456", "0074123456") == 22
}

test "a different tag conflicts with a printed one" {
  wrong = each("0074 KL 991234", "0074991234", "KL991234", "007499")
  expect typed_points(wrong, each("0074123456", "0074 KL 123456", "0074 ?? 123456")) == -25
}

test "a torn printed tag conflicts with a different one, and agrees with its own" {
  expect typed_points("0074 KL 1234", each("0074 KL 991234", "0074 ?? 991234")) == -25
  expect typed_points("0279 B6 1234", each("0279 B6 961234", "0279 ?? 961234")) == -25
  expect typed_points("0074 K? 1234", "0074 KL 991234") == -25
  expect typed_points(each("0074 KL 1234", "0074 ?? 1234"), "0074 KL 123456") == 50
}

test "a torn printed tag agrees with its own short form" {
  expect typed_points(each("0074 KL 12345", "KL 12345"), "KL123456") == 45
  expect typed_points(each("0279 B6 12345", "9 B6 12345"), "B6123456") == 45
  expect typed_points("74 KL 123456", "KL123456") == 50
  expect typed_points("0074 KL 99999", "KL123456") == -25
}

test "a torn printed tag keeps its code against ten digits, and its digits against another code" {
  expect typed_points("74 KL 1234", "0074123456") == -25
  expect typed_points("741234", "0074123456") == 45
  expect typed_points(each("0117 SK 12345", "0074 K? 12345"), "KL123456") == -25
}

test "a digit that's misread as a letter isn't a code, and a code may be misread too" {
  expect typed_points(each("0074I23456", "O074123456", "0074 K1 1234"), "0074 KL 123456") == 50
  expect typed_points("12A456", each("0074 KL 123456", "0074 ?? 123456")) == 35
}

test "a route scores by its airports and legs" {
  points = ["LIS-AMS-OSL", "AMS-OSL", "OSL-AMS-LIS", "osl", "JFK", ""].map(route => {
    score(clues("x", route), clues("x", "LIS-AMS-OSL")).route
  })

  expect points == [20, 15, 12, 6, 0, 0]
}

test "a description scores by its words, whatever their order or form" {
  points = ["Gray rucksack with straps", "strap, grey backpack", "grey case", "a bag"].map(text => {
    score(clues(text), clues("grey backpack strap")).description
  })

  expect points == [30, 30, 12, 0]
}

fn word_points(one: Str, other: Str) -> Int { score(clues(one), clues(other)).description }

test word_points {
  "brown boxes with scratches and patches", "brown box, scratch, patch" => 30
  "glasses", "glass"  => 30
  "brushes", "brush"  => 30
  "Xes", "X"          => 30
  "axes", "ax"        => 30
  "axes", "axe"       => 30
  "quiches", "quiche" => 30
  "mousses", "mousse" => 30
  "cases", "trolley"  => 30
  "mousses", "mouse"  => 0
  "capes", "cap"      => 0
  "bathes", "bath"    => 0
}

// Every word of up to `size` letters, from those that plurals turn on and one other.
fn every_word(size: Size) -> List<Text> {
  var words: List<Text> = [""]
  for _ in 0..size {
    words = [""] + words.flat_map(word => "cehsxo".chars.map(letter => "{word}{letter}"))
  }

  words
}

test "a plural agrees with its singular, in es after ch, sh, ss or x, and in s" {
  for word in every_word(4) {
    for ending in ["ch", "sh", "ss", "x"] {
      expect word_points("{word}{ending}es", "{word}{ending}") == 30
    }

    if word.size == 3 or (word.size > 3 and not word.ends_with("s")) {
      expect word_points("{word}s", word) == 30
    }
  }
}

test "a final e only goes unnoticed where a plural in es would add one" {
  for word in every_word(4).filter(word => not word.is_empty()) {
    if not ["ch", "sh", "ss", "x"].any(ending => word.ends_with(ending)) {
      expect word_points("{word}e", word) == 0
    }
  }
}

test "an apostrophe doesn't make a word for two descriptions to share" {
  apostrophe = each("'", "’")
  pram = clues("child{apostrophe}s pram")
  expect score(pram, clues("men{apostrophe}s skis")).description == 0
  expect score(pram, clues(each("childs pram", "child pram"))).description == 30
}

test "a symbol doesn't hide a word, or count as one" {
  expect word_points(each("Samsonite™", "Samsonite®"), "Samsonite") == 30
  expect word_points("child´s seat", "child's seat") == 30
  expect word_points("red ❤️", "blue ☀️") == 0
}

test "a score is the same from both sides, and at most 100" (one: Details, other: Details) {
  forward = score(Clues.of(one), Clues.of(other))
  expect forward == score(Clues.of(other), Clues.of(one))
  expect -25 <= forward.total() - forward.date <= 100
  expect -30 <= forward.date <= 0
}

// Scores a bag against a claim for KL123456, from either side. An empty date is none.
fn dated_score(tag: Str, found: Str, landed: Str) -> Score {
  bag = Clues.of(Details {
    id: Id { side: :bag, number: 1 },
    tag,
    description: "pram",
    date: Date.parse(found),
  })

  claimed = Clues.of(Details {
    id: Id { side: :claim, number: 1 },
    tag: "KL123456",
    description: "pram",
    date: Date.parse(landed),
  })

  expect score(bag, claimed) == score(claimed, bag)
  score(bag, claimed)
}

test "a bag that's found too early or late loses points" {
  (found, points) = each(
    ("0000-01-01", -30),
    ("2026-12-28", -30),
    ("2026-12-29", 0),
    ("2026-12-30", 0),
    ("2027-01-01", 0),
    ("2027-01-02", -2),
    ("2027-01-03", -4),
    ("2027-01-05", -8),
    ("2027-01-06", -10),
    ("2027-01-07", -10),
    ("9999-12-31", -10),
  )
  dated = dated_score("", found, "2026-12-30")
  expect dated.date == points and dated.total() == 30 + points
}

test "a date doesn't count unless both cases have one" {
  expect dated_score("", each("", "2020-01-01"), "").date == 0
  expect dated_score("", "", "2026-12-30").date == 0
}

test "a date doesn't count against a tag that earns 35 or more" {
  (found, points) = each(("2020-01-01", -30), ("2030-01-01", -10))
  for (tag, earned) in [("23456", 35), ("123456", 45), ("0074123456", 50)] {
    expect dated_score(tag, found, "2026-12-30").total() == earned + 30
  }

  for (tag, earned) in [("3456", 25), ("KL128456", 22), ("987", -25)] {
    expect dated_score(tag, found, "2026-12-30").total() == earned + 30 + points
  }
}

test "a scrap of a tag never counts against it" (serial: u32, from: u8, to: u8, smudged: u8) {
  tag = Int(serial).zero_pad(10)
  var scrap = copy tag.bytes
  scrap[Int(smudged) % 10] = '?'
  (start, end) = (Int(min(from % 11, to % 11)), Int(max(from % 11, to % 11)))
  expect tag_points(scrap[start..end], tag) >= if end - start >= 4 { 15 } else { 0 }
}

type Digit = Int where 0 <= it <= 9
type Place = Int where 0 <= it <= 10

// A tag's ten digits, or its airline's code and the last six. A letter alone is still part of a
// code, but a digit alone can't be told from the tag's other digits, so such a code isn't torn.
fn scrap(digits: [Digit; 10], code: Str?, from: Place, to: Place) -> Text {
  number = digits.map(digit => "{digit}").join("")
  airline = code else return number[from..to]
  is_torn = from == 3 or to == 3
  shown = if is_torn and airline.bytes.any(byte => byte.is_digit()) { "??" } else { airline }
  "  {shown}{number[4..]}"[from..to].trim()
}

// These digits as they'd be on one of this airline's tags. An unknown airline may have any number.
fn issued_by(code: Str, take digits: [Digit; 10]) -> [Digit; 10] {
  (_, number) = known_airlines().first_where(airline => airline.0 == code) else return digits
  for at, digit in number.bytes { digits[1 + at] = Int(digit - '0') }
  digits
}

test "any two scraps of one tag, in either form, earn the digits that they share" (
  drawn: [Digit; 10],
  cuts: [Place; 4],
) {
  code = each("KL", "B6", "XQ", "U2", "4U")
  digits = issued_by(code, drawn)
  (from, to) = (min(cuts[0], cuts[1]), max(cuts[0], cuts[1]))
  (other_from, other_to) = (min(cuts[2], cuts[3]), max(cuts[2], cuts[3]))
  one = scrap(digits, each(none, code), from, to)
  other = scrap(digits, each(none, code), other_from, other_to)

  // The last six places are the same in both forms.
  shared = max(min(to, other_to) - max(max(from, other_from), 4), 0)
  expect tag_points(one, other) >= [0, 0, 0, 15, 25, 35, 45][shared]
}

test "an unknown airline's whole tags are scored by their last six digits" (digits: [Digit; 10]) {
  number = scrap(digits, none, 0, 10)
  serial = number[each(0..=4)..][..6]
  expected = match [0, 1, 2, 3, 4, 5].count(at => serial[at] != number[4 + at]) {
    0 => 45
    1 => 17
    else => -25
  }

  expect tag_points("{each("XQ", "U2", "4U")}{serial}", number) == expected
}

// Each known airline's code and number, as the desk's owner listed them.
fn known_airlines() -> List<(Text, Text)> {
  listed = "AA 001, AC 014, AF 057, AY 105, B6 279, BA 125, DL 006, DY 328, EK 176, IB 075, "
    + "KL 074, LH 220, LX 724, OS 257, QR 157, SK 117, SQ 618, TK 235, TP 047, UA 016"
  listed.split_text(", ").map(airline => (copy airline[..2], copy airline[3..]))
}

// Whether the piece is somewhere in the tag, where a ? may be any digit.
fn could_be_part(piece: Str, tag: Str) -> Bool {
  any start in 0..=tag.size - piece.size {
    every at in 0..piece.size { tag[start + at] == '?' or tag[start + at] == piece[at] }
  }
}

// Five digits are too few for a misread one to be forgiven.
test "a short scrap counts against a known airline's tag just when it can't be part of it" (
  digits: [Digit; 10],
  other_digits: [Digit; 10],
  smudged: Place,
) {
  var serial = copy scrap(digits, none, 4, 10).bytes
  if smudged < 6 { serial[smudged] = '?' }
  other = scrap(other_digits, none, 0, 10)
  for (code, number) in known_airlines() {
    ten_digits = "?{number}{serial.utf8_lossy()}"
    for whole in [other, "{digits[0]}{number}{scrap(digits, none, 4, 10)}"] {
      for size in 1..=5 {
        for from in 0..=10 - size {
          piece = whole[from..from + size]
          points = tag_points(piece, concat([code, serial]))
          expect (points < 0) == not could_be_part(piece, ten_digits)
        }
      }
    }
  }
}

test "six digits that agree don't make another airline's bag a match" (digits: [Digit; 10]) {
  serial = scrap(digits, none, 4, 10)
  for (code, number) in known_airlines() {
    for (_, other) in known_airlines() {
      expected = match [0, 1, 2].count(at => number[at] != other[at]) {
        0 => 50
        1 => 25  // It may have been misread.
        else => -25
      }

      expect tag_points("{code}{serial}", "{digits[0]}{other}{serial}") == expected
    }
  }
}

type Form = ten_digits | short | printed

// A whole tag, with a ? for the digit at `smudged`, if it has one there.
fn written(digits: [Digit; 10], code: Str, form: Form, smudged: Place) -> Text {
  var number = scrap(digits, none, 0, 10)
  if smudged < 10 { number = "{number[..smudged]}?{number[smudged + 1..]}" }
  match form {
    :ten_digits => number
    :short => "{code}{number[4..]}"
    :printed => "{number[..4]} {code} {number[4..]}"
  }
}

test "a true scrap never counts against its tag, whichever way that's written" (
  drawn: [Digit; 10],
  smudged: Place,
  scrap_smudged: Place,
) {
  for code in known_airlines().map(airline => copy airline.0) + ["XQ", "U2", "4U"] {
    digits = issued_by(code, drawn)
    number = written(digits, code, :ten_digits, scrap_smudged)
    for form in Form.all {
      tag = details.tag_characters(written(digits, code, form, smudged))
      for from in 0..10 {
        for to in from..=10 { expect tag_points(number[from..to], tag) >= 0 }
      }
    }
  }
}

test "a whole tag agrees with itself, whichever ways it's written" (
  drawn: [Digit; 10],
  smudged: Place,
) {
  code = each("KL", "B6", "XQ", "U2", "4U")
  digits = issued_by(code, drawn)
  (form, other_form) = (each(Form.all), each(Form.all))
  one = written(digits, code, form, smudged)
  other = written(digits, code, other_form, 10)

  // The short form may share only five digits that can be read, and the others share nine.
  least = if form is :short or other_form is :short { 35 } else { 50 }
  expect typed_points(one, other) >= least and typed_points(other, one) >= least
}

test "copying the code as well as the ten digits never costs points" (
  digits: [Digit; 10],
  smudged: Place,
  cuts: [Place; 2],
) {
  printed = written(digits, each("KL", "B6", "XQ", "4U", "K?", "?6", "??"), :printed, smudged)
  number = written(digits, "", :ten_digits, smudged)
  other = each(
    scrap(digits, each(none, "KL"), min(cuts[0], cuts[1]), max(cuts[0], cuts[1])),
    written(digits, "AF", each(Form.all), 10),
  )

  expect typed_points(printed, other) >= typed_points(number, other)
}

// Two random serials hardly ever share a run of digits, so these tags move the last six along by up
// to two places, either way, and fill the gap with each digit.
fn look_alikes(digits: [Digit; 10]) -> List<[Digit; 10]> {
  var all = List<[Digit; 10]>()
  for shift in -2..=2 {
    for filler in 0..=9 {
      var other = digits
      for at in 4..10 {
        other[at] = if 4 <= at + shift < 10 { digits[at + shift] } else { filler }
      }

      all.push(other)
    }
  }

  all
}

fn written_points(one: Str, other: Str) -> Int {
  (mine, theirs) = (details.tag_characters(one), details.tag_characters(other))
  expect tag_points(mine, theirs) == tag_points(theirs, mine)
  tag_points(mine, theirs)
}

test "one airline's whole tags conflict if two of the last six digits differ, however written" (
  drawn: [Digit; 10],
  unrelated: [Digit; 10],
) {
  code = each("KL", "AA", "B6", "XQ", "U2", "4U")
  digits = issued_by(code, drawn)
  for other in look_alikes(digits) + [issued_by(code, unrelated)] {
    if [4, 5, 6, 7, 8, 9].count(at => digits[at] != other[at]) < 2 { continue }
    for form in Form.all {
      tag = written(digits, code, form, 10)
      for other_form in Form.all {
        expect written_points(tag, written(other, code, other_form, 10)) == -25
      }
    }
  }
}

test "digits score against a printed tag just as they do against its ten digits" (
  digits: [Digit; 10],
  smudged: Place,
  cuts: [Place; 2],
) {
  printed = written(digits, each("KL", "K?", "?L", "??"), :printed, smudged)
  number = written(digits, "", :ten_digits, smudged)
  for other in look_alikes(digits) {
    for (from, to) in [(0, 10), (0, cuts[0]), (cuts[1], 10), (2, 8)] {
      piece = scrap(other, none, from, to)
      expect written_points(piece, printed) == written_points(piece, number)
    }
  }
}

test "a torn printed tag conflicts with a whole one if two digits after the code differ" (
  drawn: [Digit; 10],
) {
  (code, read_as) = each(("KL", "KL"), ("KL", "??"), ("AA", "AA"), ("B6", "B6"), ("4U", "4U"))
  digits = issued_by(code, drawn)
  printed = written(digits, read_as, :printed, 10)
  for other in look_alikes(digits) {
    for to in 6..=10 {
      if [4, 5, 6, 7, 8, 9].count(at => at < to and digits[at] != other[at]) < 2 { continue }
      for from in 0..4 {
        torn = "{scrap(other, none, from, 4)}{code}{scrap(other, none, 4, to)}"
        expect written_points(torn, printed) == -25
      }
    }
  }
}

// The tag as it's printed but without spaces, and with a ? at `smudged`, if it's that long.
fn printed_characters(digits: [Digit; 10], code: Str, smudged: Int) -> Text {
  tag = details.tag_characters(written(digits, code, :printed, 10))
  if smudged < tag.size { "{tag[..smudged]}?{tag[smudged + 1..]}" } else { tag }
}

test "a true scrap of a printed tag never counts against it" (
  drawn: [Digit; 10],
  smudged: Place,
  scrap_smudged: u8,
) {
  code = each("KL", "AA", "B6", "XQ", "U2", "4U")
  digits = issued_by(code, drawn)
  torn = printed_characters(digits, code, Int(scrap_smudged % 16))
  for from in 0..12 {
    for to in from..=12 {
      expect written_points(torn[from..to], written(digits, code, :printed, smudged)) >= 0

      // Where the code can't be read, a digit that's torn from it is taken for one of the ten.
      if from != 5 and to != 5 {
        expect written_points(torn[from..to], written(digits, "??", :printed, smudged)) >= 0
      }
    }
  }
}

test "a true scrap of a printed tag that shows the code never counts against its short form" (
  drawn: [Digit; 10],
  smudged: Place,
) {
  code = each("KL", "AA", "B6", "XQ", "U2", "4U")
  digits = issued_by(code, drawn)
  printed = details.tag_characters(written(digits, code, :printed, smudged))
  short = written(digits, code, :short, 10)
  for from in 0..=4 {
    for to in 6..=12 {
      // The code counts too, so four of the six digits are as good as a whole serial number.
      least = if to >= 10 and smudged < 4 { 45 } else { 0 }
      expect written_points(printed[from..to], short) >= least
    }
  }
}

test "the digits before a torn tag's code don't count against a short form with that code" (
  digits: [Digit; 10],
  smudged: Place,
) {
  code = each("KL", "AA", "B6", "XQ", "U2", "4U")
  printed = details.tag_characters(written(digits, code, :printed, smudged))
  for other in look_alikes(digits) {
    short = written(other, code, :short, 10)
    for to in 6..=12 {
      expected = written_points(printed[4..to], short)
      for from in (if to == 12 { 1 } else { 0 })..4 {
        expect written_points(printed[from..to], short) == expected
      }
    }
  }
}

type Letter = u8 where it.is_letter() or it == ' ' or it == '-'

test "a tag of only letters, spaces and dashes scores as no tag does" (
  letters: List<Letter>,
  case: Details,
  other: Details,
  digits: [Digit; 10],
) {
  word = letters.map(letter => "{Char(letter)}").join("")
  tags = [other.tag, word, "{word}1"] + Form.all.map(form => written(digits, "KL", form, 10))
  for tag in tags {
    theirs = Clues.of(Details { ..other, tag })
    scored = score(Clues.of(Details { ..case, tag: word }), theirs)
    expect scored.tag == 0 and scored == score(Clues.of(Details { ..case, tag: "" }), theirs)
  }
}
