import ./details { Details }
import ./links { Id }
import ./scoring { Clues }

// Scores two cases' tags as a clerk typed them, and checks that their order makes no difference.
fn tag_points(one: Str, other: Str) -> Int {
  case = Details { id: Id { side: :bag, number: 1 }, description: "pram" }
  mine = Clues.of(Details { ..case, tag: one })
  theirs = Clues.of(Details { ..case, tag: other })
  earned = scoring.score(mine, theirs).tag
  expect scoring.score(theirs, mine).tag == earned
  earned
}

test "more of a tag is better evidence" {
  expect tag_points("0074123456", "0074123456") == 50
  expect tag_points("XQ123456", "0074123456") == 45
  expect tag_points("12?456", "0074123456") == 35
  expect tag_points("3456", "0074123456") == 25
  expect tag_points("412", "0074123456") == 15
  expect tag_points(each("56", "", "??????????"), "0074123456") == 0
}

test "one misread character halves the points, and more count against the pair" {
  expect tag_points("0074128456", "0074123456") == 25
  expect tag_points(each("0074128856", "23457", "34560", "AF123456"), "KL123456") == -25
  expect tag_points(each("3457", "4560"), each("0074123456", "KL123456")) == -25

  // These could be the four digits that an unknown airline's code stands for.
  expect tag_points(each("3457", "4560"), "XQ123456") == 0
}

test "two scraps may overlap, and never conflict" {
  expect tag_points("1234", "23456") == 15
  expect tag_points("1234", "9999") == 0
}

test "a scrap of a tag's ten digits fits its short form, and other scraps" {
  expect tag_points("00741234", "KL123456") == 45
  expect tag_points("00741", "KL123456") == 25
  expect tag_points("00741234", "XQ123456") == 25
  expect tag_points("00741", "XQ123456") == 0
  expect tag_points("00741234", "74123456") == 45
  expect tag_points("3456", "00741234") == 0
}

test "a digit in an airline's code isn't a misread digit of its number" {
  expect tag_points("B6123456", "0279123456") == 50
  expect tag_points("U2123456", "0279123456") == 45
  expect tag_points("B61234", "0279123456") == 25
}

test "a short tag's six digits have to be the last six" {
  expect tag_points("KL741234", "0074123456") == -25
}

test "a known airline's code stands for its number" {
  expect tag_points(each("987", "0117123456"), "KL123456") == -25
  expect tag_points("074", "KL123456") == 15
  expect tag_points(each("0074123456", "2074123456"), each("KL123456", "KL12?456")) == 50
}

test "other codes, scraps with a code and tags with letters aren't looked up" {
  expect tag_points(each("987", "074"), each("XQ123456", "K?123456", "KL12", "KL12345A")) == 0
  expect tag_points("0117123456", "XQ123456") == 45
  expect tag_points("17SK123456", "KL123456") == 45
}

test "a tag that's copied as it's printed agrees with itself" {
  printed = each("0074 KL 123456", "0074kl123456", "?074 KL 12?456")
  expect tag_points(printed, each("0074123456", "KL123456", "0074 KL 123456")) == 50
  expect tag_points(printed, "0074999111") == -25
}

test "a printed tag keeps the points that it earns with its code" {
  expect tag_points("0074 KL 123456", "KL12") == 25
  expect tag_points("0074 KL 123456", "XQ123456") == 45
}

test "another airline's printed tag earns a short form its six digits, if the code can be read" {
  printed = each("0117 SK 123456", "0099 4U 123456")
  expect tag_points(printed, each("KL123456", "B6123456")) == 45
  expect tag_points("0117 ?? 123456", "KL123456") == -25
}

test "only four digits, a code and six digits are tried without the code" {
  other = each("007499123456", "0074 KL 12345", "0074 KL 1234567", "0074 KL 12345A")
  expect tag_points(other, "0074123456") == -25
  expect tag_points("007A KL 123456", "0074123456") == 22
}

test "a different tag conflicts with a printed one" {
  wrong = each("0074 KL 991234", "0074991234", "KL991234", "007499")
  expect tag_points(wrong, each("0074123456", "0074 KL 123456", "0074 ?? 123456")) == -25
}

test "a torn printed tag conflicts with a different one, and agrees with its own" {
  expect tag_points("0074 KL 1234", each("0074 KL 991234", "0074 ?? 991234")) == -25
  expect tag_points("0279 B6 1234", each("0279 B6 961234", "0279 ?? 961234")) == -25
  expect tag_points("0074 K? 1234", "0074 KL 991234") == -25
  expect tag_points(each("0074 KL 1234", "0074 ?? 1234"), "0074 KL 123456") == 50
}

test "a torn printed tag agrees with its own short form" {
  expect tag_points(each("0074 KL 12345", "KL 12345"), "KL123456") == 45
  expect tag_points(each("0279 B6 12345", "9 B6 12345"), "B6123456") == 45
  expect tag_points("74 KL 123456", "KL123456") == 50
  expect tag_points("0074 KL 99999", "KL123456") == -25
}

test "a torn printed tag keeps its code against ten digits, and its digits against another code" {
  expect tag_points("74 KL 1234", "0074123456") == -25
  expect tag_points("741234", "0074123456") == 45
  expect tag_points(each("0117 SK 12345", "0074 K? 12345"), "KL123456") == -25
}

test "a digit that's misread as a letter isn't a code, and a code may be misread too" {
  expect tag_points(each("0074I23456", "O074123456", "0074 K1 1234"), "0074 KL 123456") == 50
  expect tag_points("12A456", each("0074 KL 123456", "0074 ?? 123456")) == 35
}

test "a short form that has a letter among its six is placed as one, but isn't looked up" {
  expect tag_points("KL12345A", each("0074123456", "0117123456", "0074 KL 123456")) == 35
}

test "a torn printed tag that looks like a short form is only torn against its own code" {
  expect tag_points("9B612345", "B6123456") == 45
  expect tag_points("9B612345", "0279 B6 123456") == 45
  expect tag_points("9B612345", "0099 4U 612345") == 45
  expect tag_points("9B612345", "KL123456") == -25
}

// These are the limits that README.md and NOTES.md give.
test tag_points {
  "0074 KL 1234", "0074991234" => 50
  "KL1234", "0074991234"       => 25
  "???3456???", "0074123456"   => -25
  "?6123456", "B6123456"       => 22
  "6123", "0279 ?? 123456"     => -25
  "6123", "0279 B6 123456"     => 25
}

// The tests from here on draw their tags.

type Digit = Int where 0 <= it <= 9
type Digits = [Digit; 10]
type Place = Int where 0 <= it < 10  // of one of the ten digits
type PrintedPlace = Int where 0 <= it < 12
type Cut = Int where 0 <= it <= 10  // where ten digits are torn
type Way = ten_digits | short | printed

// These are known and unknown airlines, with two letters or with a digit on either side.
const codes: List<Text> = ["KL", "AA", "B6", "XQ", "U2", "4U"]

// Each known airline's code and number, as the desk's owner listed them.
fn known_airlines() -> List<(Text, Text)> {
  listed = "AA 001, AC 014, AF 057, AY 105, B6 279, BA 125, DL 006, DY 328, EK 176, IB 075, "
    + "KL 074, LH 220, LX 724, OS 257, QR 157, SK 117, SQ 618, TK 235, TP 047, UA 016"
  listed.split_text(", ").map(airline => (copy airline[..2], copy airline[3..]))
}

fn number_of(digits: Digits) -> Text { digits.map(digit => "{digit}").join("") }

// These digits as they'd be on one of this airline's tags. An unknown airline may have any number.
fn issued_by(code: Str, digits: Digits) -> Text {
  number = number_of(digits)
  (_, airline) = known_airlines().first_where(known => known.0 == code) else return number
  "{number[..1]}{airline}{number[4..]}"
}

// The whole tag that has these ten digits and this code.
fn written(number: Str, code: Str, way: Way) -> Text {
  match way {
    :ten_digits => number
    :short => "{code}{number[4..]}"
    :printed => "{number[..4]}{code}{number[4..]}"
  }
}

fn smudged(tag: Str, place: Int?) -> Text {
  at = place else return tag
  "{tag[..at]}?{tag[at + 1..]}"
}

// What's between two cuts of a whole tag, in ten digits or in its short form. A letter alone is
// still part of a code, but a digit alone can't be told from the tag's others, so such a code isn't
// torn.
fn scrap(number: Str, code: Str, is_short: Bool, from: Cut, to: Cut) -> Text {
  is_torn = from == 3 or to == 3
  shown = if is_torn and code.bytes.any(byte => byte.is_digit()) { "??" } else { code }
  written(number, shown, if is_short { :short } else { :ten_digits }).pad_start(10)[from..to].trim()
}

// How many places differ, in two runs of the same size.
fn differences(one: Str, other: Str) -> Int {
  var count = 0
  for at, byte in one.bytes {
    if byte != other[at] { count += 1 }
  }

  count
}

// Whether the piece is somewhere in the tag, where a ? may be any digit.
fn could_be_part(piece: Str, tag: Str) -> Bool {
  any start in 0..=tag.size - piece.size {
    every at in 0..piece.size { tag[start + at] == '?' or tag[start + at] == piece[at] }
  }
}

// Two random serials hardly ever share a run of digits, so these numbers move the last six along by
// up to two places, either way, and fill the gap with each digit.
fn look_alikes(number: Str) -> List<Text> {
  var all = List<Text>()
  for filler in 0..=9 {
    padded = "{filler}{filler}{number[4..]}{filler}{filler}"
    for from in 0..=4 { all.push("{number[..4]}{padded[from..][..6]}") }
  }

  all
}

test "a smudged scrap of ten digits earns 15 against them if it's four long, and never conflicts" (
  digits: Digits,
  smudge: Place,
  cuts: [Cut; 2],
) {
  number = number_of(digits)
  piece = smudged(number, smudge)[min(cuts[0], cuts[1])..max(cuts[0], cuts[1])]
  expect tag_points(piece, number) >= if piece.size >= 4 { 15 } else { 0 }
}

test "any two scraps of one tag, in either form, earn the digits that they share" (
  digits: Digits,
  cuts: [Cut; 4],
) {
  code = each(codes)
  number = issued_by(code, digits)
  (from, to) = (min(cuts[0], cuts[1]), max(cuts[0], cuts[1]))
  (other_from, other_to) = (min(cuts[2], cuts[3]), max(cuts[2], cuts[3]))
  one = scrap(number, code, is_short: each(false, true), from, to)
  other = scrap(number, code, is_short: each(false, true), other_from, other_to)

  // The last six places are the same in both forms.
  shared = max(min(to, other_to) - max(max(from, other_from), 4), 0)
  expect tag_points(one, other) >= [0, 0, 0, 15, 25, 35, 45][shared]
}

test "an unknown airline's whole tags are scored by their last six digits" (digits: Digits) {
  number = number_of(digits)
  serial = number[each(0..=4)..][..6]
  expected = match differences(serial, number[4..]) {
    0 => 45
    1 => 17
    else => -25
  }

  expect tag_points("{each("XQ", "U2", "4U")}{serial}", number) == expected
}

// Five digits are too few for a misread one to be forgiven.
test "a short scrap counts against a known airline's tag just when it can't be part of it" (
  digits: Digits,
  other_digits: Digits,
  smudge: Place?,
) {
  serial = smudged(number_of(digits), smudge)[4..]
  for (code, airline) in known_airlines() {
    for whole in [number_of(other_digits), issued_by(code, digits)] {
      for size in 1..=5 {
        for from in 0..=10 - size {
          piece = whole[from..from + size]
          is_conflict = tag_points(piece, "{code}{serial}") < 0
          expect is_conflict == not could_be_part(piece, "?{airline}{serial}")
        }
      }
    }
  }
}

test "six digits that agree don't make another airline's bag a match" (digits: Digits) {
  for (code, airline) in known_airlines() {
    short = written(number_of(digits), code, :short)
    for (other_code, other_airline) in known_airlines() {
      expected = match differences(airline, other_airline) {
        0 => 50
        1 => 25  // It may have been misread.
        else => -25
      }

      expect tag_points(short, issued_by(other_code, digits)) == expected
    }
  }
}

test "no scrap of the ten digits conflicts with its tag, in any of the three ways to write that" (
  digits: Digits,
  smudge: Place?,
  scrap_smudge: Place?,
) {
  for code in Set.of(known_airlines().map(airline => copy airline.0) + codes) {
    number = issued_by(code, digits)
    torn = smudged(number, scrap_smudge)
    for way in Way.all {
      tag = written(smudged(number, smudge), code, way)
      for from in 0..10 {
        for to in from..=10 { expect tag_points(torn[from..to], tag) >= 0 }
      }
    }
  }
}

test "no scrap of a printed tag conflicts with that printed tag, wherever it's torn" (
  digits: Digits,
  smudge: Place?,
  scrap_smudge: PrintedPlace?,
) {
  code = each(codes)
  number = issued_by(code, digits)
  torn = smudged(written(number, code, :printed), scrap_smudge)
  (readable, unreadable) = (
    written(smudged(number, smudge), code, :printed),
    written(smudged(number, smudge), "??", :printed),
  )
  for from in 0..12 {
    for to in from..=12 {
      expect tag_points(torn[from..to], readable) >= 0

      // Where the code can't be read, a digit that's torn from it is taken for one of the ten.
      if from != 5 and to != 5 { expect tag_points(torn[from..to], unreadable) >= 0 }
    }
  }
}

test "no scrap of a printed tag that shows the whole code conflicts with its short form" (
  digits: Digits,
  smudge: Place?,
) {
  code = each(codes)
  number = issued_by(code, digits)
  printed = written(smudged(number, smudge), code, :printed)
  is_serial_readable = not printed[6..].has('?')
  for from in 0..=4 {
    for to in 6..=12 {
      // The code counts too, so four of the six digits are as good as a whole serial number.
      least = if to >= 10 and is_serial_readable { 45 } else { 0 }
      expect tag_points(printed[from..to], written(number, code, :short)) >= least
    }
  }
}

test "a whole tag agrees with itself, whichever ways it's written" (
  digits: Digits,
  smudge: Place?,
) {
  code = each(codes)
  number = issued_by(code, digits)
  (way, other_way) = (each(Way.all), each(Way.all))
  one = written(smudged(number, smudge), code, way)

  // The short form may share only five digits that can be read, and the others share nine.
  least = if way is :short or other_way is :short { 35 } else { 50 }
  expect tag_points(one, written(number, code, other_way)) >= least
}

test "copying the code as well as the ten digits never costs points" (
  digits: Digits,
  smudge: Place?,
  cuts: [Cut; 2],
) {
  number = number_of(digits)
  copied = smudged(number, smudge)
  printed = written(copied, each(codes + ["K?", "?6", "??"]), :printed)
  other = each(
    scrap(number, "KL", is_short: each(false, true), min(cuts[0], cuts[1]), max(cuts[0], cuts[1])),
    written(number, "AF", each(Way.all)),
  )

  expect tag_points(printed, other) >= tag_points(copied, other)
}

test "one airline's whole tags conflict if two of the last six digits differ, however written" (
  digits: Digits,
  unrelated: Digits,
) {
  code = each(codes)
  number = issued_by(code, digits)
  for other in look_alikes(number) + [issued_by(code, unrelated)] {
    if differences(number[4..], other[4..]) < 2 { continue }
    for way in Way.all {
      for other_way in Way.all {
        expect tag_points(written(number, code, way), written(other, code, other_way)) == -25
      }
    }
  }
}

test "digits score against a printed tag just as they do against its ten digits" (
  digits: Digits,
  smudge: Place?,
  cuts: [Cut; 2],
) {
  copied = smudged(number_of(digits), smudge)
  printed = written(copied, each("KL", "K?", "?L", "??"), :printed)
  for other in look_alikes(number_of(digits)) {
    for (from, to) in [(0, 10), (0, cuts[0]), (cuts[1], 10), (2, 8)] {
      expect tag_points(other[from..to], printed) == tag_points(other[from..to], copied)
    }
  }
}

test "a torn printed tag conflicts with a whole one if two digits after the code differ" (
  digits: Digits,
) {
  (code, read_as) = each(("KL", "KL"), ("KL", "??"), ("AA", "AA"), ("B6", "B6"), ("4U", "4U"))
  number = issued_by(code, digits)
  printed = written(number, read_as, :printed)
  for other in look_alikes(number) {
    torn = written(other, code, :printed)
    for to in 8..=12 {
      if differences(printed[6..to], torn[6..to]) < 2 { continue }
      for from in 0..4 { expect tag_points(torn[from..to], printed) == -25 }
    }
  }
}

test "the digits before a torn tag's code don't count against a short form with that code" (
  digits: Digits,
  smudge: Place?,
) {
  code = each(codes)
  printed = written(smudged(number_of(digits), smudge), code, :printed)
  for other in look_alikes(number_of(digits)) {
    short = written(other, code, :short)
    for to in 6..=12 {
      expected = tag_points(printed[4..to], short)
      for from in (if to == 12 { 1 } else { 0 })..4 {
        expect tag_points(printed[from..to], short) == expected
      }
    }
  }
}

type Letter = u8 where it.is_letter() or it == ' ' or it == '-'

test "a tag of only letters, spaces and dashes scores as no tag does" (
  letters: List<Letter>,
  case: Details,
  other: Details,
  digits: Digits,
) {
  word = letters.map(letter => "{Char(letter)}").join("")
  others = [other.tag, word, "{word}1"] + Way.all.map(way => written(number_of(digits), "KL", way))
  for tag in others {
    theirs = Clues.of(Details { ..other, tag })
    scored = scoring.score(Clues.of(Details { ..case, tag: word }), theirs)
    expect scored.tag == 0
      and scored == scoring.score(Clues.of(Details { ..case, tag: "" }), theirs)
  }
}
