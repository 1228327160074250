// How well two tags agree, out of 50. `ParsedTag.of` works out a tag's form once, and `points`
// chooses the rule for two forms.
import ./details

const conflict_points = -25  // This doesn't rule a bag out, since bags do get new tags.

// A whole tag is ten digits, as in 0074123456, or its airline's code and the last six of them, as
// in KL123456, or both, as it's printed: 0074 KL 123456.
const number_size = 10
const code_size = 2
const serial_size = 6
const prefix_size = number_size - serial_size
const short_size = code_size + serial_size
const printed_size = number_size + code_size

// The second to fourth of a tag's ten digits. README.md lists these airlines too.
table airline_number(code: [u8]) -> Str? {
  "AA" => "001"
  "AC" => "014"
  "AF" => "057"
  "AY" => "105"
  "B6" => "279"
  "BA" => "125"
  "DL" => "006"
  "DY" => "328"
  "EK" => "176"
  "IB" => "075"
  "KL" => "074"
  "LH" => "220"
  "LX" => "724"
  "OS" => "257"
  "QR" => "157"
  "SK" => "117"
  "SQ" => "618"
  "TK" => "235"
  "TP" => "047"
  "UA" => "016"
  else => none
}

// One character may have been misread if this many others agree.
const enough_to_forgive = 5

// Two characters agree by chance too often to count. Six are a whole serial number.
table points_for_agreeing(characters: Size) -> Int {
  0..=2 => 0
  3     => 15
  4     => 25
  5     => 35
  6..=7 => 45
  else  => 50
}

// Any digit may be a ?. The order matters, since `points` lists each pair of forms only one way
// round.
type Form =
  | missing        // no tag, or a word such as "unknown", which says nothing of it
  | uncoded        // it doesn't begin with a code: 0074123456, 3456 or 74KL1234
  | coded          // a code, and more or less than six characters: KL12
  | misread_short  // a code, and six characters with a letter among them: KL12345A
  | short          // a code and six digits: KL123456
  | printed        // four digits, a code and six digits: 0074KL123456 or 0074??123456

fn form_of(tag: [u8]) -> Form {
  if tag.all(byte => byte.is_letter()) { return :missing }
  if is_printed(tag) { return :printed }
  if not begins_with_code(tag) { return :uncoded }
  if tag.size != short_size { return :coded }
  if has_letters_only_at(tag, 0) { :short } else { :misread_short }
}

// A code has at least one letter, as in KL, B6 or 4U.
fn begins_with_code(tag: [u8]) -> Bool { tag.first_items(code_size).any(byte => byte.is_letter()) }

// Here a code needs no letter, since a ? may be one that can't be read.
fn is_printed(tag: [u8]) -> Bool {
  tag.size == printed_size
    and has_letters_only_at(tag, prefix_size)
    and not tag[prefix_size..][..code_size].all(byte => byte.is_digit())
}

// Whether the tag has no letters but for the two places from `at`, which may be off either end.
fn has_letters_only_at(tag: [u8], at: Int) -> Bool {
  every place in 0..tag.size { at <= place < at + code_size or not tag[place].is_letter() }
}

// One way to spell a tag, which can be slid along another.
data Spelling { characters: List<u8>, is_whole: Bool, has_letters: Bool }

fn Spelling.of(characters: [u8]) -> Spelling {
  whole_size = if begins_with_code(characters) { short_size } else { number_size }
  Spelling {
    characters,
    is_whole: characters.size >= whole_size,
    has_letters: characters.any(byte => byte.is_letter()),
  }
}

// What may be the code of a torn printed tag, with digits before it, as 74KL123 has KL at 2. One
// letter among digits needn't be a code, since it may be a misread digit. So a code is only clear
// if it's two letters, a letter and a ?, or a known airline's.
data TornCode { at: Size, code: List<u8>, is_clear: Bool }

// There may be two, since 79B6123 may show 9B or B6.
fn torn_codes_of(tag: [u8]) -> List<TornCode> {
  var found = List<TornCode>()
  if tag.size >= printed_size { return found }
  for at in 1..=min(prefix_size, tag.size - code_size) {
    rest = tag[at..]
    if rest.size <= short_size and begins_with_code(rest) and has_letters_only_at(tag, at) {
      code = rest[..code_size]
      is_clear = airline_number(code) is not none or not code.any(byte => byte.is_digit())
      found.push(TornCode { at, code, is_clear })
    }
  }

  found
}

// A tag, ready to be compared with many others.
pub type ParsedTag {
  form: Form,
  written: Spelling,
  code: List<u8>,           // empty if its form has none
  without_code: Spelling,   // for KL123456, ????123456
  with_airline: Spelling?,  // for KL123456, ?074123456. Only a known airline's short form has one.
  torn_codes: List<TornCode>,
}
  claim if @form is :misread_short | :short { @written.characters.size == short_size }
  claim if @form is :printed {
    @written.characters.size == printed_size and @code.size == code_size
  }
  claim every torn in @torn_codes { torn.at <= @written.characters.size }

pub fn ParsedTag.of(typed: Str) -> ParsedTag {
  tag = details.tag_characters(typed).into_bytes()
  form = form_of(tag)
  (code, without_code): ([u8], List<u8>) = match form {
    :missing | :uncoded => (tag[..0], copy tag)
    :coded => (tag[..code_size], copy tag[code_size..])
    :misread_short | :short => (tag[..code_size], concat(["????", tag[code_size..]]))
    :printed =>
      (tag[prefix_size..][..code_size], concat([tag[..prefix_size], tag.last_items(serial_size)]))
  }

  // We never know the first of the four digits that a code stands for.
  airline = if form is :short { airline_number(code) } else { none }
  ParsedTag {
    form,
    written: Spelling.of(tag),
    code,
    without_code: Spelling.of(without_code),
    with_airline: airline.map(number => Spelling.of(concat(["?", number, tag[code_size..]]))),
    torn_codes: torn_codes_of(tag),
  }
}

// The first arm that suits the two tags is the rule that scores them.
pub fn points(one: ParsedTag, other: ParsedTag) -> Int {
  claim never panics

  (first, second) = if Int(one.form) <= Int(other.form) { (one, other) } else { (other, one) }
  match (first.form, second.form) {
    (:missing, _) => 0

    (:printed, :printed) => both_printed(first, second)
    (_, :printed) if first.is_torn_against(second) => along_printed(first, second, is_torn: true)
    (:short, :printed) => short_against_printed(first, second)
    (_, :printed) => against_printed(first, second)

    // A torn printed tag may look like a short form itself, as 9B612345 does.
    (_, :short) if first.from_code(second.code) is some(rest) => inside(rest, second.written)
    (:short, :short) if second.from_code(first.code) is some(rest) => inside(rest, first.written)

    (:uncoded, _) => against_uncoded(second, first.written)
    else => best_fit(first.written, second.written)  // Both begin with a code.
  }
}

// The characters from `code` on, if this may be a torn printed tag with that code.
fn ParsedTag.from_code(self, code: [u8]) -> [u8]? {
  torn = try @torn_codes.first_where(torn => torn.code == code)
  @written.characters[torn.at..]
}

// Whether this is taken for a torn printed tag, which only fits a whole one where their codes meet.
// Unless the whole one's code is B6, 9B612345 is taken for airline 9B's short form.
fn ParsedTag.is_torn_against(self, printed: ParsedTag) -> Bool {
  @torn_codes.any(torn => torn.code == printed.code or (torn.is_clear and @form is not :short))
}

fn ParsedTag.serial(self) -> [u8] { @written.characters.last_items(serial_size) }

fn both_printed(one: ParsedTag, other: ParsedTag) -> Int {
  max(
    fit_points(one.written.characters, other.written.characters),
    fit_points(one.without_code.characters, other.without_code.characters),
  )
}

// A whole printed tag is tried both as its ten digits and with its code.
fn against_printed(tag: ParsedTag, printed: ParsedTag) -> Int {
  proved require printed.form is :printed

  max(against_uncoded(tag, printed.without_code), along_printed(tag, printed, is_torn: false))
}

fn short_against_printed(short: ParsedTag, printed: ParsedTag) -> Int {
  proved require printed.form is :printed

  // Against a tag that has no letters, a known airline's code is only scored as its number.
  if short.with_airline is not none and not printed.written.has_letters {
    return against_uncoded(short, printed.without_code)
  }

  max(against_printed(short, printed), fit_points(short.serial(), printed.serial()))
}

// Scores a tag against a spelling that doesn't begin with a code.
fn against_uncoded(tag: ParsedTag, uncoded: Spelling) -> Int {
  if tag.with_airline is some(digits) and not uncoded.has_letters {
    return best_fit(digits, uncoded)
  }

  best = best_fit(tag.without_code, uncoded)

  // A scrap's first two characters may be a code, or the end of one and a digit that counts.
  if tag.form is :coded { max(best, best_fit(tag.written, uncoded)) } else { best }
}

// Slides a tag along a printed one, whose code never stands in for digits.
fn along_printed(tag: ParsedTag, printed: ParsedTag, is_torn: Bool) -> Int {
  proved require printed.form is :printed

  characters = tag.written.characters

  // As against ten digits, a short form earns nothing for its code.
  skipped = if tag.form is :misread_short | :short { code_size } else { 0 }
  slide(characters[skipped..], printed.written.characters[skipped..], overhang: 0, shift => {
    code_at = prefix_size - shift
    (not is_torn or has_letters_only_at(characters, code_at))
      and not has_digit_for_code(characters, code_at, printed.code)
  })
}

// Whether a printed tag's code would stand in for one of this tag's digits, if it were at `at`.
fn has_digit_for_code(tag: [u8], at: Int, code: [u8]) -> Bool {
  for place, theirs in code {
    mine = tag.get(at + place) else continue
    if not mine.is_digit() or theirs.is_digit() { continue }

    // The digit may be half of a code, as in B6 or ?6 for ??, or in a misread K1 for KL.
    other_place = code_size - 1 - place
    beside = tag.get(at + other_place) else return true
    may_be_code = beside.is_letter() or (beside == '?' and theirs == '?')
    if not may_be_code or code[other_place].is_digit() or not has_letters_only_at(tag, at) {
      return true
    }
  }

  false
}

fn inside(scrap: [u8], whole: Spelling) -> Int {
  slide(scrap, whole.characters, overhang: 0, _ => true)
}

// A scrap has to fit inside a whole tag, but two scraps may only overlap, or not even that.
fn best_fit(one: Spelling, other: Spelling) -> Int {
  is_shorter = one.characters.size <= other.characters.size
  (shorter, longer) = if is_shorter { (one, other) } else { (other, one) }
  overhang = if longer.is_whole { 0 } else { shorter.characters.size }
  slide(shorter.characters, longer.characters, overhang, _ => true)
}

// Scores the best of the shifts that are allowed. A shift is the place in `other` where `one`
// begins. The shorter of the two may stick out of the longer by `overhang`, at either end.
fn slide(one: [u8], other: [u8], overhang: Int, is_allowed: fn(Int) -> Bool) -> Int {
  spare = other.size - one.size
  var best = conflict_points
  for shift in min(spare, 0) - overhang..=max(spare, 0) + overhang {
    if not is_allowed(shift) { continue }
    best = max(best, fit_points(one[max(-shift, 0)..], other[max(shift, 0)..]))
  }

  best
}

// Scores two tags that are lined up at their starts.
fn fit_points(one: [u8], other: [u8]) -> Int {
  var agreeing = 0, differing = 0
  for at in 0..min(one.size, other.size) {
    (mine, theirs) = (one[at], other[at])

    // A letter against a digit says nothing, since KL123456 is also written 0074123456.
    if mine == '?' or theirs == '?' or mine.is_digit() != theirs.is_digit() { continue }
    if mine == theirs { agreeing += 1 } else { differing += 1 }
    if differing > 1 { return conflict_points }
  }

  if differing == 0 { return points_for_agreeing(agreeing) }
  if agreeing >= enough_to_forgive { points_for_agreeing(agreeing) / 2 } else { conflict_points }
}
