// What a case's file holds. Its stage and its partner are never in it, since the links say those.
import json { Json }
import time { Date }
import unicode
import ./links { Id }

const tag_bytes = ascii_set_where(c => c is 'A'..='Z' | 'a'..='z' | '0'..='9' | '?' | ' ' | '-')
const route_separators = ascii_set("-, ")

pub type Tag = Text
  where it.bytes.all(byte => tag_bytes.has(byte)),
    "takes letters and digits, with ? for one that can't be read"

pub type Route = Text
  where airports(it).all(code => is_airport(code)),
    "takes three-letter airport codes, such as LIS-AMS-OSL"

pub type Line = Text where is_one_line(it), "has to be one line, with no control characters"

// A case that was saved with only a symbol such as ™ still has to open.
pub type Description = Line where not legacy_words(it).is_empty(), "needs at least one word"

pub data Details {
  id: Id,
  tag: Tag = "",
  route: Route = "",
  description: Description,
  note: Line = "",
  date: Date? = none,  // the day that a bag was found, or that a claim's passenger landed
}

pub Details is Json { is_saved = true }

fn is_one_line(text: Str) -> Bool { not text.chars.any(char => char.is_unsafe_to_print()) }

fn is_airport(code: Str) -> Bool { code.size == 3 and code.bytes.all(byte => byte.is_letter()) }

// The tag without its spaces and dashes, in capitals.
pub fn tag_characters(tag: Str) -> Text { tag.replace(" ", "").replace("-", "").upper_ascii() }

pub fn airports(route: Str) -> List<Text> {
  route.split_in(route_separators)
    .filter(code => not code.is_empty())
    .map(code => code.upper_ascii())
}

// The words as the program first read them, when a symbol such as ™ could be a word or part of one.
// Saved cases and rejections depend on this, so it mustn't change. New code should use `words`.
pub fn legacy_words(description: Str) -> List<Text> {
  folded = unicode.nfc(unicode.fold_full(unicode.nfkc(description)))
  unicode
    .split_where(folded, char => char.is_space() or unicode.is_punctuation_or_symbol(char))
    .filter(word => not word.is_empty())
    .map(word => copy word)
}

// The words in order, without capitals or punctuation. A symbol only sets them apart. The symbols
// are taken out first, since normalizing would turn ™ into letters and ´ into an accent.
pub fn words(description: Str) -> List<Text> {
  var plain = ""
  for grapheme in unicode.graphemes(description) {
    // These two kinds of emoji are built on a letter and on a digit.
    is_emoji = grapheme.starts_with("ℹ") or grapheme.ends_with("\u{20e3}")

    // What's joined to a symbol goes with it, such as the U+FE0F that ends many emoji.
    (before, symbol) = unicode.split_prefix_where(grapheme, char => {
      not is_emoji and not unicode.is_punctuation_or_symbol(char)
    })

    plain.add(before)
    if not symbol.is_empty() { plain.add(" ") }
  }

  legacy_words(plain)
}

pub fn Details.encode(self) -> Text { json.pretty(json.encode(self)) + "\n" }

pub fn Details.decode(saved: [u8]) -> Details { json.decode_saved<Details>(saved) }
