test "details read back as they were saved" (details: Details) {
  expect Details.decode(details.encode()) == details
}

test "capitals, spacing and punctuation are dropped" {
  expect tag_characters("kl 12-34?6") == "KL1234?6"
  expect airports("lis-AMS, osl") == ["LIS", "AMS", "OSL"]
  expect words(" Black,  hard-shell CAFÉ bag!") == ["black", "hard", "shell", "café", "bag"]
}

test "a file with a bad field is refused" {
  fields = each(
    `"description": "..."`,
    `"description": "a\u001b[2J"`,
    `"description": "bag", "tag": "12*"`,
    `"description": "bag", "route": "Oslo"`,
    `"description": "bag", "date": "2026-02-30"`,
    `"description": "bag", "date": "today"`,
    `"description": "bag", "colour": "red"`,
  )
  expect Details.decode("\{\"id\": \"B1\", {fields}}") fails json.Error { .. }
}

fn every_symbol() -> List<Char> {
  var symbols = List<Char>()
  for category in ["P", "S"] {
    ranges = unicode.category_ranges(category) else panic("there's no category {category}")
    for range in ranges.chunks(2) {
      for code in range[0]..=range[1] {
        symbols.push(Char.of(u32(code)) else panic("{code} isn't a character"))
      }
    }
  }

  symbols
}

test "every symbol and punctuation mark only sets words apart" {
  symbols = every_symbol()
  expect symbols.size > 9000
  for symbol in symbols {
    // An emoji keyboard types U+FE0F after a symbol.
    expect words("{symbol}red{symbol}case{symbol}\u{fe0f} {symbol}\u{fe0f}") == ["red", "case"]
  }
}

test "an emoji of several characters only sets words apart" {
  emoji = each(
    "❤\u{fe0f}\u{200d}🔥",
    "👩🏽\u{200d}✈\u{fe0f}",
    "🏽\u{fe0f}",
    "🇳🇴",
    "🏴\u{e0067}\u{e0062}\u{e0073}\u{e0063}\u{e0074}\u{e007f}",
    "#\u{fe0f}\u{20e3}",
    "1\u{fe0f}\u{20e3}",
    "ℹ\u{fe0f}",
  )
  expect words("red{emoji}case {emoji}") == ["red", "case"]
}

test "a letter keeps its accents and marks, whichever form it's typed in" {
  expect words("cafe\u{301} ＲＥＤ ﬂap थैला") == ["café", "red", "flap", "थैला"]
}
