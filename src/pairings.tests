import time { Date }

const bag = Details {
  id: Id { side: :bag, number: 1 },
  tag: "KL123456",
  route: "LIS-OSL",
  description: "black case, red strap",
}

test "a rejection's name reads back" (pairing: Pairing) {
  expect Pairing.parse(pairing.name()) == pairing
}

test "other names aren't rejections" {
  zeros = "0000000000000000"
  name = each("", "B1+C1", "B1+C1.0.0", "C1+B1.{zeros}.{zeros}", "B1.{zeros}.{zeros}")
  expect Pairing.parse(name) is none
}

// The number comes from: printf 'KL123456\nLIS OSL\nblack case red strap' | sha256sum
test "saved digests keep their meaning" { expect Fingerprint.of(bag).digest == 0xaf427bad7050b152 }

test "retyping the same details, a note or a date isn't a change" {
  retyped = each(
    Details { ..bag, tag: "kl 123-456" },
    Details { ..bag, route: "lis, osl" },
    Details { ..bag, description: "Black case.  Red strap!" },
    Details { ..bag, note: "shelf 4" },
    Details { ..bag, date: Date.of(2026, 12, 20) },
  )
  expect Fingerprint.of(retyped) == Fingerprint.of(bag)
}

test "a new tag, route or description is a change" {
  changed = each(
    Details { ..bag, tag: "KL12345?" },
    Details { ..bag, route: "OSL-LIS" },
    Details { ..bag, description: "red case, black strap" },
  )
  expect Fingerprint.of(changed) != Fingerprint.of(bag)
}
