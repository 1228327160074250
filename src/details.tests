test "details read back as they were saved" (details: Details) {
  expect Details.decode(details.encode()) == details
}

test "capitals, spacing and punctuation are dropped" {
  expect tag_characters("kl 12-34?6") == "KL1234?6"
  expect airports("lis-AMS, osl") == ["LIS", "AMS", "OSL"]
  expect words(" Black,  hard-shell CAFÉ bag!") == ["black", "hard", "shell", "café", "bag"]
}

test "a file with a bad field is refused" {
  fields = each(
    `"description": "..."`,
    `"description": "a\u001b[2J"`,
    `"description": "bag", "tag": "12*"`,
    `"description": "bag", "route": "Oslo"`,
    `"description": "bag", "date": "2026-02-30"`,
    `"description": "bag", "date": "today"`,
    `"description": "bag", "colour": "red"`,
  )
  expect Details.decode("\{\"id\": \"B1\", {fields}}") fails json.Error { .. }
}
