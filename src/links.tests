test "a link's path reads back as the same link" (link: Link) {
  path = link.path()
  (folder, name) = path.cut('/')
  expect folder == link.folder.name
  expect Link.parse(link.folder, name else "") == link
}

test "a pair's links name the case first, and then its partner" {
  cases = Cases.pair(Pair { bag: 7, claim: 3 })
  expect cases.link(:bag, :waiting).path() == "found/B7"
  expect cases.link(:claim, :waiting).path() == "claimed/C3"
  expect cases.link(:bag, :matched).path() == "matched/B7+C3"
  expect cases.link(:claim, :delivered).path() == "delivered/C3+B7"
  expect cases.link(each(Side.all), each(Stage.all)).suits_folder()
}

test "other names aren't links" {
  name = each(
    "",
    "B",
    "B0",
    "B07",
    "b7",
    "X7",
    "B-7",
    "B7~",
    "B7 ",
    "B7+",
    "+C3",
    "B7+B8",
    "B7+C3+C4",
    "é7",
    "B99999999999999999999",
  )
  expect Link.parse(:matched, name) is none
}

test "a name can be in the wrong folder" {
  (folder, name) = each((Folder.found, "C3"), (Folder.found, "B7+C3"), (Folder.matched, "B7"))
  expect Link.parse(folder, name) is some(link) and not link.suits_folder()
}
