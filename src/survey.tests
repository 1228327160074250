import ./links { Folder }

fn parse_all(paths: Str) -> List<Link> {
  paths.words().map(path => {
    (folder, some(name)) = path.cut('/') else panic("a path has a folder")
    Link.parse(Folder.from_name(folder) else panic("a known folder"), name) else panic("a link")
  })
}

fn findings(paths: Str) -> List<Finding> { groups(parse_all(paths)).map(group => group.examine()) }

test "cases at rest" {
  expect findings("") == []
  expect findings("found/B1 claimed/C1 withdrawn/B3 matched/B2+C5 matched/C5+B2")
    == [:at_rest, :at_rest, :at_rest, :at_rest]
}

test "a claim is grouped with a bag whose link names it" {
  expect findings("found/B1 claimed/C2 claimed/C1 matched/B1+C1")
    is [:interrupted(:pair(Pair { bag: 1, claim: 1 }), _), :at_rest]
}

test "impossible groups" {
  expect findings("matched/B1") == [:impossible(:misfiled)]
  expect findings("found/C1 claimed/C1") == [:impossible(:misfiled)]
  expect findings("matched/B1+C1") == [:impossible(:no_partner)]
  expect findings("withdrawn/B1 delivered/B1+C1") == [:impossible(:no_partner)]
  expect findings("matched/B1+C1 matched/C1+B1 matched/C2+B1") == [:impossible(:two_partners)]
  expect findings("matched/B1+C1 matched/B2+C1 claimed/C1") == [:impossible(:two_partners)]
  expect findings("matched/B1+C1 claimed/C1") == [:impossible(:out_of_order)]
  expect findings("matched/B1+C1 delivered/C1+B1") == [:impossible(:out_of_order)]
}

// With so few numbers, random links often name each other.
type Few = Int where 1 <= it <= 3

test "each link is in one group, with every link that names the same case" (
  drawn: List<(Folder, Bool, Few, Few?)>,
) {
  var all = List<Link>()
  for (folder, is_bag, number, partner) in drawn {
    id = Id { side: if is_bag { :bag } else { :claim }, number }
    all.push_unique(Link { folder, id, partner: partner.map(few => links.Number(few)) })
  }

  found = groups(all)
  expect found.sum(group => group.links.size) == all.size
  for link in all {
    [group] = found.filter(group => group.ids.has(link.id)) else panic("one group for each case")
    expect group.links.has(link)
    if link.partner_id() is some(partner) { expect group.ids.has(partner) }
    if group.examine() is :at_rest { expect all.count(other => other.id == link.id) == 1 }
  }
}
