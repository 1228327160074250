// Sorts all of a desk's links into groups that belong together, and says what each group means.
import ./links { Cases, Id, Link, Pair }
import ./patterns { Pattern, read_pattern }

// Why a group of links needs a supervisor.
pub table Fault | text: Str {
  misfiled      | "a name doesn't suit its folder"
  two_partners  | "a case is paired with more than one other"
  no_partner    | "the partner is in no folder"
  out_of_order  | "no interrupted step leaves these links"
}

pub type Finding = at_rest | interrupted(Cases, Pattern) | impossible(Fault)

// Cases that name each other, directly or through others, and all of their links.
pub data Group { ids: List<Id>, links: List<Link> }

pub fn groups(links: [Link]) -> List<Group> {
  var mentions = Map<Id, List<Link>>()
  for link in links {
    mentions.get_or_insert(link.id, []).push(link)
    if link.partner_id() is some(partner) { mentions.get_or_insert(partner, []).push(link) }
  }

  var seen = Set<Id>(), all = List<Group>()
  for first, _ in mentions {
    if seen.has(first) { continue }
    var group = Group { ids: [], links: [] }, queue: List<Id> = [first]
    while queue.pop() is some(id) {
      if seen.has(id) { continue }
      seen.add(id)
      group.ids.push(id)
      for link in mentions[id] {
        if link.id == id { group.links.push(link) } else { queue.push(link.id) }
        if link.partner_id() is some(partner) { queue.push(partner) }
      }
    }

    group.ids.sort_by(id => (Int(id.side), id.number))
    all.push(group)
  }

  all
}

pub fn Group.examine(self) -> Finding {
  if not @links.all(link => link.suits_folder()) { return :impossible(:misfiled) }
  cases: Cases = match @ids {
    [id] => :single(id)
    [bag, other] => :pair(Pair.of(bag, other) else panic("a link joins a bag and a claim"))
    else => return :impossible(:two_partners)
  }

  pattern = pattern_of(@links, cases)
  if cases is :pair(_) and (pattern.bag.is_empty() or pattern.claim.is_empty()) {
    return :impossible(:no_partner)
  }

  match read_pattern(pattern) {
    :at_rest(_) => :at_rest
    :finish(_, _) | :undo(_, _) => :interrupted(cases, pattern)
    :impossible => :impossible(:out_of_order)
  }
}

// Where these cases have links, whatever partners those links name.
pub fn pattern_of(links: [Link], cases: Cases) -> Pattern {
  ids = cases.ids()
  var pattern = Pattern {}
  for link in links {
    if not ids.has(link.id) { continue }
    match link.id.side {
      :bag => pattern.bag = pattern.bag.plus(link.folder.stage)
      :claim => pattern.claim = pattern.claim.plus(link.folder.stage)
    }
  }

  pattern
}
