// Sorts all of a desk's links into groups that belong together, and says what each group means.
import ./links { Cases, Id, Link, Pair }
import ./patterns { Pattern, Side, Stage, read_pattern }

// Why a group of links needs a supervisor.
pub table Fault | text: Str {
  misfiled      | "a name doesn't suit its folder"
  two_partners  | "a case is paired with more than one other"
  no_partner    | "the partner is in no folder"
  out_of_order  | "no interrupted step leaves these links"
}

pub type Finding = at_rest | interrupted(Cases, Pattern) | impossible(Fault)

// Cases that name each other, directly or through others, and all of their links.
pub data Group { ids: List<Id>, links: List<Link> }

pub fn groups(links: [Link]) -> List<Group> {
  var mentions = Map<Id, List<Link>>()
  for link in links {
    mentions.get_or_insert(link.id, []).push(link)
    if link.partner_id() is some(partner) { mentions.get_or_insert(partner, []).push(link) }
  }

  var seen = Set<Id>(), all = List<Group>()
  for first, _ in mentions {
    if seen.has(first) { continue }
    var group = Group { ids: [], links: [] }, queue: List<Id> = [first]
    while queue.pop() is some(id) {
      if seen.has(id) { continue }
      seen.add(id)
      group.ids.push(id)
      for link in mentions[id] {
        if link.id == id { group.links.push(link) } else { queue.push(link.id) }
        if link.partner_id() is some(partner) { queue.push(partner) }
      }
    }

    group.ids.sort_by(id => (Int(id.side), id.number))
    all.push(group)
  }

  all
}

pub fn Group.examine(self) -> Finding {
  // A group is only left as it is if all its links are in one stage, and each case's in one folder.
  claim if result is :at_rest {
    every one in @links {
      every other in @links {
        one.folder.stage == other.folder.stage
          and (one.id != other.id or one.folder == other.folder)
      }
    }
  }

  claim if result is :interrupted(_, pattern) { describes(pattern, @links) }

  if not @links.all(link => link.suits_folder()) { return :impossible(:misfiled) }
  cases: Cases = match @ids {
    [id] => :single(id)
    [bag, other] => :pair(Pair.of(bag, other) else panic("a link joins a bag and a claim"))
    else => return :impossible(:two_partners)
  }

  pattern = @pattern()
  if cases is :pair(_) and (pattern.bag.is_empty() or pattern.claim.is_empty()) {
    return :impossible(:no_partner)
  }

  match read_pattern(pattern) {
    :at_rest(_) => :at_rest
    :finish(_, _) | :undo(_, _) => :interrupted(cases, pattern)
    :impossible => :impossible(:out_of_order)
  }
}

// The pattern has each of these links, and no others.
spec fn describes(pattern: Pattern, links: [Link]) -> Bool {
  every side: Side {
    every stage: Stage {
      pattern.of(side).has(stage)
        == any link in links { link.id.side == side and link.folder.stage == stage }
    }
  }
}

fn Group.pattern(self) -> Pattern {
  claim describes(result, @links)

  var pattern = Pattern {}
  for link in @links {
    match link.id.side {
      :bag => pattern.bag = pattern.bag.plus(link.folder.stage)
      :claim => pattern.claim = pattern.claim.plus(link.folder.stage)
    }
  }

  pattern
}

// A link that mentions one of these cases, other than their own links in `stage`.
pub fn obstacle(links: [Link], cases: Cases, stage: Stage) -> Link? {
  claim if result is none and cases is :pair(pair) {
    every link in links {
      if link.pair() is some(other) { same_or_apart(pair, other) }
    }
  }

  links.first_where(link => {
    (cases.has(link.id) or link.partner_id() is some(partner) and cases.has(partner))
      and link != cases.link(link.id.side, stage)
  })
}

spec fn same_or_apart(one: Pair, other: Pair) -> Bool {
  (one.bag == other.bag) == (one.claim == other.claim)
}

// No bag is paired with two claims, and no claim with two bags.
spec fn is_one_to_one(links: [Link]) -> Bool {
  every first in links {
    every second in links {
      if first.pair() is some(one) and second.pair() is some(other) { same_or_apart(one, other) }
    }
  }
}

pub proof fn a_move_keeps_pairs_one_to_one(links: [Link], cases: Cases, from: Stage, to: Stage) {
  require is_one_to_one(links), obstacle(links, cases, from) is none

  claim is_one_to_one(links + [cases.link(:bag, to), cases.link(:claim, to)])
}
