import ./links { Id }
import ./patterns { Side }

// With so few details, generated bags often tie.
table Look | tag: Str   | description: Str {
  exact    | "KL123456" | "black suitcase"
  scrap    | "456"      | "black pram"
  plain    | ""         | "black suitcase"
  other    | "AF999999" | "black suitcase"
  unlike   | ""         | "skis"
}

fn candidate(side: Side, number: Int, look: Look) -> Candidate {
  Candidate.of(Details { id: Id { side, number }, tag: look.tag, description: look.description })
}

test "a ranking is the start of a full sort of the bags that weren't rejected" (
  drawn: List<(Look, Bool)>,
  extra: u8,
) {
  case = candidate(:claim, 1, :exact)
  var bags = List<Candidate>(), rejected = Set<Pairing>(), expected = List<Suggestion>()
  for partner, (look, is_rejected) in drawn {
    bag = candidate(:bag, partner + 1, look)
    score = scoring.score(case.clues, bag.clues)
    if is_rejected { rejected.add(Pairing.of(bag.fingerprint, case.fingerprint)) }
    if not is_rejected and look is not :unlike { expected.push(Suggestion { partner, score }) }
    bags.push(bag)
  }

  top = 1 + Int(extra % 5)
  expected.sort_by(found => -found.score.total())
  expect rank(case, bags, rejected, top) == expected.first_items(top)
}
