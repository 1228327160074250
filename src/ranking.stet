// Ranks the possible partners of waiting cases.
import unicode
import ./details { Details }
import ./pairings { Pairing, Fingerprint }
import ./scoring { Clues, Score }

pub type Top = Int where it >= 1

pub type Candidate {
  pub readonly fingerprint: Fingerprint,
  pub readonly clues: Clues,
  description: Text,
}

pub fn Candidate.of(case: Details) -> Candidate {
  claim result.fingerprint == Fingerprint.of(case)

  Candidate {
    fingerprint: Fingerprint.of(case),
    clues: Clues.of(case),
    description: case.description,
  }
}

// `partner` is a position in the list of candidates.
data Suggestion { partner: Size, score: Score }

// The best partners that score above 0, best first. A tie goes to the earlier candidate.
fn rank(
  case: Candidate,
  others: [Candidate],
  rejected: Set<Pairing>,
  top: Top,
) -> List<Suggestion> {
  require every other in others { other.fingerprint.id.side != case.fingerprint.id.side }

  claim every found in result {
    found.partner < others.size
      and not pairings.is_rejected(rejected, case.fingerprint, others[found.partner].fingerprint)
  }

  var best = List<Suggestion>()
  for partner, other in others {
    score = scoring.score(case.clues, other.clues)
    place = best.partition_point(found => found.score.total() >= score.total())
    if score.total() <= 0 or place >= top { continue }
    if pairings.is_rejected(rejected, case.fingerprint, other.fingerprint) { continue }
    best.insert(place, Suggestion { partner, score })
    best.truncate(top)
  }

  best
}

// All that a ranking needs, so that it can be worked out after the desk is unlocked.
pub data Search {
  cases: List<Candidate>,
  others: List<Candidate>,  // on the other side from `cases`
  rejected: Set<Pairing>,
  top: Top,
}

pub fn Search.report(self) -> Text {
  claim before rank(_, others, rejected, _) {
    identical(others, @others) and identical(rejected, @rejected)
  }

  var rows = List<List<Text>>()
  for case in @cases {
    for found in rank(case, @others, @rejected, @top) {
      (other, score) = (@others[found.partner], found.score)
      rows.push([
        "{case.fingerprint.id}",
        "{other.fingerprint.id}",
        "{score.total()}",
        "{score.tag}",
        "{score.route}",
        "{score.description}",
        "{score.date}",
        other.description,
      ])
    }
  }

  if rows.is_empty() { return "no suggestions\n" }
  rows.insert(0, ["for", "try", "score", "tag", "route", "words", "date", "description"])
  unicode.format_table(rows, [:left, :left, :right, :right, :right, :right, :right, :left])
}
