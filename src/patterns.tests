fn stages(list: [Stage]) -> Stages {
  var set = Stages {}
  for stage in list { set = set.plus(stage) }
  set
}

// The patterns that a pair passes through, written out from the order in README.md.
fn trail(from: Stage, to: Stage) -> List<Pattern> {
  [
    Pattern { bag: stages([from, to]), claim: stages([from]) },
    Pattern { bag: stages([from, to]), claim: stages([from, to]) },
    Pattern { bag: stages([to]), claim: stages([from, to]) },
    Pattern { bag: stages([to]), claim: stages([to]) },
  ]
}

test "exactly the patterns that no move passes through are impossible" {
  var possible = trail(:waiting, :matched)
    + trail(:matched, :dispatched)
    + trail(:matched, :delivered)
    + trail(:dispatched, :delivered)
    + trail(:matched, :cancelling)
    + trail(:dispatched, :cancelling)
    + trail(:cancelling, :waiting)
    + trail(:delivered, :waiting)
  for single in [stages([:waiting]), stages([:waiting, :withdrawn]), stages([:withdrawn])] {
    possible.push(Pattern { bag: single })
    possible.push(Pattern { claim: single })
  }

  for bag in all_stages() {
    for other in all_stages() {
      pattern = Pattern { bag, claim: other }
      expect (read_pattern(pattern) is not :impossible) == possible.has(pattern)
    }
  }
}

test "a match is undone after one link, and finished after two" {
  expect trail(:waiting, :matched).map(read_pattern) == [
    :undo(:confirm, :unlink(:bag, :matched)),
    :finish(:confirm, :unlink(:bag, :waiting)),
    :finish(:confirm, :unlink(:claim, :waiting)),
    :at_rest(:matched),
  ]
}

test "a claim that's linked before its bag is impossible" {
  pattern = Pattern { bag: stages([:waiting]), claim: stages([:waiting, :matched]) }
  expect read_pattern(pattern) == :impossible
}

test "each move's links are those of just one that recovery recognizes, so their order is free" {
  move = each(Move.all)
  expect Move.all.count(other => other.is_recognized and other.midway() == move.midway()) == 1
}
