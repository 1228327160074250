// There are only 64 × 64 patterns, so the build works out each fact for all of them.
part of patterns

fn all_stages() -> List<Stages> {
  List.filled_by(1 << Stage.all.size, bits => Stages { bits: u8(bits) })
}

// The longest recovery is that of a cancellation.
const longest_recovery = 6

// Where recovery leaves this pattern, or none if it doesn't come to rest.
fn recovered(start: Pattern) -> Pattern? {
  var pattern = start
  for _ in 0..=longest_recovery {
    match read_pattern(pattern) {
      :at_rest(_) => return pattern
      :finish(_, next) | :undo(_, next) => pattern = pattern.after(next)
      :impossible => return none
    }
  }

  none
}

fn both_in(stage: Stage) -> Pattern { Pattern { bag: only(stage), claim: only(stage) } }

fn comes_to_rest(pattern: Pattern) -> Bool {
  read_pattern(pattern) is :impossible or recovered(pattern) is not none
}

fn is_all_or_nothing(move: Move) -> Bool {
  one_link = both_in(move.from).after(:link(:bag, move.from, move.to))
  two_links = one_link.after(:link(:claim, move.from, move.to))
  match move {
    // Both have the same links after their first step, so a reopening that stops there is undone.
    :withdraw | :reopen_single => {
      recovered(Pattern { bag: one_link.bag }) == Pattern { bag: only(:withdrawn) }
        and recovered(Pattern { claim: one_link.bag }) == Pattern { claim: only(:withdrawn) }
    }
    :release => recovered(both_in(:cancelling)) == both_in(:waiting)
    :cancel | :recall => {
      recovered(one_link) == both_in(move.from) and recovered(two_links) == both_in(:waiting)
    }
    :confirm | :dispatch | :collect | :deliver | :reopen_pair => {
      recovered(one_link) == both_in(move.from) and recovered(two_links) == both_in(move.to)
    }
  }
}

const every_pattern_comes_to_rest: Bool =
  all_stages().all(bag => all_stages().all(other => comes_to_rest(Pattern { bag, claim: other })))

const every_move_is_all_or_nothing: Bool = Move.all.all(is_all_or_nothing)

pub proof fn recovery_comes_to_rest() { claim every_pattern_comes_to_rest }

// A pair's move is undone after its first link, and finished after its second.
pub proof fn moves_are_all_or_nothing() { claim every_move_is_all_or_nothing }

pub proof fn an_allowed_step_loses_no_case(pattern: Pattern, step: Step, side: Side) {
  require pattern.allows(step)

  claim pattern.after(step).of(side).is_empty() == pattern.of(side).is_empty()
}

pub proof fn unlinking_withdrawn_leaves_waiting() {
  claim only(:withdrawn).plus(:waiting).minus(:withdrawn) == only(:waiting)
}
