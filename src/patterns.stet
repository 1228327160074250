// The order in which cases are linked and unlinked, and how to read it back from the links that an
// interrupted move leaves. Nothing here touches the disk.
//
// A pair always moves by the same four steps:
//
//   1. link the bag into the next stage
//   2. link the claim into the next stage     <- from here on the move is finished, not undone
//   3. unlink the bag from the old stage
//   4. unlink the claim from the old stage
//
// A command only makes the two links. The rest comes from `read_pattern`, just as it does after a
// kill, so recovery runs the code that every move runs.
//
// A case by itself moves by one link and one unlink. Between the two, a reopening looks just like a
// withdrawal, and is read as one. So a command that reopens it has to make the unlink too.
part pattern_proofs

pub type Side = bag | claim

// A pair that's cancelled passes through `cancelling` and never rests there. If it went straight
// back to `waiting`, its links would look the same as those of a match. A delivered pair can go
// straight back, since no move leads from `waiting` to `delivered`.
pub type Stage = waiting | matched | dispatched | delivered | cancelling | withdrawn

pub fn Stage.is_open(self) -> Bool { self is :waiting | :matched | :dispatched }

// A move takes either a pair or a case by itself, so there are two ways to reopen. Recovery can
// tell a move by its links, except that `reopen_single` has the same ones as `withdraw`.
pub table Move  | from: Stage | to: Stage   | is_for_pair: Bool | is_recognized: Bool | title: Str {
  confirm       | :waiting    | :matched    | true              | true                | "match"
  dispatch      | :matched    | :dispatched | true              | true                | "handover to the courier"
  collect       | :matched    | :delivered  | true              | true                | "handover"
  deliver       | :dispatched | :delivered  | true              | true                | "handover"
  cancel        | :matched    | :cancelling | true              | true                | "cancellation"
  recall        | :dispatched | :cancelling | true              | true                | "cancellation"
  release       | :cancelling | :waiting    | true              | true                | "cancellation"
  reopen_pair   | :delivered  | :waiting    | true              | true                | "reopening"
  reopen_single | :withdrawn  | :waiting    | false             | false               | "reopening"
  withdraw      | :waiting    | :withdrawn  | false             | true                | "withdrawal"
}

// The stages in which a case has links, between this move's link and its unlink.
fn Move.midway(self) -> Stages { only(@from).plus(@to) }

// The set of stages in which one case has a link.
pub data Stages { bits: u8 = 0 }

fn Stage.bit(self) -> u8 { u8(1) << Int(self) }

pub fn only(stage: Stage) -> Stages { Stages { bits: stage.bit() } }
pub fn Stages.has(self, stage: Stage) -> Bool { (@bits & stage.bit()) != 0 }
pub fn Stages.is_empty(self) -> Bool { @bits == 0 }

pub fn Stages.plus(self, stage: Stage) -> Stages {
  claim every other: Stage { result.has(other) == (other == stage or @has(other)) }

  Stages { bits: @bits | stage.bit() }
}

pub fn Stages.minus(self, stage: Stage) -> Stages { Stages { bits: @bits & ~stage.bit() } }

// Where a bag and its claim have links. For a case by itself, the other side is empty.
pub data Pattern { bag: Stages = Stages {}, claim: Stages = Stages {} }

pub fn Pattern.of(self, side: Side) -> Stages {
  match side {
    :bag => @bag
    :claim => @claim
  }
}

// A cancelled pair has begun to go back to waiting, and hasn't finished.
pub fn Pattern.is_returning(self) -> Bool { @bag.has(:waiting) and @claim.has(:cancelling) }

// Each case is linked back to waiting, and has at most its name in delivered left to lose.
pub spec fn Pattern.is_reopened(self) -> Bool { @bag.is_reopened() and @claim.is_reopened() }

spec fn Stages.is_reopened(self) -> Bool {
  @is_empty() or self == only(:waiting) or self == only(:delivered).plus(:waiting)
}

pub type Step = link(side: Side, from: Stage, to: Stage) | unlink(side: Side, stage: Stage)

// For a pair, whether this step is on the way back from a cancellation, which needs a rejection.
// Any link back to waiting counts, but for a delivered pair's, since reopening doesn't reject a
// pairing.
pub spec fn Step.returns_cancelled_case(self) -> Bool {
  self is :link(_, from, :waiting) and from is not :delivered
}

pub fn Pattern.after(self, step: Step) -> Pattern {
  match step {
    :link(:bag, _, to) => Pattern { ..self, bag: @bag.plus(to) }
    :link(:claim, _, to) => Pattern { ..self, claim: @claim.plus(to) }
    :unlink(:bag, stage) => Pattern { ..self, bag: @bag.minus(stage) }
    :unlink(:claim, stage) => Pattern { ..self, claim: @claim.minus(stage) }
  }
}

// Whether the step links an existing file to a free name, or removes a name that isn't the last.
pub fn Pattern.allows(self, step: Step) -> Bool {
  match step {
    :link(side, from, to) => @of(side).has(from) and not @of(side).has(to)
    :unlink(side, stage) => @of(side).has(stage) and not @of(side).minus(stage).is_empty()
  }
}

// What one case's links say by themselves.
type Place = nowhere | at(Stage) | moving(Move) | scattered

fn Stages.place(self) -> Place {
  if @is_empty() { return :nowhere }
  if Stage.all.first_where(stage => self == only(stage)) is some(stage) { return :at(stage) }
  move = Move.all.first_where(move => move.is_recognized and self == move.midway())
    else return :scattered
  :moving(move)
}

pub type Reading =
  | at_rest(Stage)
  | finish(move: Move, next: Step)
  | undo(move: Move, next: Step)
  | impossible

// Says what the links mean, and which step comes next. It needs no memory of earlier steps, so a
// recovery that's killed is itself recovered in the same way.
pub fn read_pattern(pattern: Pattern) -> Reading {
  claim if result is :finish(_, next) | :undo(_, next) { pattern.allows(next) }

  // Recovery never pairs anything. The only links that it makes put a case back to wait.
  claim if result is :finish(_, :link(_, _, to)) | :undo(_, :link(_, _, to)) { to is :waiting }
  claim if result is :at_rest(stage) { pattern.bag == only(stage) or pattern.claim == only(stage) }
  claim if result is :at_rest(stage) {
    every side: Side {
      pattern.of(side) == only(stage) or pattern.of(side).is_empty()
    }
  }

  // A reopening that has got this far is never undone.
  claim if pattern.is_reopened() and result is :at_rest(stage) { stage is :waiting }
  claim if pattern.is_reopened() and result is :finish(_, next) | :undo(_, next) {
    next is :unlink(_, :delivered) and pattern.after(next).is_reopened()
  }

  // A cancelled pair's way back to waiting has only one first step.
  claim if result is :finish(_, next) | :undo(_, next) and not pattern.is_returning() {
    if next is :link(_, _, _) or pattern.after(next).is_returning() {
      next is :link(:bag, :cancelling, :waiting)
    }
  }

  match (pattern.bag.place(), pattern.claim.place()) {
    (place, :nowhere) => read_single(:bag, place)
    (:nowhere, place) => read_single(:claim, place)
    (:at(:cancelling), :at(:cancelling)) => :finish(:release, :link(:bag, :cancelling, :waiting))
    (:moving(:release), :at(:cancelling)) => :finish(:release, :link(:claim, :cancelling, :waiting))
    (:at(:withdrawn), _) | (_, :at(:withdrawn)) => :impossible
    (:moving(:withdraw), _) | (_, :moving(:withdraw)) => :impossible
    (:at(stage), :at(other)) if stage == other => :at_rest(stage)
    (:moving(move), :at(stage)) if stage == move.from => :undo(move, :unlink(:bag, move.to))
    (:moving(move), :moving(other)) if move == other => :finish(move, :unlink(:bag, move.from))
    (:at(stage), :moving(move)) if stage == move.to => :finish(move, :unlink(:claim, move.from))
    else => :impossible
  }
}

fn read_single(side: Side, place: Place) -> Reading {
  match place {
    :at(:waiting) => :at_rest(:waiting)
    :at(:withdrawn) => :at_rest(:withdrawn)
    :moving(:withdraw) => :finish(:withdraw, :unlink(side, :waiting))
    else => :impossible
  }
}
