// The names in a desk's folders. A waiting case is `found/B7` or `claimed/C3`. A paired case has
// its partner after its own id, so `matched/B7+C3` is the bag's file and `matched/C3+B7` the
// claim's.
import ./patterns { Side, Stage }

pub type Number = Int where it >= 1

pub data Id { side: Side, number: Number }

pub Id is Shown {
  fn text(self) -> Text { "{if @side is :bag { "B" } else { "C" }}{@number}" }
}

// An id has one spelling, so that B7 and B07 can't be two files for one case.
pub Id is FromText {
  misfit = "has to be an id such as B7 or C3"

  fn read(text: Str) -> Id? {
    side: Side = if text.starts_with("B") { :bag } else { :claim }
    digits = try (text.strip_prefix("B") else text.strip_prefix("C"))
    if digits.starts_with("0") { return none }
    Id { side, number: try Number.of(try digits.parse_digits(10)) }
  }
}

pub data Pair { bag: Number, claim: Number }

// Takes a bag and a claim in either order.
pub fn Pair.of(one: Id, other: Id) -> Pair? {
  match (one.side, other.side) {
    (:bag, :claim) => Pair { bag: one.number, claim: other.number }
    (:claim, :bag) => Pair { bag: other.number, claim: one.number }
    (:bag, :bag) | (:claim, :claim) => none
  }
}

pub fn Pair.id(self, side: Side) -> Id {
  Id {
    side,
    number: match side {
      :bag => @bag
      :claim => @claim
    },
  }
}

pub Pair is Shown {
  fn text(self) -> Text { "{@id(:bag)} and {@id(:claim)}" }
}

pub table Folder | stage: Stage {
  found          | :waiting
  claimed        | :waiting
  matched        | :matched
  dispatched     | :dispatched
  delivered      | :delivered
  cancelling     | :cancelling
  withdrawn      | :withdrawn
}

table folder_for(stage: Stage, side: Side) -> Folder {
  :waiting    | :bag   => :found
  :waiting    | :claim => :claimed
  :matched    | _      => :matched
  :dispatched | _      => :dispatched
  :delivered  | _      => :delivered
  :cancelling | _      => :cancelling
  :withdrawn  | _      => :withdrawn
}

fn is_paired(stage: Stage) -> Bool { stage is not :waiting | :withdrawn }

// One name of a case's file. `partner` is the number of a case on the other side.
pub data Link { folder: Folder, id: Id, partner: Number? = none }

pub fn Link.parse(folder: Folder, name: Str) -> Link? {
  (own, rest) = name.cut('+')
  id = try Id.read(own)
  other = rest else return Link { folder, id }
  partner = try Id.read(other)
  if partner.side == id.side { return none }
  Link { folder, id, partner: partner.number }
}

pub fn Link.partner_id(self) -> Id? {
  Id { side: if @id.side is :bag { :claim } else { :bag }, number: try @partner }
}

pub fn Link.pair(self) -> Pair? { Pair.of(@id, try @partner_id()) }

pub fn Link.path(self) -> Text {
  partner = @partner_id() else return "{@folder.name}/{@id}"
  "{@folder.name}/{@id}+{partner}"
}

// Such as "found", or "matched with C3".
pub fn Link.standing(self) -> Text {
  partner = @partner_id() else return @folder.name
  "{@folder.name} with {partner}"
}

// False for a name such as `found/C3` or `matched/B7`, which no move makes.
pub fn Link.suits_folder(self) -> Bool {
  @folder == folder_for(@folder.stage, @id.side)
    and (@partner is not none) == is_paired(@folder.stage)
}

// The cases that move together.
pub type Cases = single(Id) | pair(Pair)

pub Cases is Shown {
  fn text(self) -> Text {
    match self {
      :single(id) => "{id}"
      :pair(pair) => "{pair}"
    }
  }
}

pub fn Cases.ids(self) -> List<Id> {
  match self {
    :single(id) => [id]
    :pair(pair) => [pair.id(:bag), pair.id(:claim)]
  }
}

pub fn Cases.has(self, id: Id) -> Bool {
  match self {
    :single(own) => id == own
    :pair(pair) => id == pair.id(id.side)
  }
}

// The name that one of these cases has in a stage.
pub fn Cases.link(self, side: Side, stage: Stage) -> Link {
  claim result.folder.stage == stage
  claim if result.pair() is some(pair) { self == :pair(pair) }

  folder = folder_for(stage, side)
  match self {
    :single(id) => Link { folder, id }
    :pair(pair) if not is_paired(stage) => Link { folder, id: pair.id(side) }
    :pair(pair) => {
      Link { folder, id: pair.id(side), partner: if side is :bag { pair.claim } else { pair.bag } }
    }
  }
}
