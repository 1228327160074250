// A pairing is a bag and a claim with the details that they have now. A rejected one is a link to
// the bag's file, with a name such as `rejected/B7+C3.<bag's digest>.<claim's digest>`. Once either
// digest changes, the two are a different pairing, which nobody has rejected.
import codec
import sha256
import ./details { Details }
import ./links { Id, Link, Pair }

pub const rejected_folder = "rejected"

// A case's id, and a digest of the details that count in a pairing. `legacy_digest` is the one that
// this program saved while it used `legacy_words`. It only differs if there's a symbol such as ™.
pub data Fingerprint { id: Id, digest: u64, legacy_digest: u64 }

// Digests are saved in names, so a change to this would bring every rejected pairing back.
fn digest_of(case: Details, words: [Text]) -> u64 {
  tag = details.tag_characters(case.tag)
  route = details.airports(case.route).join(" ")
  hash = sha256.sha256("{tag}\n{route}\n{words.join(" ")}")
  hash.be64(0) else panic("a hash has 32 bytes")
}

pub fn Fingerprint.of(case: Details) -> Fingerprint {
  Fingerprint {
    id: case.id,
    digest: digest_of(case, details.words(case.description)),
    legacy_digest: digest_of(case, details.legacy_words(case.description)),
  }
}

fn Fingerprint.legacy(self) -> Fingerprint { Fingerprint { ..self, digest: @legacy_digest } }

pub data Pairing { pair: Pair, bag_digest: u64, claim_digest: u64 }

// Takes a bag and a claim in either order.
pub fn Pairing.of(one: Fingerprint, other: Fingerprint) -> Pairing {
  require one.id.side != other.id.side

  (bag, claimed) = if one.id.side is :bag { (one, other) } else { (other, one) }
  Pairing {
    pair: Pair { bag: bag.id.number, claim: claimed.id.number },
    bag_digest: bag.digest,
    claim_digest: claimed.digest,
  }
}

// So a rejection holds whether a search starts from the bag or from the claim.
pub proof fn a_pairing_is_the_same_from_both_sides(one: Fingerprint, other: Fingerprint) {
  require one.id.side != other.id.side

  claim Pairing.of(one, other) == Pairing.of(other, one)
}

// The pairing names this case, with one of its two digests.
spec fn Pairing.is_of(self, case: Fingerprint) -> Bool {
  saved = if case.id.side is :bag { @bag_digest } else { @claim_digest }
  @pair.id(case.id.side) == case.id and (saved == case.digest or saved == case.legacy_digest)
}

// Whether these two were rejected with these details, under either digest of each.
pub fn is_rejected(rejected: Set<Pairing>, one: Fingerprint, other: Fingerprint) -> Bool {
  claim result == any saved in rejected { saved.is_of(one) and saved.is_of(other) }

  rejected.has(Pairing.of(one, other))
    or rejected.has(Pairing.of(one.legacy(), other))
    or rejected.has(Pairing.of(one, other.legacy()))
    or rejected.has(Pairing.of(one.legacy(), other.legacy()))
}

pub proof fn only_the_tag_route_and_description_count(was: Details, now: Details) {
  require was.id == now.id, was.tag == now.tag, was.route == now.route
  require was.description == now.description

  claim Fingerprint.of(was) == Fingerprint.of(now)
}

pub fn Pairing.name(self) -> Text {
  "{@pair.id(:bag)}+{@pair.id(:claim)}.{@bag_digest.hex(16)}.{@claim_digest.hex(16)}"
}

pub fn Pairing.path(self) -> Text { "{rejected_folder}/{@name()}" }

pub fn Pairing.parse(name: Str) -> Pairing? {
  [ids, bag_digest, claim_digest] = name.split('.').list() else return none
  pairing = Pairing {
    pair: try Link.parse(:matched, ids)?.pair(),
    bag_digest: try parse_digest(bag_digest),
    claim_digest: try parse_digest(claim_digest),
  }

  if pairing.name() == name { pairing } else { none }
}

fn parse_digest(hex: Str) -> u64? { (try codec.from_hex(hex)).be64(0) }
