// A desk's folders on the disk. This is the only module that touches files.
part recovery

import file_details
import file_trees
import io
import json
import ./details { Details }
import ./links { Cases, Folder, Id, Link, Pair }
import ./pairings { Pairing, Fingerprint, rejected_folder }
import ./patterns { Move, Pattern, Side, Stage, Step, only, read_pattern }
import ./survey { Group }

// Details come from a command line, and this is far more than one can hold.
const max_case_bytes = 64 * 1024 * 1024

// A folder is missing. It isn't made again unasked, since it may have held cases.
pub data NotADesk { path: Text }

// The desk won't do what it was asked to, and has changed nothing.
pub data Refusal { reason: Text }

pub fn Refusal.at(link: Link) -> Refusal { Refusal { reason: "{link.id} is {link.standing()}" } }

// A case's file doesn't hold that case's details.
pub data Unreadable { link: Link, reason: Text }

pub Unreadable is Shown {
  fn text(self) -> Text { "can't read {@link.path()}: {@reason}" }
}

// Something that only a supervisor can put right.
pub data Problem { reason: Text, paths: List<Text> }

// An open and recovered desk. Other runs wait until it's dropped.
pub type Desk {
  top: io.Folder,
  lock: io.Lock,
  pub readonly links: List<Link> = [],
  pub readonly rejected: Set<Pairing> = Set(),
  held: Set<Id> = Set(),     // cases that have a problem, which no command may change
  stray_ids: List<Id> = [],  // the ids in names that the desk doesn't make, such as B7.bak
  pub readonly problems: List<Problem> = [],
  pub readonly repairs: List<Text> = [],  // what recovery finished or undid
}
  // No case is held without a problem to show for it.
  claim if @problems.is_empty() { @held.is_empty() and @stray_ids.is_empty() }

  // No rejection is ever forgotten.
  claim every method {
    every pairing in old @rejected { @rejected.has(pairing) }
  }

fn folder_names() -> List<Text> {
  Folder.all.map(folder => copy folder.name) + [rejected_folder]
}

pub fn create(path: Path) {
  claim never uses files except [io.Folder.open_or_create, io.Folder.lock, io.Folder.make_folders]

  top = io.Folder.open_or_create(path)
  _lock = top.lock()
  for name in folder_names() { top.make_folders(name) }
}

// Whoever had the lock may have put another folder in the desk's place, as from a backup.
fn open_locked(path: Path) -> (io.Folder, io.Lock) {
  loop {
    top = io.Folder.open_to_edit(path) catch io.Error { reason: :missing, .. } {
      fail NotADesk { path: "{path}" }
    }

    lock = top.lock()
    current = file_details.metadata(path, follow: true) else continue
    if current.is_same_file(file_details.metadata_of(top)) { return (top, lock) }
  }
}

pub fn Desk.open(path: Path) -> Desk {
  claim if succeeds { has_saved_rejections(result.rejected) }

  // No folder is read until this run alone has locked the desk, and has synced both that folder
  // and the desk's own, which holds its name.
  claim before io.Folder.list_names(_, folder) {
    io.Folder.lock(shared: false) returned _
      and io.Folder.sync(_, folder) returned _
      and io.Folder.sync(_, "") returned _
  }

  // Recovery never pairs anything.
  claim before Desk.perform(_, _, _, step) {
    if step is :link(_, _, to) { to is :waiting }
  }

  (top, lock) = open_locked(path)
  for name in folder_names() {
    if not top.exists(name) { fail NotADesk { path: top.name_of(name) } }
  }

  var desk = Desk { top, lock }
  desk.recover()
  desk
}

// The one link of each case that isn't held.
pub fn Desk.at_rest(self) -> List<Link> { @links.filter(link => not @held.has(link.id)) }

pub fn Desk.find(self, id: Id) -> Link {
  if @held.has(id) { fail Refusal { reason: "{id} is held for a supervisor" } }
  @links.first_where(link => link.id == id) else fail Refusal { reason: "there's no case {id}" }
}

// The case is listed as waiting and isn't held, and its file has been read.
pub spec fn Desk.is_ready(self, id: Id) -> Bool {
  not @held.has(id)
    and (any link in @links { link.id == id and link.folder.stage is :waiting })
    and any Desk.read(_, _) returned case { case.id == id }
}

pub fn Desk.read(self, link: Link) -> Details {
  claim if succeeds { result.id == link.id and Details.decode returned result }

  saved = @top.read(link.path(), max_case_bytes) catch e {
    if e.reason is not :denied | :is_folder | :not_file | :link | :too_large { fail e }
    fail Unreadable { link, reason: "{e.reason}" }
  }

  found = Details.decode(saved) catch json.Error(e) { fail Unreadable { link, reason: "{e}" } }
  if found.id != link.id {
    fail Unreadable { link, reason: "it holds the details of {found.id}" }
  }

  found
}

pub spec fn was_read(link: Link, case: Details) -> Bool {
  case.id == link.id and Desk.read(_, link) returned case
}

// Reads each of these cases that can be read, and holds the others.
pub fn Desk.read_each(edit self, links: [Link]) -> List<(Link, Details)> {
  claim if succeeds {
    every case in result { links.has(case.0) and was_read(case.0, case.1) }
  }

  claim if succeeds and @problems.is_empty() {
    (old @problems).is_empty() and every link in links {
      any case in result { case.0 == link }
    }
  }

  var cases = List<(Link, Details)>()
  for link in links {
    found = @read(link) catch Unreadable(file) {
      @hold(Group { ids: [link.id], links: [link] }, "{file}")
      continue
    }

    cases.push((link, found))
  }

  cases
}

fn Desk.rejected_ids(self) -> List<Id> {
  @rejected.keys().flat_map(pairing => Cases.pair(pairing.pair).ids())
}

// Some link has this id as its own or its partner's, or some rejection or stray name has it.
spec fn Desk.mentions(self, id: Id) -> Bool {
  (any link in @links {
    link.id == id or (link.id.side != id.side and link.partner == id.number)
  })
    or any pairing in @rejected { pairing.pair.id(id.side) == id }
    or @stray_ids.has(id)
}

// Every id that a name on the desk mentions.
fn Desk.ids_in_use(self) -> List<Id> {
  claim every id: Id {
    if @mentions(id) { result.has(id) }
  }

  @links.map(link => link.id)
    + @links.filter_map(link => link.partner_id())
    + @rejected_ids()
    + @stray_ids
}

pub fn Desk.is_in_use(self, id: Id) -> Bool { @ids_in_use().has(id) }

pub fn Desk.next_id(self, side: Side) -> Id {
  claim if succeeds { result.side == side and not @mentions(result) }

  highest = @ids_in_use().filter(id => id.side == side).map(id => Int(id.number)).max() else 0
  number = highest.checked_add(1) else fail Refusal { reason: "choose an id with --id" }
  Id { side, number }
}

// The new file appears whole or not at all.
pub fn Desk.file(edit self, new: Details) {
  // A new case never takes another's id, even if all that's left of that one is a mention.
  claim before io.Folder.save_new(_, _, _, _, is_durable) {
    is_durable and not (old self).mentions(new.id)
  }

  claim before io.Folder.save_new(_, path, saved) {
    path == Cases.single(new.id).link(new.id.side, :waiting).path() and saved == new.encode().bytes
  }

  claim never uses files except [io.Folder.save_new]

  if @is_in_use(new.id) { fail Refusal { reason: "{new.id} is another case's id" } }
  link = Cases.single(new.id).link(new.id.side, :waiting)
  @top.save_new(link.path(), new.encode())
  @links.push(link)
}

// Swaps a new file in under the same name. A rejection's link keeps the details that were rejected.
pub fn Desk.amend(self, new: Details) {
  claim never uses files except [io.Folder.save]
  claim before io.Folder.save(_, path, saved, _, is_durable) {
    is_durable
      and saved == new.encode().bytes
      and not @held.has(new.id)
      and any link in @links { link.id == new.id and path == link.path() }
  }

  @top.save(@find(new.id).path(), new.encode())
}

// The fingerprints of the bag and the claim as they are now, read from their files in these stages.
fn Desk.read_pair(
  self,
  pair: Pair,
  bag_stage: Stage,
  claim_stage: Stage,
) -> (Fingerprint, Fingerprint) {
  bag = @read(Cases.pair(pair).link(:bag, bag_stage))
  claimed = @read(Cases.pair(pair).link(:claim, claim_stage))
  (Fingerprint.of(bag), Fingerprint.of(claimed))
}

// The pairing of these two cases as they are now, read from their files in this stage.
fn Desk.pairing(self, pair: Pair, stage: Stage) -> Pairing {
  claim if succeeds { result.pair == pair }
  claim if succeeds {
    any Desk.read(_, _) returned bag {
      any Desk.read(_, _) returned claimed {
        bag.id == pair.id(:bag)
          and claimed.id == pair.id(:claim)
          and result.bag_digest == Fingerprint.of(bag).digest
          and result.claim_digest == Fingerprint.of(claimed).digest
      }
    }
  }

  (bag, claimed) = @read_pair(pair, stage, stage)
  Pairing.of(bag, claimed)
}

// Whether these two are rejected as they are now, read from their files in these stages.
pub fn Desk.reads_as_rejected(self, pair: Pair, bag_stage: Stage, claim_stage: Stage) -> Bool {
  claim if succeeds and result {
    is_rejected_as_read(@rejected, pair) and @has_rejection(pair)
  }

  (bag, claimed) = @read_pair(pair, bag_stage, claim_stage)
  pairings.is_rejected(@rejected, bag, claimed)
}

// Whether these two have been rejected, with any details.
spec fn Desk.has_rejection(self, pair: Pair) -> Bool {
  @rejected.any(pairing => pairing.pair == pair)
}

pub fn Desk.reject(edit self, pair: Pair, stage: Stage) {
  claim before Desk.link(_, _, _, to) {
    last Desk.pairing returned current and to == current.path()
  }

  claim if succeeds { @has_rejection(pair) }
  claim if succeeds {
    last Desk.pairing(_, pair, stage) returned current
      and @rejected.has(current)
      and ((old @rejected).has(current)
        or Desk.link(_, _, rejected_folder, current.path()) returned _)
  }

  pairing = @pairing(pair, stage)
  if @rejected.has(pairing) { return }
  @link(Cases.pair(pair).link(:bag, stage).path(), rejected_folder, pairing.path())
  @rejected.add(pairing)
}

// Makes a whole move. This takes its steps until recovery would finish it, and leaves the rest to
// the code that recovers. That means a link for each case, and for `reopen_single` the unlink too.
pub fn Desk.advance(edit self, cases: Cases, move: Move) {
  require (cases is :pair(_)) == move.is_for_pair
  proved require move is not :release  // That's left to `settle`, which saves the rejection first.

  claim before Desk.perform(_, moved, _, _) {
    moved == cases and survey.obstacle(old @links, cases, move.from) is none
  }

  // A case that's held doesn't move, and nor does one whose file is damaged.
  claim before Desk.perform(_, _, _, _) {
    every id: Id {
      if cases.has(id) {
        not (old @held).has(id) and Desk.read(_, cases.link(id.side, move.from)) returned _
      }
    }
  }

  claim if move is :reopen_single | :reopen_pair { Desk.reject never called }
  claim if succeeds and move is :reopen_single | :reopen_pair {
    every id in cases.ids() { @links.has(cases.link(id.side, :waiting)) }
  }

  for id in cases.ids() { _ = @read(@find(id)) }
  if survey.obstacle(@links, cases, move.from) is some(link) { fail Refusal.at(link) }
  pattern = match cases {
    :single(id) => {
      start = if id.side is :bag {
        Pattern { bag: only(move.from) }
      } else {
        Pattern { claim: only(move.from) }
      }

      linked = @perform(cases, start, :link(id.side, move.from, move.to))

      // Recovery would take a reopened case's two links for a withdrawal's, and close it again.
      if move.is_recognized { linked } else { @perform(cases, linked, :unlink(id.side, move.from)) }
    }
    :pair(_) => {
      start = Pattern { bag: only(move.from), claim: only(move.from) }
      bag_linked = @perform(cases, start, :link(:bag, move.from, move.to))
      @perform(cases, bag_linked, :link(:claim, move.from, move.to))
    }
  }

  prove if move is :reopen_single { pattern.is_reopened() } by {
    patterns.unlinking_withdrawn_leaves_waiting()
  }

  prove if move is :reopen_pair { pattern.is_reopened() }
  @links.retain(link => not cases.has(link.id))
  @settle(cases, pattern)
}

// The new name is on the disk when this returns, so a power cut can't keep a later unlink without
// it.
fn Desk.link(self, from: Str, folder: Str, to: Str) {
  claim never uses files except [file_details.make_hard_link_in, io.Folder.sync]
  claim after file_details.make_hard_link_in(_, _, _) returned _ { io.Folder.sync called }
  claim if succeeds { file_details.make_hard_link_in(_, from, to) returned _ }
  claim if succeeds {
    after file_details.make_hard_link_in(_, _, _) returned _ {
      io.Folder.sync(_, folder) returned _
    }
  }

  file_details.make_hard_link_in(@top, from, to)
  @top.sync(folder)
}

// Takes one step, which the caller has to prove safe, and returns the new pattern.
fn Desk.perform(self, cases: Cases, pattern: Pattern, step: Step) -> Pattern {
  proved require pattern.allows(step)
  proved require if cases is :pair(pair)
      and (step.returns_cancelled_case() or pattern.is_returning()) {
    @has_rejection(pair)
  }

  // The disk gets this step and no other.
  claim never uses files except [Desk.link, io.Folder.remove]
  claim before io.Folder.remove(_, path, is_durable) {
    is_durable and step is :unlink(side, stage) and path == cases.link(side, stage).path()
  }

  claim before Desk.link(_, old_path, folder, new_path) {
    step is :link(side, from, to)
      and old_path == cases.link(side, from).path()
      and new_path == cases.link(side, to).path()
      and folder == cases.link(side, to).folder.name
  }

  claim if succeeds { Desk.link returned _ or io.Folder.remove returned _ }
  claim if succeeds { result == pattern.after(step) }

  match step {
    :link(side, from, to) => {
      new = cases.link(side, to)
      @link(cases.link(side, from).path(), new.folder.name, new.path())
    }
    :unlink(side, stage) => @top.remove(cases.link(side, stage).path())
  }

  pattern.after(step)
}
