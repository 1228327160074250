// A desk's folders on the disk. This is the only module that touches files.
import file_details
import io
import json
import ./details { Details }
import ./links { Cases, Folder, Id, Link, Pair }
import ./pairings { Pairing, Version, rejected_folder }
import ./patterns { Side, Stage }

// A folder is missing. It isn't made again unasked, since it may have held cases.
pub data NotADesk { path: Text }

// The desk won't do what it was asked to, and has changed nothing.
pub data Refusal { reason: Text }

// A case's file doesn't hold that case's details.
pub data Unreadable { link: Link, reason: Text }

// An open desk. Other runs wait until it's dropped.
pub type Desk {
  top: io.Folder,
  lock: io.Lock,
  pub readonly links: List<Link> = [],
  pub readonly rejected: Set<Pairing> = Set(),
}

fn folder_names() -> List<Text> {
  Folder.all.map(folder => copy folder.name) + [rejected_folder]
}

pub fn create(path: Path) {
  top = io.Folder.open_or_create(path)
  _lock = top.lock()
  for name in folder_names() { top.make_folders(name) }
}

pub fn Desk.open(path: Path) -> Desk {
  top = io.Folder.open_to_edit(path) catch io.Error { reason: :missing, .. } {
    fail NotADesk { path: "{path}" }
  }

  lock = top.lock()
  for name in folder_names() {
    if not top.exists(name) { fail NotADesk { path: top.name_of(name) } }
  }

  var desk = Desk { top, lock }
  desk.scan()
  desk
}

fn Desk.scan(edit self) {
  for folder in Folder.all {
    for name in @top.list_names(folder.name) {
      if Link.parse(folder, name) is some(link) { @links.push(link) }
    }
  }

  for name in @top.list_names(rejected_folder) {
    if Pairing.parse(name) is some(pairing) { @rejected.add(pairing) }
  }
}

pub fn Desk.find(self, id: Id) -> Link {
  @links.first_where(link => link.id == id) else fail Refusal { reason: "there's no case {id}" }
}

pub fn Desk.read(self, link: Link) -> Details {
  saved = @top.read(link.path()) catch e {
    if e.reason is not :denied | :is_folder | :not_file | :link { fail e }
    fail Unreadable { link, reason: "{e.reason}" }
  }

  found = Details.decode(saved) catch json.Error(e) { fail Unreadable { link, reason: "{e}" } }
  if found.id != link.id {
    fail Unreadable { link, reason: "it holds the details of {found.id}" }
  }

  found
}

// Every id that a name on the desk mentions.
fn Desk.ids_in_use(self) -> List<Id> {
  @links.map(link => link.id)
    + @links.filter_map(link => link.partner_id())
    + @rejected.keys().flat_map(pairing => Cases.pair(pairing.pair).ids())
}

pub fn Desk.is_in_use(self, id: Id) -> Bool { @ids_in_use().has(id) }

pub fn Desk.next_id(self, side: Side) -> Id {
  highest = @ids_in_use().filter(id => id.side == side).map(id => Int(id.number)).max() else 0
  number = highest.checked_add(1) else fail Refusal { reason: "choose an id with --id" }
  Id { side, number }
}

// The new file appears whole or not at all.
pub fn Desk.file(edit self, new: Details) {
  if @is_in_use(new.id) { fail Refusal { reason: "{new.id} is another case's id" } }
  link = Cases.single(new.id).link(new.id.side, :waiting)
  @top.save_new(link.path(), new.encode())
  @links.push(link)
}

// The pairing of these two cases as they are now, read from their files in `stage`.
pub fn Desk.pairing(self, pair: Pair, stage: Stage) -> Pairing {
  bag = @read(Cases.pair(pair).link(:bag, stage))
  claimed = @read(Cases.pair(pair).link(:claim, stage))
  Pairing.of(Version.of(bag), Version.of(claimed))
}

pub fn Desk.reject(edit self, pair: Pair, stage: Stage) {
  pairing = @pairing(pair, stage)
  if @rejected.has(pairing) { return }
  file_details.make_hard_link_in(@top, Cases.pair(pair).link(:bag, stage).path(), pairing.path())
  @top.sync(rejected_folder)
  @rejected.add(pairing)
}
