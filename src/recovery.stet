// Brings every case to rest when a desk is opened, or else holds it for a supervisor.
part of desk

fn Desk.recover(edit self) {
  claim if succeeds { has_saved_rejections(@rejected) }

  // A run that was killed may have left a folder or a link that's only in memory. It has to reach
  // the disk before we save into it, or remove another name on the strength of it.
  @top.sync()
  for name in folder_names() { @top.sync(name) }

  found = @scan_stages()
  @scan_rejections()
  for group in survey.groups(found) {
    match group.examine() {
      :at_rest => @links.extend(group.links)
      :interrupted(cases, pattern) => @repair(group, cases, pattern)
      :impossible(fault) => @keep_for_supervisor(group, fault.text)
    }
  }

  @hold_lost_cases()
}

fn Desk.scan_stages(edit self) -> List<Link> {
  var found = List<Link>()
  for folder in Folder.all {
    for name in @top.list_names(folder.name) {
      if Link.parse(folder, name) is some(link) {
        found.push(link)
      } else {
        @stray(folder.name, name)
      }
    }
  }

  found
}

// The folder of rejections has been listed, and each name in it that reads as one is in this set.
pub spec fn has_saved_rejections(rejected: Set<Pairing>) -> Bool {
  any io.Folder.list_names(_, folder) returned names {
    folder == rejected_folder and every name in names {
      if Pairing.parse(name) is some(pairing) { rejected.has(pairing) }
    }
  }
}

fn Desk.scan_rejections(edit self) {
  claim if succeeds { has_saved_rejections(@rejected) }

  names = @top.list_names(rejected_folder)
  for at, name in names {
    invariant every seen in names[..at] {
      if Pairing.parse(seen) is some(pairing) { @rejected.has(pairing) }
    }

    if Pairing.parse(name) is some(pairing) {
      @rejected.add(pairing)
    } else {
      @stray(rejected_folder, name)
    }
  }
}

const id_separators = ascii_set_where(c => not (c.is_letter() or c.is_digit()))

fn Desk.stray(edit self, folder: Str, name: Str) {
  claim before io.Folder.remove(_, _, _) { file_trees.is_unfinished(name) }
  claim before io.Folder.remove(_, removed, _) { removed == "{folder}/{name}" }
  claim never uses files except [files.read, io.Folder.remove]

  path = "{folder}/{name}"

  // This is the draft of a save that was killed. We have the lock, so nobody is still writing it.
  if file_trees.is_unfinished(name) and @top.stat(path)?.kind == :file { return @top.remove(path) }
  @problems.push(Problem { reason: "a name isn't one that the desk makes", paths: [path] })
  @stray_ids.append(name.split_in(id_separators).filter_map(word => Id.read(word)))
}

fn Desk.hold(edit self, group: Group, reason: Str) {
  @held.extend(group.ids)
  @problems.push(Problem {
    reason: "{group.ids.map(id => "{id}").join(", ")}: {reason}",
    paths: group.links.map(link => link.path()).sorted(),
  })
}

fn Desk.keep_for_supervisor(edit self, group: Group, reason: Str) {
  @links.extend(group.links)
  @hold(group, reason)
}

fn Desk.hold_lost_cases(edit self) {
  present = Set.of(@links.map(link => link.id))
  for id in @rejected_ids() {
    if present.has(id) or @held.has(id) { continue }
    @hold(Group { ids: [id], links: [] }, "the case is in no folder, but a rejection names it")
  }

  // The stray name is listed already.
  @held.extend(@stray_ids.filter(id => not present.has(id)))
}

fn Desk.repair(edit self, group: Group, cases: Cases, pattern: Pattern) {
  claim before Desk.settle(_, _, _) { are_links_not_copies(group) and are_all_read(group) }

  // A cancelled pair only goes on back to waiting if it won't be suggested there.
  claim before Desk.settle(_, settled, start) {
    if start.is_returning() and settled is :pair(pair) { is_rejected_as_read(old @rejected, pair) }
  }

  if @doubt(group) is some(reason) { return @keep_for_supervisor(group, reason) }

  // A cancellation links its rejection before either case, so no kill leaves these links. To finish
  // it would have the two suggested again.
  if pattern.is_returning() and cases is :pair(pair) {
    is_rejected = @reads_as_rejected(pair, :waiting, :cancelling) catch Unreadable(file) {
      return @keep_for_supervisor(group, "{file}")
    }

    if not is_rejected {
      return @keep_for_supervisor(group, "the cancellation's rejection is missing")
    }
  }

  summary = match read_pattern(pattern) {
    :finish(move, _) => "finished the {move.title} of {cases}"
    :undo(move, _) => "undid the {move.title} of {cases}"
    :at_rest(_) | :impossible => panic("the group was interrupted")
  }

  @settle(cases, pattern) catch Unreadable(file) { fail @top.error(file.link.path(), :changed) }
  @repairs.push(summary)
}

// These two are rejected with the details that were read from their files.
spec fn is_rejected_as_read(rejected: Set<Pairing>, pair: Pair) -> Bool {
  any Desk.read(_, _) returned bag {
    any Desk.read(_, _) returned claimed {
      bag.id == pair.id(:bag)
        and claimed.id == pair.id(:claim)
        and pairings.is_rejected(rejected, Fingerprint.of(bag), Fingerprint.of(claimed))
    }
  }
}

// The disk has said that any two names of one case are the same file.
spec fn are_links_not_copies(group: Group) -> Bool {
  every one in group.links {
    every other in group.links {
      if one.id == other.id and one != other { Desk.is_same_file(_, one, other) returned true }
    }
  }
}

spec fn are_all_read(group: Group) -> Bool {
  every link in group.links { Desk.read(_, link) returned _ }
}

fn Desk.is_same_file(self, one: Link, other: Link) -> Bool {
  files = [one, other].map(link => {
    file_details.metadata_in(@top, link.path()) else fail @top.error(link.path(), :missing)
  })

  files[0].is_same_file(files[1])
}

// Why these files can't be trusted, though their names are in a possible pattern.
fn Desk.doubt(self, group: Group) -> Text? {
  claim if succeeds and result is none { are_links_not_copies(group) and are_all_read(group) }

  // A case's names are links to one file. If they aren't, a person made them, and removing one
  // could lose what they wrote.
  for one in group.links {
    for other in group.links {
      if one.id == other.id and one != other and not @is_same_file(one, other) {
        return "{one.id}'s names are different files"
      }
    }
  }

  for link in group.links {
    _ = @read(link) catch Unreadable(file) { return "{file}" }
  }

  none
}

// Takes the steps that the pattern calls for, until the cases are at rest.
fn Desk.settle(edit self, cases: Cases, start: Pattern) {
  proved require if start.is_returning() and cases is :pair(pair) { @has_rejection(pair) }

  claim if start.is_reopened() { Desk.reject never called }
  claim if succeeds and start.is_reopened() {
    every id in cases.ids() { @links.has(cases.link(id.side, :waiting)) }
  }

  var pattern = start
  loop {
    invariant if start.is_reopened() { pattern.is_reopened() }
    invariant if pattern.is_returning() and cases is :pair(pair) { @has_rejection(pair) }

    match read_pattern(pattern) {
      :at_rest(stage) => return @links.extend(cases.ids().map(id => cases.link(id.side, stage)))
      :finish(_, next) | :undo(_, next) => {
        // The rejection comes first, so that the two are never waiting without it.
        if next is :link(:bag, :cancelling, _) and cases is :pair(pair) {
          @reject(pair, :cancelling)
        }

        pattern = @perform(cases, pattern, next)
      }
      :impossible => panic("recovery never leads to an impossible pattern")
    }
  }
}
