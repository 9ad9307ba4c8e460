// Walks the folders and records what's in each location. It works through open folder handles and
// follows no link, so nothing that's swapped in meanwhile can lead it elsewhere.
import file_details
import io
import unix { Metadata }
import ./approvals { Approvals, folder_metadata }
import ./budget { Budget, Meter }
import ./decoding { normalize }
import ./endings { Endings, has_ending }
import ./finder { Weight, find_numbers }
import ./locations { FileDetails, Finding, Gap, Location, merge_repeats }
import ./matches { next_match }
import ./numbers { Numbers }
import ./places { Locator, Part, Place, Places, key_of, line_in }
import ./reading { has_changed, read_text }
import ./rules { Rules }

// Each level keeps a folder open, and a process may usually have only 1,024 open files.
const max_depth = 500

// Folders that are approved for every kind of number are counted but not read.
pub data Survey {
  locations: List<Location>,
  numbers: Numbers,
  places: Places?,
  skip: Endings?,
  bytes_read: Size,
  approved_folder_count: Int,
}

// A folder is known by what it is and not by its path, which links and mounts can vary.
data FolderId { device: Int, inode: Int }

fn id_of(metadata: Metadata) -> FolderId {
  FolderId { device: metadata.device, inode: metadata.inode }
}

// A folder on the way down. `metadata` is from before it was opened, and `approved` has the kinds
// that it may hold.
data Level { metadata: Metadata, approved: Set<Size>, depth: Int }

// `named` has each folder's path as it was first reached, with the numbers in its names so far.
// `locations` has a folder once for each time that it was reached.
type Walk {
  rules: read Rules,
  approvals: Approvals,
  meter: Meter,
  skip: Endings? = none,
  places: Places? = none,
  roots: Set<FolderId> = Set(),
  reached: Set<FolderId> = Set(),
  named: Map<FolderId, Location> = Map(),
  approved_folder_count: Int = 0,
  locations: List<Location> = [],
  numbers: Numbers = Numbers.new(),
}

data OutOfNumbers {}

// Each entry that was visited is among the locations, with the numbers that were found in it, and
// with a gap if the visit left one or failed.
spec fn has_each_entry(locations: [Location]) -> Bool {
  every Walk.visit_entry(location: visited) returned gap {
    any kept in locations { is_record_of(kept, visited) and kept.gap == gap }
  }
    and every Walk.visit_entry(location: visited) failed _ {
      any kept in locations { is_record_of(kept, visited) and kept.gap is not none }
    }
}

// What each search found is kept, under the path of the location that it was for.
spec fn has_each_search(locations: [Location]) -> Bool {
  every Walk.search(location: searched) returned _ {
    any kept in locations { has_search(kept, searched) }
  }
}

spec fn has_search(kept: Location, searched: Location) -> Bool {
  kept.path == searched.path and kept.keeps_findings(searched)
}

spec fn is_record_of(kept: Location, visited: Location) -> Bool {
  kept.path == visited.path and identical(kept.findings, visited.findings)
}

// The same for the folders on the command line.
spec fn has_each_root(locations: [Location]) -> Bool {
  every Walk.visit_root(location: visited) returned gap {
    any kept in locations { is_record_of(kept, visited) and kept.gap == gap }
  }
    and every Walk.visit_root(location: visited) failed _ {
      any kept in locations { is_record_of(kept, visited) and kept.gap is not none }
    }
}

spec fn is_accounted_for(root: Path, locations: [Location]) -> Bool {
  Walk.visit_root(root: root) called
    or any location in locations { location.path == root.display() and location.gap is not none }
}

// Each entry that was left out has one of the endings.
spec fn leaves_out_only(skip: Endings?) -> Bool {
  every Walk.visit_entry(name: name) returned gap {
    if gap is some(:left_out) { has_ending(name, skip) }
  }
}

// With --where, `places` is where to keep them. Running out of those doesn't end the survey.
pub fn survey_folders(
  roots: [Path],
  rules: Rules,
  budget: Budget,
  skip: Endings? = none,
  take places: Places? = none,
) -> Survey {
  // The locations are those of all the visits, with each folder's merged into one.
  claim if succeeds {
    any merge_repeats(visits) returned merged {
      has_each_entry(visits) and has_each_root(visits) and identical(result.locations, merged)
    }
  }

  claim if succeeds { has_each_search(result.locations) }

  // The survey holds each number that was weighed. It can only fail before it has seen any.
  claim if succeeds { has_weighed_numbers(result.numbers) } else { finder.weigh_as never called }

  // Each folder on the command line is visited in full, or has a gap.
  claim if succeeds {
    every root in roots { is_accounted_for(root, result.locations) }
  }

  claim before Walk.visit_root(root: root, location: location) { location.path == root.display() }

  // No file with one of the endings is opened, and only such a file is left out.
  claim before io.Folder.open(_, name) { not has_ending(name, skip) }
  claim leaves_out_only(skip)

  // A place is searched, entered or passed over by the kinds that were just looked up for it.
  claim before Walk.search(approved: kinds) { last Approvals.kinds_in returned kinds }
  claim before Walk.begin_folder(_, folder, kinds) {
    last Approvals.kinds_in(_, folder) returned kinds
  }

  claim before Walk.visit_contents(level: level) {
    last Approvals.kinds_in(_, level.metadata) returned level.approved
  }

  var walk = Walk {
    rules,
    approvals: Approvals.look_up(rules),
    meter: Meter.start(budget),
    skip,
    places,
  }

  var folders = List<(Path, Metadata)>()
  for at, root in roots {
    invariant every done in roots[..at] {
      is_accounted_for(done, walk.locations) or any each in folders { each.0 == done }
    }

    metadata = folder_metadata(root) catch e {
      walk.locations.push(Location {
        path: root.display(),
        is_folder: true,
        gap: Gap.of_failure(e.reason),
      })

      continue
    }

    walk.roots.add(id_of(metadata))
    folders.push((root, metadata))
  }

  for at, (root, metadata) in folders {
    invariant every given in roots {
      is_accounted_for(given, walk.locations) or any each in folders[at..] { each.0 == given }
    }

    invariant has_each_entry(walk.locations) and has_each_root(walk.locations)
    invariant has_each_search(walk.locations)

    var location = Location { path: root.display(), is_folder: true, gap: none }
    location.gap = walk.visit_root(root, metadata, edit location) catch e {
      match e {
        io.Error(failure) => Gap.of_failure(failure.reason)
        OutOfNumbers(_) => Gap.stopped(:numbers)
      }
    }

    walk.locations.push(location)
  }

  Survey {
    locations: merge_repeats(take walk.locations),
    numbers: walk.numbers,
    places: walk.places,
    skip,
    bytes_read: walk.meter.bytes_read,
    approved_folder_count: walk.approved_folder_count,
  }
}

fn Walk.visit_root(edit self, root: Path, metadata: Metadata, edit location: Location) -> Gap? {
  claim has_each_entry(@locations) and has_weighed_numbers(@numbers) and @keeps(old self)
  claim every Walk.search(location: searched) returned _ {
    has_search(location, searched) or any kept in @locations { has_search(kept, searched) }
  }

  claim if succeeds and result is none { is_done(metadata, location.path) }
  claim leaves_out_only(@skip) and if succeeds { result is not some(:left_out) }

  // It only takes another path if it was reached by that one before.
  claim location.path == (old location).path
    or ((old @named).get(id_of(metadata)) is some(first) and first.path == location.path)

  // It has a gap unless the last name in its path was searched.
  claim if succeeds and result is none and root.name() is some(name) {
    Walk.search(text: normalize(name.text())) returned _
  }

  // It inherits from the approved folders that it's in.
  claim if succeeds {
    any Approvals.kinds_above(_, asked) returned above {
      asked == root and Approvals.kinds_in(_, metadata, above) called
    }
  }

  approved = @approvals.kinds_in(metadata, inherited: @approvals.kinds_above(root))
  @search_name(root.name()?.text() else "", metadata, approved, edit location)
  if not @begin_folder(metadata, approved) { return none }
  @visit_contents(io.Folder.open_to_read(root), location.path, Level {
    metadata,
    approved,
    depth: 0,
  })
}

// Nothing that has been recorded is lost.
spec fn Walk.keeps(self, earlier: Walk) -> Bool {
  earlier.locations.size <= @locations.size
    and identical(@locations[..earlier.locations.size], earlier.locations[..])
    and @numbers.extends(earlier.numbers)
}

// The folder didn't need entering, or all that's in it was visited.
spec fn is_done(metadata: Metadata, path: Str) -> Bool {
  Walk.begin_folder(metadata: metadata) returned false
    or Walk.visit_contents(path: path) returned none
}

// Returns false if there's no need to enter the folder.
fn Walk.begin_folder(edit self, metadata: Metadata, approved: Set<Size>) -> Bool {
  // A folder is only passed over if it was reached before, or is approved for every kind.
  spec id = FolderId { device: metadata.device, inode: metadata.inode }
  claim result
    == (not (old @reached).has(id) and any kind in 0..@rules.kinds.size { not approved.has(kind) })
  claim @reached.has(id) and every each in @reached { each == id or (old @reached).has(each) }

  if not @reached.add(id_of(metadata)) { return false }
  if not @allows_every_kind(approved) { return true }
  @approved_folder_count += 1
  false
}

fn Walk.allows_every_kind(self, approved: Set<Size>) -> Bool {
  every kind in 0..@rules.kinds.size { approved.has(kind) }
}

fn Walk.visit_contents(edit self, folder: io.Folder, path: Str, level: Level) -> Gap? {
  claim has_each_entry(@locations) and has_weighed_numbers(@numbers) and @keeps(old self)
  claim has_each_search(@locations)
  claim leaves_out_only(@skip) and if succeeds { result is not some(:left_out) }

  // A folder has a gap unless each name in it was visited.
  claim if succeeds and result is none {
    any io.Folder.list_names(_, _) returned listed {
      every name in listed { Walk.visit_entry(parent: level, name: name) called }
    }
  }

  before = file_details.metadata_of(folder)
  if not before.is_same_file(level.metadata) { return :changed }

  names = folder.list_names()
  for at, name in names {
    invariant every done in names[..at] { Walk.visit_entry(parent: level, name: done) called }

    if @meter.begin_entry() is some(stop) { return :stopped(stop) }
    var location = Location { path: "{path.trim_suffix("/")}/{name}", is_folder: false, gap: none }
    location.gap = @visit_entry(folder, level, name, edit location) catch e {
      match e {
        io.Error(failure) => Gap.of_failure(failure.reason)
        OutOfNumbers(_) => Gap.stopped(:numbers)
      }
    }

    @locations.push(location)
  }

  // A file that arrived after the listing wasn't seen.
  if has_changed(before, file_details.metadata_of(folder)) { :changed } else { none }
}

fn Walk.visit_entry(
  edit self,
  folder: io.Folder,
  parent: Level,
  name: Str,
  edit location: Location,
) -> Gap? {
  claim has_each_entry(@locations) and has_weighed_numbers(@numbers) and @keeps(old self)
  claim every Walk.search(location: searched) returned _ {
    has_search(location, searched) or any kept in @locations { has_search(kept, searched) }
  }

  // An entry has a gap unless it's a file that was read and searched in full, or a folder that's
  // done.
  claim if succeeds and result is none {
    any file_details.metadata_in(_, asked) returned some(metadata) {
      asked == name and match metadata.kind {
        :file => io.Folder.open(path: name) returned _ and any read_text(_, _) returned contents {
          contents.gap is none and Walk.search(text: contents.text) returned _
        }
        :folder => is_done(metadata, location.path)
        else => false
      }
    }
  }

  // It's left out exactly if it's an ordinary file with one of the endings.
  claim leaves_out_only(@skip)
  claim if succeeds and result is not some(:changed) {
    any file_details.metadata_in(_, asked) returned some(metadata) {
      asked == name
        and (result is some(:left_out)) == (metadata.kind is :file and has_ending(name, @skip))
    }
  }

  // Its name was searched if it has no gap, or was left out.
  claim if succeeds and result is none | some(:left_out) {
    Walk.search(text: normalize(name)) returned _
  }

  // It inherits from its own folder.
  claim if succeeds and result is not some(:changed) {
    any file_details.metadata_in(_, asked) returned some(metadata) {
      asked == name and Approvals.kinds_in(_, metadata, parent.approved) called
    }
  }

  metadata = file_details.metadata_in(folder, name) else return :changed
  approved = @approvals.kinds_in(metadata, inherited: parent.approved)
  @search_name(name, metadata, approved, edit location)

  match metadata.kind {
    :file => {
      location.details = FileDetails { size: metadata.size, modified: metadata.modified }
      if @skip is some(endings) and endings.covers(name) { return :left_out }
      contents = read_text(folder.open(name), edit @meter)
      @search(contents.text, :in_contents, approved, edit location)
      contents.gap
    }
    :folder => {
      is_other_disk = metadata.device != parent.metadata.device and not @roots.has(id_of(metadata))
      if is_other_disk and not @allows_every_kind(approved) { return :other_disk }
      if parent.depth == max_depth { return :too_deep }
      if not @begin_folder(metadata, approved) { return none }
      level = Level { metadata, approved, depth: parent.depth + 1 }
      @visit_contents(folder.subfolder(name), location.path, level)
    }
    :link => :link
    :pipe | :socket | :char_device | :block_device | :unknown => :special_file
  }
}

// A folder that's reached again carries on with the path and the numbers that it had before.
fn Walk.search_name(
  edit self,
  name: Str,
  metadata: Metadata,
  approved: Set<Size>,
  edit location: Location,
) {
  location.is_folder = metadata.kind is :folder
  if location.is_folder {
    location = copy @named.get_or_insert(id_of(metadata), location)
  }

  @search(normalize(name), :in_name, approved, edit location)
  if location.is_folder { @named[id_of(metadata)] = location }
}

fn Walk.search(edit self, text: [u8], part: Part, approved: Set<Size>, edit location: Location) {
  claim next_match(text: text, from: 0) called

  // Each number that's given a weight is recorded for masking, even if the budget runs out on it.
  claim has_weighed_numbers(@numbers)
  claim @numbers.extends(old @numbers)
  claim has_search(location, old location)

  // Its weight arrives at the location, unless its kind is approved there.
  claim if succeeds {
    every finder.weigh_as(fit, found, _, _) returned reason {
      if reason is some(given) {
        @numbers.id_for(found.number) is some(id)
          and location.findings.get(id) is some(kept)
          and (approved.has(fit.kind) or Int(kept.weight) >= Int(given.weight))
      }
    }
  }

  // Nothing is noted but that weight, or that the number is approved.
  claim before Location.note(_, id, finding) {
    last finder.weigh_as(fit, found, _, _) returned some(given)
      and last Numbers.id_of(_, found.number) returned id
      and finding.kind == fit.kind
      and finding.weight == if approved.has(fit.kind) { Weight.approved } else { given.weight }
  }

  // With --where, each occurrence that's weighed and isn't approved is kept as a place, unless the
  // location is known to have more.
  claim (@places is none) == (old @places is none)
  claim if succeeds {
    every finder.weigh_as(fit, found, _, _) returned reason {
      if reason is some(given) and not approved.has(fit.kind) and @places is some(places) {
        @numbers.id_for(found.number) is some(id)
          and places.accounts_for(
            key_of(old location),
            id,
            fit.kind,
            given,
            line_in(part, text, found.start),
          )
      }
    }
  }

  // Nothing else is, and a place has the occurrence's own number, kind, reason and line.
  claim before Places.add(_, owner, place) {
    last finder.weigh_as(fit, found, _, _) returned some(reason)
      and last Numbers.id_of(_, found.number) returned place.number
      and place.kind == fit.kind
      and place.reason == reason
      and place.spot.line() == line_in(part, text, found.start)
      and not approved.has(fit.kind)
      and owner.path == (old location).path
  }

  var locator = Locator.new(part)
  find_numbers(@rules, text, sighting => {
    invariant locator.is_from(text) and locator.part == part
    invariant has_search(location, old location) and location.is_folder == (old location).is_folder

    number = @numbers.id_of(sighting.number)
    if not location.findings.has(number) and not @meter.pay_for_number() { fail OutOfNumbers {} }
    weight = if approved.has(sighting.kind) { Weight.approved } else { sighting.reason.weight }
    location.note(number, Finding { kind: sighting.kind, weight })
    if location.layout is none and weight is :likely { location.layout = sighting.layout }
    if weight is not :approved and edit @places is some(places) {
      spot = locator.spot_of(text, sighting)
      places.add(location, Place { number, kind: sighting.kind, reason: sighting.reason, spot })
    }
  })
}

pub spec fn has_weighed_numbers(numbers: Numbers) -> Bool {
  every finder.weigh_as(_, found, _, _) returned reason {
    reason is none or numbers.id_for(found.number) is not none
  }
}
