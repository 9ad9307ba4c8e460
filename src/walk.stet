// Walks the folders and records what's in each location. It works through open folder handles and
// follows no link, so nothing that's swapped in meanwhile can lead it elsewhere.
import file_details
import io
import unix { Metadata }
import ./approvals { Approvals, folder_metadata }
import ./budget { Budget, Meter }
import ./decoding { normalize }
import ./finder { Weight, find_numbers }
import ./locations { FileDetails, Finding, Gap, Location }
import ./matches { next_match }
import ./numbers { Numbers }
import ./reading { has_changed, read_text }
import ./rules { Rules }

// Each level keeps a folder open, and a process may usually have only 1,024 open files.
const max_depth = 500

// Folders that are approved for every kind of number are counted but not read.
pub data Survey {
  locations: List<Location>,
  numbers: Numbers,
  bytes_read: Size,
  approved_folder_count: Int,
}

// A folder is known by what it is and not by its path, which links and mounts can vary.
data FolderId { device: Int, inode: Int }

fn id_of(metadata: Metadata) -> FolderId {
  FolderId { device: metadata.device, inode: metadata.inode }
}

// A folder on the way down. `metadata` is from before it was opened, and `approved` has the kinds
// that it may hold.
data Level { metadata: Metadata, approved: Set<Size>, depth: Int }

type Walk {
  rules: read Rules,
  approvals: Approvals,
  meter: Meter,
  roots: Set<FolderId> = Set(),
  reached: Set<FolderId> = Set(),
  approved_folder_count: Int = 0,
  locations: List<Location> = [],
  numbers: Numbers = Numbers.new(),
}

data OutOfNumbers {}

pub fn survey_folders(roots: [Path], rules: Rules, budget: Budget) -> Survey {
  var walk = Walk { rules, approvals: Approvals.look_up(rules), meter: Meter.start(budget) }
  var folders = List<(Path, Metadata)>()
  for root in roots {
    metadata = folder_metadata(root) catch e {
      walk.locations.push(Location {
        path: root.display(),
        is_folder: true,
        gap: Gap.of_failure(e.reason),
      })

      continue
    }

    walk.roots.add(id_of(metadata))
    folders.push((root, metadata))
  }

  for (root, metadata) in folders {
    gap = walk.visit_root(root, metadata) catch e { Gap.of_failure(e.reason) }
    walk.locations.push(Location { path: root.display(), is_folder: true, gap })
  }

  Survey {
    locations: walk.locations,
    numbers: walk.numbers,
    bytes_read: walk.meter.bytes_read,
    approved_folder_count: walk.approved_folder_count,
  }
}

fn Walk.visit_root(edit self, root: Path, metadata: Metadata) -> Gap? {
  approved = @approvals.kinds_in(metadata, inherited: @approvals.kinds_above(root))
  if not @begin_folder(metadata, approved) { return none }
  @visit_contents(io.Folder.open_to_read(root), root.display(), Level {
    metadata,
    approved,
    depth: 0,
  })
}

// Returns false if there's no need to enter the folder.
fn Walk.begin_folder(edit self, metadata: Metadata, approved: Set<Size>) -> Bool {
  if not @reached.add(id_of(metadata)) { return false }
  if not @allows_every_kind(approved) { return true }
  @approved_folder_count += 1
  false
}

fn Walk.allows_every_kind(self, approved: Set<Size>) -> Bool { approved.size == @rules.kinds.size }

fn Walk.visit_contents(edit self, folder: io.Folder, path: Str, level: Level) -> Gap? {
  before = file_details.metadata_of(folder)
  if not before.is_same_file(level.metadata) { return :changed }

  for name in folder.list_names() {
    if @meter.begin_entry() is some(stop) { return :stopped(stop) }
    var location = Location { path: "{path.trim_suffix("/")}/{name}", is_folder: false, gap: none }
    location.gap = @visit_entry(folder, level, name, edit location) catch e {
      match e {
        io.Error(failure) => Gap.of_failure(failure.reason)
        OutOfNumbers(_) => Gap.stopped(:numbers)
      }
    }

    @locations.push(location)
  }

  // A file that arrived after the listing wasn't seen.
  if has_changed(before, file_details.metadata_of(folder)) { :changed } else { none }
}

fn Walk.visit_entry(
  edit self,
  folder: io.Folder,
  parent: Level,
  name: Str,
  edit location: Location,
) -> Gap? {
  metadata = file_details.metadata_in(folder, name) else return :changed
  approved = @approvals.kinds_in(metadata, inherited: parent.approved)
  location.is_folder = metadata.kind is :folder
  @search(normalize(name), approved, edit location)

  match metadata.kind {
    :file => {
      location.details = FileDetails { size: metadata.size, modified: metadata.modified }
      contents = read_text(folder.open(name), edit @meter)
      @search(contents.text, approved, edit location)
      contents.gap
    }
    :folder => {
      is_other_disk = metadata.device != parent.metadata.device and not @roots.has(id_of(metadata))
      if is_other_disk and not @allows_every_kind(approved) { return :other_disk }
      if parent.depth == max_depth { return :too_deep }
      if not @begin_folder(metadata, approved) { return none }
      level = Level { metadata, approved, depth: parent.depth + 1 }
      @visit_contents(folder.subfolder(name), location.path, level)
    }
    :link => :link
    :pipe | :socket | :char_device | :block_device | :unknown => :special_file
  }
}

fn Walk.search(edit self, text: [u8], approved: Set<Size>, edit location: Location) {
  claim next_match(text: text, from: 0) called

  // Each number that's given a weight is recorded for masking, even if the budget runs out on it.
  claim has_weighed_numbers(@numbers)
  claim @numbers.extends(old @numbers)

  // Its weight arrives at the location, unless its kind is approved there.
  claim if succeeds {
    every finder.weigh_as(fit, found, _, _) returned weight {
      if weight is some(given) {
        @numbers.id_for(found.number) is some(id)
          and location.findings.get(id) is some(kept)
          and (approved.has(fit.kind) or Int(kept.weight) >= Int(given))
      }
    }
  }

  // Nothing is noted but that weight, or that the number is approved.
  claim before Location.note(_, id, finding) {
    last finder.weigh_as(fit, found, _, _) returned some(given)
      and last Numbers.id_of(_, found.number) returned id
      and finding.kind == fit.kind
      and finding.weight == if approved.has(fit.kind) { Weight.approved } else { given }
  }

  find_numbers(@rules, text, sighting => {
    number = @numbers.id_of(sighting.number)
    if not location.findings.has(number) and not @meter.pay_for_number() { fail OutOfNumbers {} }
    weight = if approved.has(sighting.kind) { Weight.approved } else { sighting.weight }
    location.note(number, Finding { kind: sighting.kind, weight })
    if location.layout is none and weight is :likely { location.layout = sighting.layout }
  })
}

spec fn has_weighed_numbers(numbers: Numbers) -> Bool {
  every finder.weigh_as(_, found, _, _) returned weight {
    weight is none or numbers.id_for(found.number) is not none
  }
}
