// Walks the folders and records what's in each location. It works through open folder handles and
// follows no link, so nothing that's swapped in meanwhile can lead it elsewhere.
import file_details
import io
import unix { Metadata }
import ./budget { Budget, Meter }
import ./decoding { normalize }
import ./finder { find_numbers }
import ./locations { FileDetails, Finding, Gap, Location }
import ./numbers { Numbers }
import ./reading { has_changed, read_text }
import ./rules { Rules }

// Each level keeps a folder open, and a process may usually have only 1,024 open files.
const max_depth = 500

pub data Survey { locations: List<Location>, numbers: Numbers, bytes_read: Size }

// A folder is known by what it is and not by its path, which links and mounts can vary.
data FolderId { device: Int, inode: Int }

fn id_of(metadata: Metadata) -> FolderId {
  FolderId { device: metadata.device, inode: metadata.inode }
}

type Walk {
  rules: read Rules,
  meter: Meter,
  roots: Set<FolderId> = Set(),
  entered: Set<FolderId> = Set(),
  locations: List<Location> = [],
  numbers: Numbers = Numbers.new(),
}

data OutOfNumbers {}

pub fn survey_folders(roots: [Path], rules: Rules, budget: Budget) -> Survey {
  var walk = Walk { rules, meter: Meter.start(budget) }
  var folders = List<(Path, Metadata)>()
  for root in roots {
    metadata = folder_metadata(root) catch e {
      walk.locations.push(Location {
        path: root.display(),
        is_folder: true,
        gap: :failed(e.reason),
      })

      continue
    }

    walk.roots.add(id_of(metadata))
    folders.push((root, metadata))
  }

  for (root, metadata) in folders {
    gap = walk.visit_root(root, metadata) catch e { Gap.failed(e.reason) }
    walk.locations.push(Location { path: root.display(), is_folder: true, gap })
  }

  Survey { locations: walk.locations, numbers: walk.numbers, bytes_read: walk.meter.bytes_read }
}

// The operator chose this path, so it may be a link.
fn folder_metadata(path: Path) -> Metadata {
  metadata = file_details.metadata(path, follow: true) else fail io.error(path, :missing)
  if metadata.kind is not :folder { fail io.error(path, :not_folder) }
  metadata
}

fn Walk.visit_root(edit self, root: Path, metadata: Metadata) -> Gap? {
  if not @entered.add(id_of(metadata)) { return none }
  @visit_contents(io.Folder.open_to_read(root), metadata, root.display(), 0)
}

// `listed` is what was at the folder's name before it was opened.
fn Walk.visit_contents(
  edit self,
  folder: io.Folder,
  listed: Metadata,
  path: Str,
  depth: Int,
) -> Gap? {
  before = file_details.metadata_of(folder)
  if not before.is_same_file(listed) { return :changed }

  for name in folder.list_names() {
    if @meter.begin_entry() is some(stop) { return :stopped(stop) }
    var location = Location { path: "{path.trim_suffix("/")}/{name}", is_folder: false, gap: none }
    location.gap = @visit_entry(folder, before, name, edit location, depth) catch e {
      match e {
        io.Error(failure) => Gap.failed(failure.reason)
        OutOfNumbers(_) => Gap.stopped(:numbers)
      }
    }

    @locations.push(location)
  }

  // A file that arrived after the listing wasn't seen.
  if has_changed(before, file_details.metadata_of(folder)) { :changed } else { none }
}

fn Walk.visit_entry(
  edit self,
  folder: io.Folder,
  parent: Metadata,
  name: Str,
  edit location: Location,
  depth: Int,
) -> Gap? {
  @search(normalize(name), edit location)
  metadata = file_details.metadata_in(folder, name) else return :changed
  match metadata.kind {
    :file => {
      location.details = FileDetails { size: metadata.size, modified: metadata.modified }
      contents = read_text(folder.open(name), edit @meter)
      @search(contents.text, edit location)
      contents.gap
    }
    :folder => {
      location.is_folder = true
      if metadata.device != parent.device and not @roots.has(id_of(metadata)) { return :other_disk }
      if depth == max_depth { return :too_deep }
      if not @entered.add(id_of(metadata)) { return none }
      @visit_contents(folder.subfolder(name), metadata, location.path, depth + 1)
    }
    :link => :link
    :pipe | :socket | :char_device | :block_device | :unknown => :special_file
  }
}

fn Walk.search(edit self, text: [u8], edit location: Location) {
  find_numbers(@rules, text, sighting => {
    number = @numbers.id_of(sighting.number)
    if not location.findings.has(number) and not @meter.pay_for_number() { fail OutOfNumbers {} }
    location.note(number, Finding { kind: sighting.kind, weight: sighting.weight })
    if location.layout is none and sighting.weight is :likely { location.layout = sighting.layout }
  })
}
