// What the survey learned about each file and folder.
import system { FileTime, FsError }
import ./finder { Weight }
import ./numbers { NumberId }

// Why the whole survey ended early.
pub table Stop | reason: Str {
  bytes        | "the survey reached --max-bytes"
  entries      | "the survey reached --max-entries"
  numbers      | "the survey reached --max-numbers"
  time         | "the survey reached --max-time"
  signal       | "the survey was interrupted"
}

// Why a location wasn't checked in full. `left_out` is for a file with one of --skip's endings.
pub type Gap =
  | left_out
  | not_text
  | encoded_parts
  | too_long
  | link
  | special_file
  | other_disk
  | too_deep
  | changed
  | failed(FsError)
  | stopped(Stop)

// A signal cancels the survey, so the call that it interrupts fails through no fault of the file's.
pub fn Gap.of_failure(reason: FsError) -> Gap {
  if reason is :canceled { :stopped(:signal) } else { :failed(reason) }
}

// The strongest sighting of one number in one location.
pub data Finding { kind: Size, weight: Weight }

// A folder's findings are the numbers in its name. `layout` is that of the first table in which a
// file has a likely number, of those that are wide enough to have one. `gap` has no default, so
// that nothing counts as checked by omission.
pub data Location {
  path: Text,
  is_folder: Bool,
  gap: Gap?,
  findings: Map<NumberId, Finding> = Map(),
  layout: Text? = none,
  details: FileDetails? = none,
}

pub data FileDetails { size: Int, modified: FileTime }

// Whether each of the other's numbers is here, with at least the same weight.
pub spec fn Location.keeps_findings(self, other: Location) -> Bool {
  every id, finding in other.findings {
    @findings.get(id) is some(kept) and Int(kept.weight) >= Int(finding.weight)
  }
}

pub fn Location.note(edit self, number: NumberId, finding: Finding) {
  // A repeat adds nothing to the count, and never weakens what's known.
  claim @findings.size == (old @findings).size + if (old @findings).has(number) { 0 } else { 1 }
  claim @findings.get(number) is some(kept) and Int(kept.weight) >= Int(finding.weight)
  claim @keeps_findings(old self)

  // No finding is made up.
  claim every id, after in @findings {
    (old @findings).get(id) == after or (id == number and after == finding)
  }

  edit kept = @findings.get_or_insert(number, finding)
  if Int(finding.weight) > Int(kept.weight) { kept = finding }
}

pub fn Location.note_all(edit self, other: Location) {
  claim @keeps_findings(old self) and @keeps_findings(other)
  claim every id, kept in @findings {
    (old @findings).get(id) == kept or other.findings.get(id) == kept
  }

  for number, finding in other.findings { @note(number, finding) }
}

// Whether this has all that the other has: its path, its numbers, and a gap if it has one.
spec fn Location.includes(self, other: Location) -> Bool {
  @path == other.path
    and @is_folder == other.is_folder
    and @keeps_findings(other)
    and (other.gap is none or @gap is not none)
}

spec fn is_kept(visit: Location, locations: [Location]) -> Bool {
  any kept in locations {
    if visit.is_folder { kept.includes(visit) } else { identical(kept, visit) }
  }
}

// Whether each of its findings, and its gap, is that of a visit to its path.
spec fn Location.is_made_of(self, visits: [Location]) -> Bool {
  (any visit in visits { visit.path == @path and visit.gap == @gap })
    and every number, finding in @findings {
      any visit in visits {
        visit.path == @path and visit.findings.get(number) == finding
      }
    }
}

// Makes one location of all the visits to a folder, in the place of the first.
pub fn merge_repeats(take visits: List<Location>) -> List<Location> {
  claim every later in 0..result.size {
    every at in 0..later {
      if result[at].is_folder and result[later].is_folder { result[at].path != result[later].path }
    }
  }

  // Nothing is lost or made up, and files are left as they are.
  claim every visit in visits { is_kept(visit, result) }
  claim every kept in result { kept.is_made_of(visits) }

  spec given = visits

  // There may be a million, so they're moved down within their own list.
  var merged = visits, count: Size = 0, index_of = Map<Text, Size>()
  for at in 0..merged.size {
    invariant count <= at and merged.size == given.size
    invariant every later in at..given.size { identical(merged[later], given[later]) }
    invariant every path, index in index_of {
      index < count and merged[index].is_folder and merged[index].path == path
    }

    invariant every index in 0..count {
      if merged[index].is_folder { index_of.get(merged[index].path) == index }
    }

    invariant every done in given[..at] { is_kept(done, merged[..count]) }
    invariant every kept in merged[..count] { kept.is_made_of(given) }

    index = if merged[at].is_folder {
      index_of.get_or_insert(merged[at].path, count)
    } else {
      count
    }

    if index == count {
      merged.swap(count, at)
      count += 1
    } else {
      repeat = copy merged[at]
      merged[index].note_all(repeat)
      merged[index].gap = merged[index].gap else repeat.gap
    }
  }

  merged.truncate(count)
  merged
}
