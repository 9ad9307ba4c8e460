// What the survey learned about each file and folder.
import system { FileTime, FsError }
import ./finder { Weight }
import ./numbers { NumberId }

// Why the whole survey ended early.
pub table Stop | reason: Str {
  bytes        | "the survey reached --max-bytes"
  entries      | "the survey reached --max-entries"
  numbers      | "the survey reached --max-numbers"
  time         | "the survey reached --max-time"
  signal       | "the survey was interrupted"
}

// Why a location wasn't checked in full.
pub type Gap =
  | not_text
  | encoded_parts
  | too_long
  | link
  | special_file
  | other_disk
  | too_deep
  | changed
  | failed(FsError)
  | stopped(Stop)

// A signal cancels the survey, so the call that it interrupts fails through no fault of the file's.
pub fn Gap.of_failure(reason: FsError) -> Gap {
  if reason is :canceled { :stopped(:signal) } else { :failed(reason) }
}

// The strongest sighting of one number in one location.
pub data Finding { kind: Size, weight: Weight }

// A folder's findings are the numbers in its name. `layout` is that of the first table in which a
// file has a number. `gap` has no default, so that nothing counts as checked by omission.
pub data Location {
  path: Text,
  is_folder: Bool,
  gap: Gap?,
  findings: Map<NumberId, Finding> = Map(),
  layout: Text? = none,
  details: FileDetails? = none,
}

pub data FileDetails { size: Int, modified: FileTime }

// Whether each of the other's numbers is here, with at least the same weight.
pub spec fn Location.keeps_findings(self, other: Location) -> Bool {
  every id, finding in other.findings {
    @findings.get(id) is some(kept) and Int(kept.weight) >= Int(finding.weight)
  }
}

pub fn Location.note(edit self, number: NumberId, finding: Finding) {
  // A repeat adds nothing to the count, and never weakens what's known.
  claim @findings.size == (old @findings).size + if (old @findings).has(number) { 0 } else { 1 }
  claim @findings.get(number) is some(kept) and Int(kept.weight) >= Int(finding.weight)
  claim @keeps_findings(old self)

  // No finding is made up.
  claim every id, after in @findings {
    (old @findings).get(id) == after or (id == number and after == finding)
  }

  edit kept = @findings.get_or_insert(number, finding)
  if Int(finding.weight) > Int(kept.weight) { kept = finding }
}

pub fn Location.note_all(edit self, other: Location) {
  claim @keeps_findings(old self) and @keeps_findings(other)
  claim every id, kept in @findings {
    (old @findings).get(id) == kept or other.findings.get(id) == kept
  }

  for number, finding in other.findings { @note(number, finding) }
}
