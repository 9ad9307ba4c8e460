// Adds --where to the plain model of a survey.
import server/scenarios { CommandResult }
import ../main { run_survey, visa_section }
import ../report { Unit }
import ./model {
  Number, Place, StrayFile, StrayFiles, Wording, as_searched, final_strength, strays_in,
  write_strays,
}

// An occurrence in a name has no line.
data Occurrence { location: Text, number: Number, line: Int?, reason: Str }

table reason_of(wording: Wording, is_valid: Bool) -> Str? {
  :named    | true  => "named"
  :named    | false => "wrong check digit"
  :plain    | true  => "unnamed"
  :harmless | true  => "looks harmless"
  _         | false => none
}

const walk_order: List<Place> = [:top, :numbered, :similar_name, :notes, :same_name, :staff]

// Those that could become places, in the order that they're found.
fn occurrences_in(files: [StrayFile]) -> List<Occurrence> {
  var found = List<Occurrence>()
  for place in walk_order {
    folder = "{place.shown}/"
    if place is :numbered and files.any(file => file.place == place) {
      found.push(Occurrence { location: folder, number: :second, line: none, reason: "unnamed" })
    }

    for index, file in files {
      if file.place != place or file.format is :pdf { continue }
      for at, line in file.lines {
        if place.has_ids and not line.number.is_passport { continue }
        reason = reason_of(line.wording, line.number.is_valid) else continue
        found.push(Occurrence {
          location: "{folder}{index}{file.suffix.text}",
          number: line.number,
          line: 2 * at + 1,
          reason,
        })
      }
    }
  }

  found
}

// A blank line follows each number, so there are no ranges.
fn model_rows(files: [StrayFile], limit: Int, location: Str) -> List<Text> {
  strays = strays_in(files, :file)
  var lines_of = Map<Text, List<Int?>>(), is_cut = false
  for index, each in occurrences_in(files) {
    if each.location != location { continue }
    if index >= limit {
      is_cut = true
    } else if final_strength(strays, location, each.number) >= 2 {
      kind = if each.number.is_passport { "passport" } else { "national ID" }
      lines_of.get_or_insert("{kind}, {each.reason}", []).push(each.line)
    }
  }

  rows = lines_of.map((ending, lines) => match lines {
    [none] => "its name: {ending}"
    [some(line)] => "line {line}: {ending}"
    else => "lines {lines.map(line => "{line else 0}").join(", ")}: {ending}"
  })

  if is_cut { rows + ["there may be more"] } else { rows }
}

// Splits a report into its entries, each with its path and its text, and all that follows them.
fn entries_of(report: Str) -> (List<(Text, Text)>, Text) {
  body = report.strip_prefix("Cleanup list\n") else return ([], report)
  list = body.cut_text("\n\n").0
  var entries = List<(Text, Text)>()
  for line in list.lines() {
    if not line.starts_with("     ") { entries.push((line.cut_text(". ").1 else "", "")) }
    entries[entries.size - 1].1.add("{line}\n")
  }

  (entries, body[list.size + 1..])
}

type PlaceLimit = Int where 1 <= it <= 16

test "--where adds the model's rows, and changes nothing else" (
  files: StrayFiles,
  unit: Unit,
  max_places: PlaceLimit?,
  skips_logs: Bool,
) with scenarios {
  visa_section.run(() => {
    write_strays(files)
    searched = as_searched(files, skips_logs)
    skip = if skips_logs { "--skip log" } else { "" }
    plain = run_survey("--by {unit.name} {skip}")
    listed = entries_of(run_survey(skip).stdout).0.map(entry => entry.0)
    limit = max_places else 2_000_000

    (entries, rest) = entries_of(plain.stdout)
    var expected = if entries.is_empty() { "" } else { "Cleanup list\n" }
    for (path, text) in entries {
      expected.add(text)
      for row in model_rows(searched, limit, path) { expected.add("     {row}\n") }
      for file in listed {
        if unit is :file or file == path or "{file.cut_last('/').0}/" != path { continue }
        expected.add("     {file}\n")
        for row in model_rows(searched, limit, file) { expected.add("       {row}\n") }
      }
    }

    options = "--by {unit.name} {skip} {max_places.map(count => "--max-places {count}") else ""}"
    expect run_survey("{options} --where") == CommandResult { ..plain, stdout: expected + rest }
    expect run_survey(options) == plain
  })
}
