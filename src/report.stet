// Words the report. Paths are masked here, and main then masks every matched number in all of it.
import time
import ./cleanup {
  Item, Verdict, cleanup_list, due_verdict, folder_of, merge_by_folder, verdict_of,
}
import ./exports { group_by_export }
import ./locations { Gap, Location }
import ./names { plain_characters, printable_path }
import ./numbers { NumberId, Numbers }
import ./places { Places }
import ./rows { location_rows }
import ./rules { Rules }
import ./walk { Survey }

// `text` is the same with --where as without, and `additions` has the rows that go into it.
pub data Report { text: Text, additions: List<Addition>, verdict: Verdict }

// Lines to insert at the end of an entry. `at` counts bytes of the report's text.
pub data Addition { at: Size, lines: Text }

// What the cleanup list ranks.
pub type Unit = file | folder

// Whether the text ends with the words for this verdict. No two verdicts end alike.
pub spec fn states_verdict(text: [u8], verdict: Verdict) -> Bool {
  match verdict {
    :clean => text.ends_with("  Result: clean\n")
    :incomplete => text.ends_with("but the survey is incomplete\n")
    :numbers_found => text.ends_with(" out of place\n")
  }
}

pub fn write_report(survey: Survey, rules: Rules, unit: Unit) -> Report {
  claim result.verdict == due_verdict(survey.locations)
  claim states_verdict(result.text, result.verdict)
  claim spares_ending(result.additions, result.text)

  // What's printed as the cleanup list is that of the files, or of their folders if that was asked.
  claim cleanup_section.calls.size == 1
  claim before cleanup_section(ranked, listed, _, _) {
    identical(listed, cleanup_list(ranked)[..]) and match unit {
      :file => identical(ranked, survey.locations[..])
      :folder => identical(ranked, merge_by_folder(survey.locations)[..])
    }
  }

  items = cleanup_list(survey.locations)
  verdict = verdict_of(survey.locations, items)
  (ranking, additions) = match unit {
    :file => cleanup_section(survey.locations, items, rules, item => {
      survey.places.map(places => item_rows(survey.locations, item, places, rules)) else []
    })
    :folder => {
      folders = merge_by_folder(survey.locations)
      rows = survey.places.map(places => rows_by_folder(survey.locations, items, places, rules))
      cleanup_section(folders, cleanup_list(folders), rules, item => {
        copy (rows?.get(folders[item.location].path) else [])
      })
    }
  }

  sections = [
    ranking,
    exports_section(survey.locations, items, rules),
    gaps_section(survey.locations, rules),
    summary_section(survey, items, verdict),
  ]

  Report { text: sections.filter(section => not section.is_empty()).join("\n"), additions, verdict }
}

pub fn with_additions(text: [u8], additions: [Addition]) -> List<u8> {
  claim if spares_ending(additions, text) { result.ends_with(text[text.size - ending_size..]) }

  var whole = List<u8>(), from: Size = 0
  for addition in additions {
    whole.extend(text[from..addition.at])
    whole.extend(addition.lines)
    from = addition.at
  }

  whole.extend(text[from..])
  whole
}

// The next three are only here for main's proof that a report can't end in "clean" unless the
// survey is. `spares_ending` says that no row goes into the last `ending_size` bytes.
// `hide_numbers` is just `hide_in` with a claim that masking can't spell the word there, and the
// proof fails without it.
const ending_size = "clean\n".size

pub spec fn spares_ending(additions: [Addition], text: [u8]) -> Bool {
  text.size >= ending_size
    and every addition in additions { addition.at <= text.size - ending_size }
}

pub fn hide_numbers(text: [u8], numbers: Numbers) -> List<u8> {
  claim not numbers.appear_in(result) and numbers.is_masking_of(result, text)
  claim if result.ends_with("clean\n") { text.ends_with("clean\n") }

  numbers.hide_in(text)
}

fn counted(count: Int, noun: Str) -> Text {
  "{count.with_commas()} {noun}{if count == 1 { "" } else { "s" }}"
}

fn path_of(location: Location, rules: Rules) -> Text {
  slash = if location.is_folder and not location.path.ends_with("/") { "/" } else { "" }
  "{printable_path(rules, location.path).utf8_lossy()}{slash}"
}

fn cleanup_section(
  locations: [Location],
  items: [Item],
  rules: Rules,
  rows_of: fn(Item) -> List<Text>,
) -> (Text, List<Addition>) {
  claim every addition in result.1 { addition.at <= result.0.size }

  if items.is_empty() { return ("", []) }
  var text = "Cleanup list\n", additions = List<Addition>()
  for rank, item in items {
    location = locations[item.location]
    text.add("  {rank + 1}. {path_of(location, rules)}\n")
    text.add("     {counted(item.numbers.size, "number")} ({certainty_of(item)}): ")
    text.add("{kinds_of(item, rules)}\n")

    // These tell apart two files whose names look the same once they're masked.
    if location.details is some(details) {
      date = time.date(details.modified.moment())
      text.add("     {counted(details.size, "byte")}, modified {date}\n")
    }

    lines = rows_of(item).map(row => "     {row}\n").join("")
    if not lines.is_empty() { additions.push(Addition { at: text.size, lines }) }
  }

  (text, additions)
}

fn item_rows(locations: [Location], item: Item, places: Places, rules: Rules) -> List<Text> {
  location_rows(locations[item.location], item.numbers, places, rules)
}

// Gives each folder's own rows, and then its files that are among `items`, each with its rows.
fn rows_by_folder(
  locations: [Location],
  items: [Item],
  places: Places,
  rules: Rules,
) -> Map<Text, List<Text>> {
  var rows = Map<Text, List<Text>>()
  var rank_of = Map<Size, Size>()
  for rank, item in items { rank_of[item.location] = rank }

  for index, location in locations {
    if not location.is_folder { continue }

    // One that's only listed for its files still has to say if it wasn't checked in full.
    counted = if rank_of.get(index) is some(rank) { items[rank].numbers } else { Map() }
    rows.get_or_insert(folder_of(location), [])
      .append(location_rows(location, counted, places, rules))
  }

  for item in items {
    file = locations[item.location]
    if file.is_folder { continue }
    edit below = rows.get_or_insert(folder_of(file), [])
    below.push(path_of(file, rules))
    for row in item_rows(locations, item, places, rules) { below.push("  {row}") }
  }

  rows
}

fn certainty_of(item: Item) -> Text {
  likely = "{item.likely_count.with_commas()} likely"
  possible = "{(item.numbers.size - item.likely_count).with_commas()} possible"
  if item.likely_count == 0 { return possible }
  if item.likely_count == item.numbers.size { likely } else { "{likely}, {possible}" }
}

fn kinds_of(item: Item, rules: Rules) -> Text {
  var names = List<Str>()
  for index, kind in rules.kinds {
    if item.numbers.any((_, finding) => finding.kind == index) { names.push(kind.name) }
  }

  plain_characters(names.join(", ")).utf8_lossy()
}

fn exports_section(locations: [Location], items: [Item], rules: Rules) -> Text {
  var groups = List<Text>()
  for export in group_by_export(locations, items) {
    var text = "Probably from one export\n"
    text.add("  {path_of(locations[items[export.first].location], rules)}\n")
    for link in export.links {
      item = items[link.item]
      source = path_of(locations[items[link.source].location], rules)
      evidence = match link.evidence {
        :shared_numbers(count) =>
          "{count.with_commas()} of its {counted(item.numbers.size, "number")} are also in"
        :same_headings => "it has the same column headings as"
      }

      text.add("  {path_of(locations[item.location], rules)}: {evidence} {source}\n")
    }

    groups.push(text)
  }

  groups.join("\n")
}

fn gaps_section(locations: [Location], rules: Rules) -> Text {
  var lines = List<Text>()
  for location in locations {
    reason = explain(location.gap else continue) else continue
    lines.push("  {path_of(location, rules)}: {reason}\n")
  }

  if lines.is_empty() { return "" }
  lines.sort()
  "Not checked in full\n{lines.join("")}"
}

// Returns none for a gap that's only counted in the summary.
fn explain(gap: Gap) -> Text? {
  match gap {
    :left_out => none
    :not_text => "skipped, not a text file"
    :encoded_parts => "partly read, it has binary or encoded parts"
    :too_long => "partly read, it's longer than --max-file-bytes"
    :link => "skipped, links aren't followed"
    :special_file => "skipped, it's a pipe, a socket or a device"
    :other_disk => "skipped, it's another file system (name it to have it surveyed)"
    :too_deep => "skipped, it's nested too deeply (name it to have it surveyed)"
    :changed => "changed during the survey"
    :failed(reason) => "can't be read, {reason}"
    :stopped(stop) => "unfinished, {stop.reason}"
  }
}

fn summary_section(survey: Survey, items: [Item], verdict: Verdict) -> Text {
  claim states_verdict(result, verdict)

  listed = Set.of(items.map(item => item.location))
  var clean_files = 0, left_out = 0, gaps = 0
  for index, location in survey.locations {
    if location.gap is some(:left_out) {
      left_out += 1
    } else if location.gap is not none {
      gaps += 1
    } else if not location.is_folder and not listed.has(index) {
      clean_files += 1
    }
  }

  stray = Set.of(items.flat_map(item => item.numbers.keys()))
  var set_aside = Set<NumberId>()
  for location in survey.locations {
    for number, finding in location.findings {
      if finding.weight is :set_aside and not stray.has(number) { set_aside.add(number) }
    }
  }

  skip_line = if survey.skip is none {
    ""
  } else {
    "  Files left out by --skip: {left_out.with_commas()}\n"
  }

  result = match verdict {
    :clean => "clean"
    :incomplete => "no stray numbers were seen, but the survey is incomplete"
    :numbers_found => "{counted(stray.size, "distinct number")} out of place"
  }

  """
    Summary
      Bytes read: {survey.bytes_read.with_commas()}
      Files read in full with nothing to remove: {clean_files.with_commas()}
      Numbers set aside as harmless: {set_aside.size.with_commas()}
      Approved folders left unread: {survey.approved_folder_count.with_commas()}
    {skip_line}  Locations not checked in full: {gaps.with_commas()}
      Result: {result}

    """
}
