// Compares whole surveys with a plain model. It sees what each file was made of, and shares no code
// with the program.
import server/scenarios { run_command, write_file }
import ../main { visa_section }
import ../report { Unit }

pub table Place | path: Str           | shown: Str          | has_passports: Bool | has_ids: Bool {
  top           | "share"             | "share"             | false               | false
  notes         | "share/notes"       | "share/notes"       | false               | false
  same_name     | "share/notes/cases" | "share/notes/cases" | false               | false
  similar_name  | "share/cases-old"   | "share/cases-old"   | false               | false
  numbered      | "share/P76543219"   | "share/?????????"   | false               | false
  cases         | "share/cases/2026"  | "share/cases/2026"  | true                | true
  staff         | "share/staff/2026"  | "share/staff/2026"  | false               | true
}

pub table Number | text: Str     | is_passport: Bool | is_valid: Bool {
  first          | "P 1234 5671" | true              | true
  second         | "P 7654 3219" | true              | true
  mistyped       | "P 1234 5672" | true              | false
  id             | "130 692 544" | false             | true
}

pub type Spelling = joined | spaced | dashed | lower_case | full_width | arabic | invisible_gaps
pub type Wording = named | plain | harmless
pub type Format = text | pdf

// `is_log` says whether `--skip log` leaves out a file whose name ends this way.
pub table Suffix | text: Str  | is_log: Bool {
  bare           | ""         | false
  log            | ".log"     | true
  upper_case     | ".old.LOG" | true
  not_last       | ".log.txt" | false
  no_dot         | "log"      | false
}

pub data Line { number: Number, spelling: Spelling, wording: Wording }
pub type Lines = List<Line> where it.size <= 5
pub data StrayFile { place: Place, lines: Lines, format: Format, suffix: Suffix }
pub type StrayFiles = List<StrayFile> where it.size <= 6

// With `--skip log`, a log gives no numbers.
pub fn as_searched(files: [StrayFile], skips_logs: Bool) -> List<StrayFile> {
  files.map(file => StrayFile {
    ..file,
    lines: if skips_logs and file.suffix.is_log { [] } else { file.lines },
  })
}

fn Line.text(self) -> Text {
  word = match @wording {
    :named => if @number.is_passport { "passport" } else { "ID" }
    :plain => "Ann"
    :harmless => "invoice"
  }

  spaced = @number.text
  digits = match @spelling {
    :joined => spaced.replace(" ", "")
    :spaced => "{spaced}"
    :dashed => spaced.replace(" ", "\u{2011}")
    :lower_case => spaced.lower_ascii().replace(" ", ".")
    :full_width => with_digits_from(0xff10, spaced.replace("P", "Ｐ"))
    :arabic => with_digits_from(0x660, spaced)
    :invisible_gaps => spaced.replace("4", "4\u{200b}")
  }

  "{word} {digits}\n\n"
}

fn with_digits_from(zero: u32, text: Str) -> Text {
  var written = ""
  for char in text.chars {
    digit = char.to_digit(10).map(value => Char.of(zero + u32(value)) else panic("not a digit"))
    written.push_char(digit else char)
  }

  written
}

// A strength is 0 if the number is ignored, 1 if it's set aside, 2 if possible and 3 if likely.
table strength_of(wording: Wording, is_valid: Bool) -> Int {
  :named    | true  => 3
  :named    | false => 2
  :plain    | true  => 2
  :harmless | true  => 1
  _         | false => 0
}

pub data Seen { location: Text, number: Number, strength: Int }

// The numbers outside their approved folders, each under the path that it's ranked by.
pub fn strays_in(files: [StrayFile], unit: Unit) -> List<Seen> {
  var strays = List<Seen>()
  for index, file in files {
    folder = "{file.place.shown}/"
    if file.place is :numbered {
      strays.push(Seen { location: folder, number: :second, strength: 2 })
    }

    if file.format is :pdf { continue }
    for line in file.lines {
      if (if line.number.is_passport { file.place.has_passports } else { file.place.has_ids }) {
        continue
      }

      strays.push(Seen {
        location: if unit is :folder { folder } else { "{folder}{index}{file.suffix.text}" },
        number: line.number,
        strength: strength_of(line.wording, line.number.is_valid),
      })
    }
  }

  strays
}

// A number that's likely anywhere moves up a row.
pub fn final_strength(strays: [Seen], location: Str, number: Number) -> Int {
  sightings = strays.filter(seen => seen.number == number)
  here = sightings.filter(seen => seen.location == location).map(seen => seen.strength).max() else 0
  if here is 1 | 2 and sightings.any(seen => seen.strength == 3) { here + 1 } else { here }
}

pub data Row { location: Text, numbers: List<Number>, likely: Int }

fn rows_for(strays: [Seen]) -> List<Row> {
  Set.of(strays.map(seen => seen.location))
    .keys()
    .map(location => Row {
      location,
      numbers: Number.all.filter(number => final_strength(strays, location, number) >= 2),
      likely: Number.all.count(number => final_strength(strays, location, number) == 3),
    })
    .filter(row => not row.numbers.is_empty())
}

fn Row.text(self) -> Text {
  possible = @numbers.size - @likely
  var counts = List<Text>(), kinds = List<Text>()
  if @likely > 0 { counts.push("{@likely} likely") }
  if possible > 0 { counts.push("{possible} possible") }
  if @numbers.any(number => number.is_passport) { kinds.push("passport") }
  if @numbers.has(:id) { kinds.push("national ID") }
  total = @numbers.size.with_noun("number", "numbers")
  "{@location}\n     {total} ({counts.join(", ")}): {kinds.join(", ")}\n"
}

// The spec leaves the order of a complete tie open, so each row is looked for among its equals.
pub fn expect_ranked(report: Str, rows: [Row]) {
  for row in rows {
    ahead = rows.count(other => (other.numbers.size, other.likely) > (row.numbers.size, row.likely))
    tied = rows.count(other => (other.numbers.size, other.likely) == (row.numbers.size, row.likely))
    expect any rank in ahead + 1..=ahead + tied { report.contains("  {rank}. {row.text()}") }
  }

  expect not report.contains("  {rows.size + 1}. ")
}

pub fn write_strays(files: [StrayFile]) {
  for index, file in files {
    head = if file.format is :pdf { "%PDF-1.7\n" } else { "" }
    write_file(
      "{file.place.path}/{index}{file.suffix.text}",
      head + file.lines.map(line => line.text()).join(""),
    )
  }
}

test "a survey agrees with a plain model" (
  files: StrayFiles,
  unit: Unit,
  has_overlap: Bool,
  skips_logs: Bool,
) with scenarios {
  visa_section.run(() => {
    write_strays(files)

    // Naming some folders again, and first, changes nothing.
    roots = if has_overlap { files.map(file => "{file.place.path}/ ").join("") } else { "" }
    skip = if skips_logs { "--skip log " } else { "" }
    result = run_command("--rules office.json --by {unit.name} {skip}{roots}share")
    rows = rows_for(strays_in(as_searched(files, skips_logs), unit))
    expect_ranked(result.stdout, rows)

    var gaps = 0, left_out = 0
    for index, file in files {
      is_left_out = skips_logs and file.suffix.is_log and file.place is not :cases
      is_skipped = file.format is :pdf and file.place is not :cases and not is_left_out
      path = "{file.place.shown}/{index}{file.suffix.text}"
      expect result.stdout.contains("  {path}: skipped") == is_skipped
      gaps += Int(is_skipped)
      left_out += Int(is_left_out)
    }

    distinct = Set.of(rows.flat_map(row => row.numbers)).size
    (exit_code, verdict) = if distinct > 0 {
      (1, "{distinct.with_noun("distinct number", "distinct numbers")} out of place")
    } else if gaps + left_out > 0 {
      (3, "no stray numbers were seen, but the survey is incomplete")
    } else {
      (0, "clean")
    }

    expect result.exit_code == exit_code and result.stderr == ""
    expect result.stdout.ends_with("not checked in full: {gaps}\n  Result: {verdict}\n")
    expect result.stdout.contains("--skip") == skips_logs
    expect result.stdout.contains("  Files left out by --skip: {left_out}\n  Locations")
      == skips_logs
  })
}
