// Helpers that run the real main on a simulated machine, and tests of what it refuses. The tests of
// whole surveys are in surveys/, by subject.
import server/scenarios { CommandResult, run_command, write_file }

pub const plain_rules = """
  \{
    "kinds": [
      \{"name": "passport", "shapes": ["@ #### ####"], "check": "icao", "words": ["passport"]},
      \{"name": "national ID", "shapes": ["###-###-###"], "check": "luhn", "words": ["national ID"]}
    ],
    "harmless_words": ["invoice", "order", "receipt", "phone", "passport fee"]
  }
  """

const approving_rules = """
  \{
    "kinds": [
      \{"name": "passport", "shapes": ["@ #### ####"], "check": "icao", "words": ["passport"],
       "approved": ["share/cases"]},
      \{"name": "national ID", "shapes": ["###-###-###"], "check": "luhn", "words": ["ID"],
       "approved": ["share/cases", "share/staff"]}
    ],
    "harmless_words": ["invoice"]
  }
  """

// What a simulated machine starts with. The files' paths are below share/.
pub data Office { rules: Str, files: [(Str, Str)] = [] }

// Every kind is approved in share/cases, and national IDs in share/staff too.
pub const visa_section = Office {
  rules: approving_rules,
  files: [("cases/a", "P12345671"), ("staff/a", "046454286")],
}

pub fn Office.run(self, scene: fn()) {
  scenarios.run(main, autostart: false, files: [("office.json", @rules)], () => {
    for (path, text) in @files { write_file("share/{path}", text) }
    scene()
  })
}

pub fn run_survey(options: Str = "") -> CommandResult {
  run_command("--rules office.json share {options}")
}

// Surveys an office that has just these files. A report by folder has no dates, so a test can
// expect all of it.
pub fn survey_by_folder(
  options: Str,
  files: [(Str, Str)],
  rules: Str = plain_rules,
) -> CommandResult {
  var result = CommandResult {}
  Office { rules, files }.run(() => { result = run_survey("--by folder {options}") })
  result
}

// `found` has the count of distinct numbers that are out of place.
pub type Outcome = clean | incomplete | found(Int)

// The figures that end a report. `left_out` is none without --skip.
pub data Summary {
  bytes: Int,
  clean: Int = 0,
  set_aside: Int = 0,
  approved: Int = 0,
  left_out: Int? = none,
  gaps: Int = 0,
  outcome: Outcome,
}

pub fn Summary.text(self) -> Text {
  skip_line = @left_out.map(count => "  Files left out by --skip: {count}\n") else ""
  result = match @outcome {
    :clean => "clean"
    :incomplete => "no stray numbers were seen, but the survey is incomplete"
    :found(count) => "{count.with_noun("distinct number", "distinct numbers")} out of place"
  }

  """
    Summary
      Bytes read: {@bytes.with_commas()}
      Files read in full with nothing to remove: {@clean}
      Numbers set aside as harmless: {@set_aside}
      Approved folders left unread: {@approved}
    {skip_line}  Locations not checked in full: {@gaps}
      Result: {result}

    """
}

// How a survey ends if it prints these sections, a blank line and this summary.
pub fn reported(sections: Str, summary: Summary) -> CommandResult {
  exit_code = match summary.outcome {
    :clean => 0
    :found(_) => 1
    :incomplete => 3
  }

  head = if sections.is_empty() { "" } else { "{sections}\n\n" }
  CommandResult { exit_code, stdout: head + summary.text() }
}

// The simulated clock's time isn't the subject of these tests.
pub fn without_times(report: Str) -> Text {
  report.lines().map(line => "{line.cut_text(", modified").0}\n").join("")
}

// Surveys one file, and expects the whole report. With no `listed`, it's clean.
pub fn expect_report(name: Str, text: Str, listed: Str?, set_aside: Int) {
  summary = Summary { bytes: text.size, set_aside, outcome: :clean }
  expect survey_by_folder("", [(name, text)]) == match listed {
    none => reported("", Summary { ..summary, clean: 1 })
    some(numbers) => {
      count = numbers.cut(' ').0.to_int() else panic("it begins with the count")
      reported("{share_entry}{numbers}", Summary { ..summary, outcome: :found(count) })
    }
  }
}

pub const share_entry = "Cleanup list\n  1. share/\n     "
pub const one_possible_passport = "1 number (1 possible): passport"

test "a bad command line is refused without repeating a number" with scenarios {
  visa_section.run(() => {
    result = run_command(
      each(
        "--rules office.json",
        "--rules P12345671.json share",
        "--rules office.json --P12345671 share",
        "--rules office.json --max-bytes P12345671 share",
        "--rules office.json --max-file-bytes P12345671 share",
        "--rules office.json --max-entries 0 share",
        "--rules office.json --where --max-places 0 share",
        "--rules office.json --where --max-places P12345671 share",
        "--rules office.json --skip P12345671.* share",
      )
    )

    expect result.exit_code == 2 and result.stdout == ""
    expect result.stderr.starts_with("survey: ") and not result.stderr.contains("12345671")
  })
}

test "what isn't a list of endings is refused" with scenarios {
  option = each("--skip jpg,*.png", "--skip jpg,", "--skip=")
  expect survey_by_folder(option, [("note.txt", "passport P12345671\n")]) == CommandResult {
    exit_code: 2,
    stderr: "survey: --skip must be a list of endings, such as jpg,png,tar.gz\n",
  }
}

test "a mistake in the rules is refused" with scenarios {
  visa_section.run(() => {
    (right, wrong, message) = each(
      ("\"approved\"", "\"aproved\"", "aproved"),
      ("icao", "iaco", "check"),
      ("###-###-###", "###--###", "kinds[1].shapes[0]"),
      ("share/staff", "share/stuff", "kinds[1].approved[1]"),
      ("invoice", "I-797", "harmless_words[0]"),
    )

    write_file("office.json", visa_section.rules.replace(right, wrong))
    result = run_survey()
    expect result.exit_code == 2 and result.stdout == ""
    expect result.stderr.contains(message)
  })
}

test "a kind's word with a digit is refused" with scenarios {
  rules = plain_rules.replace(`["national ID"]`, `["national ID", "I-94"]`)
  files = [("note.txt", "The invoice is 046454286\n")]
  expect survey_by_folder("", files, rules) == CommandResult {
    exit_code: 2,
    stderr: "survey: in the rules, kinds[1].words[1] can't have a digit\n",
  }
}

test "so is an approved folder that's missing" with scenarios {
  rules = plain_rules.replace(`["passport"]`, `["passport"], "approved": ["share/casse"]`)
  expect survey_by_folder("", [("cases/a.txt", "passport P12345671\n")], rules) == CommandResult {
    exit_code: 2,
    stderr: "survey: in the rules, kinds[0].approved[0] can't be used: no such file or folder\n",
  }
}
