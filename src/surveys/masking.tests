// Tests that no number shows in the report.
import server/scenarios { write_file }
import ../main { Office, Summary, reported, run_survey, survey_by_folder, visa_section }

table Separator | text: Str {
  nothing       | ""
  underscore    | "_"
  slash         | "/"
  new_line      | "\n"
  invisible     | "\u{200b}"
  question      | "?"
}

test "a number doesn't show, however a path spells it" (separators: [Separator; 9], is_lower: Bool)
    with scenarios {
  visa_section.run(() => {
    var path = "share/x"
    for index, symbol in (if is_lower { "p12345671" } else { "P12345671" }).bytes {
      path.add("{separators[index].text}{Char(symbol)}")
    }

    write_file(path, "passport P12345671")
    result = run_survey()
    expect result.exit_code == 1
    expect not result.stdout.bytes.filter(byte => byte.is_digit()).contains("12345671")
  })
}

test "line numbers that spell a number are masked" with scenarios {
  log = List
    .filled_by(28, index => if index + 1 is 1 | 3 | 5 | 10 | 12 | 28 {
      "see 135101228\n"
    } else {
      "no\n"
    })
    .join("")
  sections = """
    Cleanup list
      1. share/
         1 number (1 possible): national ID
         share/log.txt
           lines ?, ?, ?, ??, ??, ??: national ID, unnamed
    """
  summary = Summary { bytes: 150, outcome: :found(1) }
  expect survey_by_folder("--where", [("log.txt", log)]) == reported(sections, summary)
}

test "rows don't unmask a number that two lines spell without them" with scenarios {
  rules = `{"kinds": [{"name": "form 1", "shapes": ["##@@@"]}]}`
  Office { rules }.run(() => {
    write_file("share/a/a", "12sha")
    write_file("share/b/a", "12sha")
    first = "Cleanup list\n  1. share/a/\n     1 number (1 possible): form ?\n"
    rows = "     share/a/a\n       line 1: form 1, unnamed\n"
    second = "  ?. ???re/b/\n"
    expect run_survey("--by folder").stdout.starts_with(first + second)
    expect run_survey("--by folder --where").stdout.starts_with(first + rows + second)
  })
}
