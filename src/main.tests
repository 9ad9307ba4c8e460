// These tests run the real main on a simulated machine.
import sim
import server/scenarios { CommandResult, run_command, start_command, write_file }

const office = """
  \{
    "kinds": [
      \{"name": "passport", "shapes": ["@ #### ####"], "check": "icao", "words": ["passport"],
       "approved": ["share/cases"]},
      \{"name": "national ID", "shapes": ["###-###-###"], "check": "luhn", "words": ["ID"],
       "approved": ["share/cases", "share/staff"]}
    ],
    "harmless_words": ["invoice"]
  }
  """

fn in_office(scene: fn()) {
  scenarios.run(
    main,
    autostart: false,
    files: [
      ("office.json", office),
      ("share/cases/a", "P12345671"),
      ("share/staff/a", "046454286"),
    ],
    scene,
  )
}

fn run_survey(options: Str = "") -> CommandResult {
  run_command("--rules office.json share {options}")
}

// The simulated clock's time isn't the subject of these tests.
fn without_times(report: Str) -> Text {
  report.lines().map(line => "{line.cut_text(", modified").0}\n").join("")
}

test "the report ranks the stray files, and lists what it couldn't check" with scenarios {
  in_office(() => {
    write_file("share/a-repeats.txt", "P11111110 ".repeat(5))
    write_file("share/b.csv", "passport,invoice,ID\nP12345671,130692544,046454286\n")
    write_file("share/invoices.txt", "invoice 130692544")
    write_file("share/scan P76543219.pdf", "%PDF-1.7")
    result = run_survey()
    expect result.exit_code == 1 and result.stderr == ""
    expect without_times(result.stdout) == """
      Cleanup list
        1. share/b.csv
           2 numbers (2 likely): passport, national ID
           50 bytes
        2. share/a-repeats.txt
           1 number (1 possible): passport
           50 bytes
        3. share/scan ?????????.pdf
           1 number (1 possible): passport
           8 bytes

      Not checked in full
        share/scan ?????????.pdf: skipped, not a text file

      Summary
        Bytes read: 134
        Files read in full with nothing to remove: 2
        Numbers set aside as harmless: 1
        Approved folders left unread: 1
        Locations not checked in full: 1
        Result: 4 distinct numbers out of place

      """
  })
}

test "by folder, a number counts once however many of the folder's files have it" with scenarios {
  in_office(() => {
    for name in ["1", "2", "3"] { write_file("share/copies/{name}", "passport P12345671") }
    write_file("share/P11111110/a", "P76543219")
    expect run_survey("--by folder").stdout.starts_with("""
      Cleanup list
        1. share/?????????/
           2 numbers (2 possible): passport
        2. share/copies/
           1 number (1 likely): passport

      """)
  })
}

test "files from one export are reported together" with scenarios {
  in_office(() => {
    write_file("share/export.csv", "name,passport,fee\nA,P12345671,1\nB,P76543219,1\nC,P11111110,1")
    write_file("share/page2.tsv", "Name\tPassport\tFee\nD\tP22222225\t1")
    write_file("share/pasted.txt", "p11111110\np12345671\np76543219\n")
    expect run_survey().stdout.contains("""
      Probably from one export
        share/export.csv
        share/pasted.txt: 3 of its 3 numbers are also in share/export.csv
        share/page2.tsv: it has the same column headings as share/export.csv

      """)
  })
}

test "only a complete survey is clean" with scenarios {
  in_office(() => {
    write_file("share/notes.txt", "nothing to see")
    expect run_survey().exit_code == 0 and run_survey().stdout.ends_with("Result: clean\n")

    result = run_survey(
      each("--max-bytes 20", "--max-file-bytes 10", "--max-entries 2", "--max-time 0s", "missing")
    )

    expect result.exit_code == 3 and not result.stdout.contains("clean")
    expect result.stdout.contains("Not checked in full\n")
  })
}

test "each limit holds for all the folders together, and the report names it" with scenarios {
  in_office(() => {
    for folder in ["one", "two"] { write_file("{folder}/a", "P12345671\nP76543219\n") }
    (option, bytes_read, reason) = each(
      ("--max-bytes 30", 30, "two/a: unfinished, the survey reached --max-bytes"),
      ("--max-file-bytes 15", 30, "two/a: partly read, it's longer than --max-file-bytes"),
      ("--max-entries 1", 20, "two/: unfinished, the survey reached --max-entries"),
      ("--max-numbers 3", 40, "two/a: unfinished, the survey reached --max-numbers"),
      ("--max-time 0s", 0, "two/: unfinished, the survey reached --max-time"),
    )

    report = run_command("--rules office.json one two {option}").stdout
    expect report.contains("  {reason}\n") and report.contains("Bytes read: {bytes_read}\n")
  })
}

test "an interrupted survey reports what it found, or that it's incomplete" with scenarios {
  in_office(() => {
    write_file("share/z/z", "passport P12345671")
    process = start_command("--rules office.json share")
    _ = sim.pause_at_file_operation(
      each(10..70),
      1m,
      () => process.wait_for_exit(1m),
      _ => process.signal(:int),
    )

    code = process.wait_for_exit(1m)
    if process.stdout().contains("1. share/z/z") {
      expect code == 1
    } else {
      expect code == 3 and process.stdout().contains("the survey was interrupted")
    }
  })
}

test "a file that's moved during the survey doesn't leave it clean" with scenarios {
  in_office(() => {
    write_file("share/z", "passport P12345671")
    write_file("share/a", "")
    operation = each(1..=50)

    // The number moves from a file that may not have been read yet to one that may have been.
    (result, moved) = sim.pause_at_file_operation(
      operation,
      1m,
      () => run_survey(),
      _ => {
        write_file("share/0", "passport P12345671")
        scenarios.remove_file("share/z")
      },
    )

    if operation == 50 { expect moved is none }
    expect result.exit_code is 1 | 3
  })
}

table Separator | text: Str {
  nothing       | ""
  underscore    | "_"
  slash         | "/"
  new_line      | "\n"
  invisible     | "\u{200b}"
  question      | "?"
}

test "a number doesn't show, however a path spells it" (separators: [Separator; 9], is_lower: Bool)
    with scenarios {
  in_office(() => {
    var path = "share/x"
    for index, symbol in (if is_lower { "p12345671" } else { "P12345671" }).bytes {
      path.add("{separators[index].text}{Char(symbol)}")
    }

    write_file(path, "passport P12345671")
    result = run_survey()
    expect result.exit_code == 1
    expect not result.stdout.bytes.filter(byte => byte.is_digit()).contains("12345671")
  })
}

test "a bad command line is refused without repeating a number" with scenarios {
  in_office(() => {
    result = run_command(
      each(
        "--rules office.json",
        "--rules P12345671.json share",
        "--rules office.json --P12345671 share",
        "--rules office.json --max-bytes P12345671 share",
        "--rules office.json --max-file-bytes P12345671 share",
        "--rules office.json --max-entries 0 share",
      )
    )

    expect result.exit_code == 2 and result.stdout == ""
    expect result.stderr.starts_with("survey: ") and not result.stderr.contains("12345671")
  })
}

test "a mistake in the rules is refused" with scenarios {
  in_office(() => {
    (right, wrong, message) = each(
      ("\"approved\"", "\"aproved\"", "aproved"),
      ("icao", "iaco", "check"),
      ("###-###-###", "###--###", "kinds[1].shapes[0]"),
      ("share/staff", "share/stuff", "kinds[1].approved[1]"),
    )

    write_file("office.json", office.replace(right, wrong))
    result = run_survey()
    expect result.exit_code == 2 and result.stdout == ""
    expect result.stderr.contains(message)
  })
}

const notes_office = """
  \{
    "kinds": [
      \{"name": "passport", "shapes": ["@ #### ####"], "check": "icao", "words": ["passport"]},
      \{"name": "national ID", "shapes": ["###-###-###"], "check": "luhn", "words": ["national ID"]}
    ],
    "harmless_words": ["invoice", "order", "receipt", "phone", "passport fee"]
  }
  """

// Surveys a folder with this one file, and expects the whole report. With no `listed`, it's clean.
fn expect_report(name: Str, text: Str, listed: Str?, set_aside: Int) {
  var report = "", result = "clean"
  if listed is some(numbers) {
    report = "Cleanup list\n  1. share/\n     {numbers}\n\n"
    result = "{numbers.cut_text(" (").0.replace(" ", " distinct ")} out of place"
  }

  report.add("""
    Summary
      Bytes read: {text.size}
      Files read in full with nothing to remove: {Int(listed is none)}
      Numbers set aside as harmless: {set_aside}
      Approved folders left unread: 0
      Locations not checked in full: 0
      Result: {result}

    """)

  scenarios.run(main, autostart: false, files: [("office.json", notes_office)], () => {
    write_file("share/{name}", text)
    expect run_survey("--by folder")
      == CommandResult { exit_code: if listed is none { 0 } else { 1 }, stdout: report }
  })
}

const one_possible_passport = "1 number (1 possible): passport"

test "a note that calls a number a passport isn't clean, whatever comes first" with scenarios {
  expect_report("note.txt", "Phone call: P12345671 is her passport\n", one_possible_passport, 0)
  expect_report(
    "note.txt",
    "Receipt of P12345671 passport confirmed\nInvoice for P76543219 (passport)\n"
      + "Invoice paid for 046454286, national ID seen\n",
    "3 numbers (3 possible): passport, national ID",
    set_aside: 0,
  )
}

test "nor is a table's remark or a file's name that does" with scenarios {
  calls = "name,notes,invoice\nAnn,Phone call: P12345671 is her passport,046454286\n"
  expect_report("calls.csv", calls, one_possible_passport, set_aside: 1)
  expect_report("Receipt P12345671 passport.txt", "nothing here\n", one_possible_passport, 0)
}

test "nor is a folder's name" with scenarios {
  in_office(() => {
    write_file("share/Invoice_P12345671_passport/a", "")
    result = run_survey()
    expect result.exit_code == 1
    expect result.stdout.contains(
      "1. share/Invoice_?????????_passport/\n     {one_possible_passport}"
    )
  })
}

test "a kind's word reaches back eight words" with scenarios {
  expect_report(
    "note.txt",
    "Order P12345671 one two three four five six seven passport\n"
      + "Order P76543219 one two three four five six seven eight passport\n",
    one_possible_passport,
    set_aside: 1,
  )
}

test "an invoice number that no word for its kind reaches is clean" with scenarios {
  expect_report(
    "note.txt",
    "invoice 046454286 for a passport\ninvoice P12345672 is her passport\n"
      + "invoice P76543219 passport fee\ninvoice P11111110\npassport desk is closed\n",
    listed: none,
    set_aside: 3,
  )
}

test "a word between two numbers goes to the later one if it has the shape" with scenarios {
  expect_report(
    "note.txt",
    "Phone call: P12345671 is her passport, fee on invoice 046454286\n"
      + "Ann says P76543219 is her passport, fee on invoice 130692544\n",
    "2 numbers (1 likely, 1 possible): passport",
    set_aside: 2,
  )

  expect_report(
    "note.txt",
    "invoice 046454286, national ID 130692544\n",
    "1 number (1 likely): national ID",
    set_aside: 1,
  )
}
