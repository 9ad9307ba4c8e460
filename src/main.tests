// These tests run the real main on a simulated machine.
import sim
import server/scenarios { CommandResult, run_command, start_command, write_file }
import ./samples { utf16 }

const plain_rules = """
  \{
    "kinds": [
      \{"name": "passport", "shapes": ["@ #### ####"], "check": "icao", "words": ["passport"]},
      \{"name": "national ID", "shapes": ["###-###-###"], "check": "luhn", "words": ["national ID"]}
    ],
    "harmless_words": ["invoice", "order", "receipt", "phone", "passport fee"]
  }
  """

const approving_rules = """
  \{
    "kinds": [
      \{"name": "passport", "shapes": ["@ #### ####"], "check": "icao", "words": ["passport"],
       "approved": ["share/cases"]},
      \{"name": "national ID", "shapes": ["###-###-###"], "check": "luhn", "words": ["ID"],
       "approved": ["share/cases", "share/staff"]}
    ],
    "harmless_words": ["invoice"]
  }
  """

// What a simulated machine starts with. The files' paths are below share/.
pub data Office { rules: Str, files: [(Str, Str)] = [] }

// Every kind is approved in share/cases, and national IDs in share/staff too.
pub const visa_section = Office {
  rules: approving_rules,
  files: [("cases/a", "P12345671"), ("staff/a", "046454286")],
}

pub fn Office.run(self, scene: fn()) {
  scenarios.run(main, autostart: false, files: [("office.json", @rules)], () => {
    for (path, text) in @files { write_file("share/{path}", text) }
    scene()
  })
}

pub fn run_survey(options: Str = "") -> CommandResult {
  run_command("--rules office.json share {options}")
}

// Surveys an office that has just these files. A report by folder has no dates, so a test can
// expect all of it.
fn survey_by_folder(options: Str, files: [(Str, Str)], rules: Str = plain_rules) -> CommandResult {
  var result = CommandResult {}
  Office { rules, files }.run(() => { result = run_survey("--by folder {options}") })
  result
}

// `found` has the count of distinct numbers that are out of place.
type Outcome = clean | incomplete | found(Int)

// The figures that end a report. `left_out` is none without --skip.
data Summary {
  bytes: Int,
  clean: Int = 0,
  set_aside: Int = 0,
  approved: Int = 0,
  left_out: Int? = none,
  gaps: Int = 0,
  outcome: Outcome,
}

fn Summary.text(self) -> Text {
  skip_line = @left_out.map(count => "  Files left out by --skip: {count}\n") else ""
  result = match @outcome {
    :clean => "clean"
    :incomplete => "no stray numbers were seen, but the survey is incomplete"
    :found(count) => "{count.with_noun("distinct number", "distinct numbers")} out of place"
  }

  """
    Summary
      Bytes read: {@bytes.with_commas()}
      Files read in full with nothing to remove: {@clean}
      Numbers set aside as harmless: {@set_aside}
      Approved folders left unread: {@approved}
    {skip_line}  Locations not checked in full: {@gaps}
      Result: {result}

    """
}

// How a survey ends if it prints these sections, a blank line and this summary.
fn reported(sections: Str, summary: Summary) -> CommandResult {
  exit_code = match summary.outcome {
    :clean => 0
    :found(_) => 1
    :incomplete => 3
  }

  head = if sections.is_empty() { "" } else { "{sections}\n\n" }
  CommandResult { exit_code, stdout: head + summary.text() }
}

// The simulated clock's time isn't the subject of these tests.
fn without_times(report: Str) -> Text {
  report.lines().map(line => "{line.cut_text(", modified").0}\n").join("")
}

test "the report ranks the stray files, and lists what it couldn't check" with scenarios {
  visa_section.run(() => {
    write_file("share/a-repeats.txt", "P11111110 ".repeat(5))
    write_file("share/b.csv", "passport,invoice,ID\nP12345671,130692544,046454286\n")
    write_file("share/invoices.txt", "invoice 130692544")
    write_file("share/scan P76543219.pdf", "%PDF-1.7")
    result = run_survey()
    expect result.exit_code == 1 and result.stderr == ""
    summary = Summary {
      bytes: 134,
      clean: 2,
      set_aside: 1,
      approved: 1,
      gaps: 1,
      outcome: :found(4),
    }

    expect without_times(result.stdout) == """
      Cleanup list
        1. share/b.csv
           2 numbers (2 likely): passport, national ID
           50 bytes
        2. share/a-repeats.txt
           1 number (1 possible): passport
           50 bytes
        3. share/scan ?????????.pdf
           1 number (1 possible): passport
           8 bytes

      Not checked in full
        share/scan ?????????.pdf: skipped, not a text file

      {summary.text()}
      """
  })
}

test "by folder, a number counts once however many of the folder's files have it" with scenarios {
  visa_section.run(() => {
    for name in ["1", "2", "3"] { write_file("share/copies/{name}", "passport P12345671") }
    write_file("share/P11111110/a", "P76543219")
    expect run_survey("--by folder").stdout.starts_with("""
      Cleanup list
        1. share/?????????/
           2 numbers (2 possible): passport
        2. share/copies/
           1 number (1 likely): passport

      """)
  })
}

test "files from one export are reported together" with scenarios {
  visa_section.run(() => {
    write_file("share/export.csv", "name,passport,fee\nA,P12345671,1\nB,P76543219,1\nC,P11111110,1")
    write_file("share/page2.tsv", "Name\tPassport\tFee\nD\tP22222225\t1")
    write_file("share/pasted.txt", "p11111110\np12345671\np76543219\n")
    expect run_survey().stdout.contains("""
      Probably from one export
        share/export.csv
        share/pasted.txt: 3 of its 3 numbers are also in share/export.csv
        share/page2.tsv: it has the same column headings as share/export.csv

      """)
  })
}

test "only a complete survey is clean" with scenarios {
  visa_section.run(() => {
    write_file("share/notes.txt", "nothing to see")
    expect run_survey().exit_code == 0 and run_survey().stdout.ends_with("Result: clean\n")

    result = run_survey(
      each("--max-bytes 20", "--max-file-bytes 10", "--max-entries 2", "--max-time 0s", "missing")
    )

    expect result.exit_code == 3 and not result.stdout.contains("clean")
    expect result.stdout.contains("Not checked in full\n")
  })
}

test "each limit holds for all the folders together, and the report names it" with scenarios {
  visa_section.run(() => {
    for folder in ["one", "two"] { write_file("{folder}/a", "P12345671\nP76543219\n") }
    (option, bytes_read, reason) = each(
      ("--max-bytes 30", 30, "two/a: unfinished, the survey reached --max-bytes"),
      ("--max-file-bytes 15", 30, "two/a: partly read, it's longer than --max-file-bytes"),
      ("--max-entries 1", 20, "two/: unfinished, the survey reached --max-entries"),
      ("--max-numbers 3", 40, "two/a: unfinished, the survey reached --max-numbers"),
      ("--max-time 0s", 0, "two/: unfinished, the survey reached --max-time"),
    )

    report = run_command("--rules office.json one two {option}").stdout
    expect report.contains("  {reason}\n") and report.contains("Bytes read: {bytes_read}\n")
  })
}

test "an interrupted survey reports what it found, or that it's incomplete" with scenarios {
  visa_section.run(() => {
    write_file("share/z/z", "passport P12345671")
    process = start_command("--rules office.json share")
    _ = sim.pause_at_file_operation(
      each(10..70),
      1m,
      () => process.wait_for_exit(1m),
      _ => process.signal(:int),
    )

    code = process.wait_for_exit(1m)
    if process.stdout().contains("1. share/z/z") {
      expect code == 1
    } else {
      expect code == 3 and process.stdout().contains("the survey was interrupted")
    }
  })
}

test "a file that's moved during the survey doesn't leave it clean" with scenarios {
  visa_section.run(() => {
    write_file("share/z", "passport P12345671")
    write_file("share/a", "")
    operation = each(1..=50)

    // The number moves from a file that may not have been read yet to one that may have been.
    (result, moved) = sim.pause_at_file_operation(
      operation,
      1m,
      () => run_survey(),
      _ => {
        write_file("share/0", "passport P12345671")
        scenarios.remove_file("share/z")
      },
    )

    if operation == 50 { expect moved is none }
    expect result.exit_code is 1 | 3
  })
}

test "nor does a file that's rewritten between two reads" with scenarios {
  visa_section.run(() => {
    filler = "line\n".repeat(2_000)
    write_file("share/a", "{filler}P12345671\n")
    operation = each(1..=50)

    // The number moves to the part that may have been read, and the size stays the same.
    (result, rewritten) = sim.pause_at_file_operation(
      operation,
      1m,
      () => run_survey(),
      _ => {
        scenarios.wait(1s)
        write_file("share/a", "P12345671\n{filler}")
      },
    )

    if operation == 50 { expect rewritten is none }
    expect result.exit_code == 1 or result.stdout.contains("share/a: changed during the survey")
  })
}

table Separator | text: Str {
  nothing       | ""
  underscore    | "_"
  slash         | "/"
  new_line      | "\n"
  invisible     | "\u{200b}"
  question      | "?"
}

test "a number doesn't show, however a path spells it" (separators: [Separator; 9], is_lower: Bool)
    with scenarios {
  visa_section.run(() => {
    var path = "share/x"
    for index, symbol in (if is_lower { "p12345671" } else { "P12345671" }).bytes {
      path.add("{separators[index].text}{Char(symbol)}")
    }

    write_file(path, "passport P12345671")
    result = run_survey()
    expect result.exit_code == 1
    expect not result.stdout.bytes.filter(byte => byte.is_digit()).contains("12345671")
  })
}

test "a bad command line is refused without repeating a number" with scenarios {
  visa_section.run(() => {
    result = run_command(
      each(
        "--rules office.json",
        "--rules P12345671.json share",
        "--rules office.json --P12345671 share",
        "--rules office.json --max-bytes P12345671 share",
        "--rules office.json --max-file-bytes P12345671 share",
        "--rules office.json --max-entries 0 share",
        "--rules office.json --where --max-places 0 share",
        "--rules office.json --where --max-places P12345671 share",
        "--rules office.json --skip P12345671.* share",
      )
    )

    expect result.exit_code == 2 and result.stdout == ""
    expect result.stderr.starts_with("survey: ") and not result.stderr.contains("12345671")
  })
}

test "a mistake in the rules is refused" with scenarios {
  visa_section.run(() => {
    (right, wrong, message) = each(
      ("\"approved\"", "\"aproved\"", "aproved"),
      ("icao", "iaco", "check"),
      ("###-###-###", "###--###", "kinds[1].shapes[0]"),
      ("share/staff", "share/stuff", "kinds[1].approved[1]"),
      ("invoice", "I-797", "harmless_words[0]"),
    )

    write_file("office.json", visa_section.rules.replace(right, wrong))
    result = run_survey()
    expect result.exit_code == 2 and result.stdout == ""
    expect result.stderr.contains(message)
  })
}

// Surveys one file, and expects the whole report. With no `listed`, it's clean.
fn expect_report(name: Str, text: Str, listed: Str?, set_aside: Int) {
  summary = Summary { bytes: text.size, set_aside, outcome: :clean }
  expect survey_by_folder("", [(name, text)]) == match listed {
    none => reported("", Summary { ..summary, clean: 1 })
    some(numbers) => {
      count = numbers.cut(' ').0.to_int() else panic("it begins with the count")
      reported("{share_entry}{numbers}", Summary { ..summary, outcome: :found(count) })
    }
  }
}

const share_entry = "Cleanup list\n  1. share/\n     "
const one_possible_passport = "1 number (1 possible): passport"

test "a note that calls a number a passport isn't clean, whatever comes first" with scenarios {
  expect_report("note.txt", "Phone call: P12345671 is her passport\n", one_possible_passport, 0)
  expect_report(
    "note.txt",
    "Receipt of P12345671 passport confirmed\nInvoice for P76543219 (passport)\n"
      + "Invoice paid for 046454286, national ID seen\n",
    "3 numbers (3 possible): passport, national ID",
    set_aside: 0,
  )
}

test "nor is a table's remark or a file's name that does" with scenarios {
  calls = "name,notes,invoice\nAnn,Phone call: P12345671 is her passport,046454286\n"
  expect_report("calls.csv", calls, one_possible_passport, set_aside: 1)
  expect_report("Receipt P12345671 passport.txt", "nothing here\n", one_possible_passport, 0)
}

test "nor is a folder's name" with scenarios {
  visa_section.run(() => {
    write_file("share/Invoice_P12345671_passport/a", "")
    result = run_survey()
    expect result.exit_code == 1
    expect result.stdout.contains(
      "1. share/Invoice_?????????_passport/\n     {one_possible_passport}"
    )
  })
}

test "a kind's word reaches back eight words" with scenarios {
  expect_report(
    "note.txt",
    "Order P12345671 one two three four five six seven passport\n"
      + "Order P76543219 one two three four five six seven eight passport\n",
    one_possible_passport,
    set_aside: 1,
  )
}

test "an invoice number that no word for its kind reaches is clean" with scenarios {
  expect_report(
    "note.txt",
    "invoice 046454286 for a passport\ninvoice P12345672 is her passport\n"
      + "invoice P76543219 passport fee\ninvoice P11111110\npassport desk is closed\n",
    listed: none,
    set_aside: 3,
  )
}

test "a word between two numbers goes to the later one if it has the shape" with scenarios {
  expect_report(
    "note.txt",
    "Phone call: P12345671 is her passport, fee on invoice 046454286\n"
      + "Ann says P76543219 is her passport, fee on invoice 130692544\n",
    "2 numbers (1 likely, 1 possible): passport",
    set_aside: 2,
  )

  expect_report(
    "note.txt",
    "invoice 046454286, national ID 130692544\n",
    "1 number (1 likely): national ID",
    set_aside: 1,
  )
}

test "a form or a list that names a passport isn't clean, whatever is above it" with scenarios {
  text = each(
    "Payment:    invoice\nPassport:   P12345671\n",
    "Phone calls, Monday\nPassports:\nP12345671, Ann\n",
  )

  expect_report("note.txt", text, one_possible_passport, set_aside: 0)
}

test "an export keeps its headings past a title, a comment or a long note" with scenarios {
  headings = "name,notes,invoice,passport\n"
  above = each(
    "Passport applications,,,\n{headings}",
    "{headings}# page 2, invoice run\n",
    "{headings}Lee, Ann,will phone,,\n",
    "{headings}Ann,\"called\n\nno answer\",,\n",
  )

  expect_report("a.csv", "{above}Bo,,046454286,P12345672\n", one_possible_passport, set_aside: 1)
}

test "a remark in one row doesn't hide the numbers below it" with scenarios {
  text = each(
    "name,document\nAnn,will phone\nBo,P12345671\n",
    "\{\n  \"phone\": null,\n  \"documents\": [\n    \"P12345671\",\n    null\n  ]\n}\n",
  )

  expect_report("export.txt", text, one_possible_passport, set_aside: 0)
}

test "a file with a part that wasn't decoded isn't clean" with scenarios {
  visa_section.run(() => {
    write_file(
      "share/a",
      each(
        concat(["Content-Transfer-Encoding: quoted-printable\n\nher passport is P1234=\n5671\n"]),
        concat(["Content-Transfer-Encoding:\n base64\n\nUDEyMzQ1Njcx\n"]),
        concat([utf16("\u{feff}hi\n"), "passport P12345671\r\n"]),
      ),
    )

    result = run_survey()
    expect result.exit_code == 3
    expect result.stdout.contains("share/a: partly read, it has binary or encoded parts")
  })
}

test "nor is a UTF-16 file with a part that's out of step" with scenarios {
  visa_section.run(() => {
    calls = utf16("\u{feff}Calls\r\n")
    write_file(
      "share/a",
      each(
        concat([calls, "ok \r\n", utf16("passport P12345671")]),
        concat([calls, "ok \r\n", utf16("passport P12345671\r\n".repeat(1_000))]),
        concat([calls, utf16("\u{feff}passport P12345671", is_big_endian: true)]),
      ),
    )

    result = run_survey()
    expect result.exit_code == 3
    expect result.stdout.contains("share/a: partly read, it has binary or encoded parts")
  })
}

test "a plain line that leaves UTF-16 in step hides nothing" with scenarios {
  visa_section.run(() => {
    write_file("share/a", concat([
      utf16("\u{feff}Calls\r\n"),
      "ok\r\n",
      utf16("passport P12345671"),
    ]))
    result = run_survey()
    expect result.exit_code == 1 and not result.stdout.contains("Not checked in full")
  })
}

test "a number that's joined to more digits is listed, unless it's all hexadecimal" with scenarios {
  names = ["P12345671v2.txt", "20261103P76543219.txt", "case114P11111110.txt"]
  summary = Summary { bytes: 6, outcome: :found(3) }
  expect survey_by_folder("", names.map(name => (name, "x\n")))
    == reported("{share_entry}3 numbers (3 possible): passport", summary)
  expect_report(
    "note.txt",
    "q=%22P12345671%22\nsaved 046454286v2\nsum a3F130692544bc91e2d4a3f09c1b7e55\n"
      + "rate 0.271828188\n",
    "2 numbers (2 possible): passport, national ID",
    set_aside: 2,
  )
}

test "a harmless word doesn't reach past its sentence or its element" with scenarios {
  expect_report(
    "note.txt",
    "Paid the invoice. P12345671 is next\n\nDid she phone? P76543219\n\n"
      + "Paid the invoice.\nP11111110\n\nInvoice no. 046454286\n\nsee invoice?id=130692544\n",
    "3 numbers (3 possible): passport",
    set_aside: 2,
  )

  expect_report(
    "people.xml",
    "<phone>555</phone><number>P12345671</number>\n<phone/><number>P76543219</number>\n"
      + "<invoice>046454286</invoice>\n<td>Invoice</td><td>130692544</td>\n",
    "2 numbers (2 possible): passport",
    set_aside: 2,
  )
}

test "a harmless phrase doesn't run across a bracket, a colon or a dash" with scenarios {
  expect_report(
    "note.txt",
    "Phone call: P12345671 is her passport (fee paid)\nPassport: fee paid P76543219\n"
      + "Passport - fee paid P11111110\nPassport-fee 046454286\nInvoice: 130692544\n",
    "3 numbers (2 likely, 1 possible): passport",
    set_aside: 2,
  )
}

test "the last name of a folder on the command line is searched, and it's listed once"
    with scenarios {
  rules = plain_rules.replace(`"words"`, `"approved": ["cases"], "words"`)
  Office { rules }.run(() => {
    write_file("share/P12345671/a.txt", "P76543219\n")
    for path in ["other/P11111110/b.txt", "old/046454286/notes/c.txt", "cases/130692544/d.txt"] {
      write_file(path, "x\n")
    }

    folders = "./share/P12345671 share other/P11111110 old/046454286/notes cases/130692544"
    sections = """
      Cleanup list
        1. ./share/?????????/
           2 numbers (2 possible): passport
        2. other/?????????/
           1 number (1 possible): passport
      """
    summary = Summary { bytes: 14, clean: 2, approved: 1, outcome: :found(3) }
    expect run_command("--rules office.json --by folder {folders}") == reported(sections, summary)
  })
}

test "a ledger's subtitle only lists numbers with the shape of the kind it names" with scenarios {
  above = "date,invoice,amount\nPassport renewals\n"
  rows = "2026-11-03,046454286,80.00\n2026-11-04,P12345671,80.00\n2026-11-05,130692544,80.00\n"
  expect_report("ledger.csv", above + rows, one_possible_passport, set_aside: 2)
  expect_report("ledger.csv", above + "2026-11-03,046454286,80.00\n".repeat(2_000), none, 1)
}

test "a subtitle that looks like a second table's headings is taken for them" with scenarios {
  ledger = each(
    "invoice,amount\nPassport renewals, November\n046454286,80\n",
    "date,invoice,amount\nPassport renewals, November\nBy post, paid\n2026-11-03,046454286,80\n",
  )

  expect_report("ledger.csv", ledger, "1 number (1 possible): national ID", set_aside: 0)
}

test "a kind's word with a digit is refused" with scenarios {
  rules = plain_rules.replace(`["national ID"]`, `["national ID", "I-94"]`)
  files = [("note.txt", "The invoice is 046454286\n")]
  expect survey_by_folder("", files, rules) == CommandResult {
    exit_code: 2,
    stderr: "survey: in the rules, kinds[1].words[1] can't have a digit\n",
  }
}

test "--where ends each entry with its rows" with scenarios {
  visa_section.run(() => {
    write_file("share/b.csv", "ID,passport\n130692544,P12345671\n,P76543219\n\nsee P12345671\n")
    write_file("share/P11111110/invoice P12345671.txt", "invoice 271828188\nID 046454287\n")
    write_file("share/scan P76543219.pdf", "%PDF-1.7")
    expect without_times(run_survey("--where").stdout).starts_with("""
      Cleanup list
        1. share/b.csv
           3 numbers (3 likely): passport, national ID
           58 bytes
           column 1, line 2: national ID, named
           column 2, lines 2-3: passport, named
           line 5: passport, unnamed
        2. share/?????????/invoice ?????????.txt
           2 numbers (2 possible): passport, national ID
           31 bytes
           its name: passport, looks harmless
           line 2: national ID, wrong check digit
        3. share/scan ?????????.pdf
           1 number (1 likely): passport
           8 bytes
           its name: passport, unnamed
           there may be more
        4. share/?????????/
           1 number (1 possible): passport
           its name: passport, unnamed

      Not checked in full
      """)
  })
}

test "when the places run out, each later entry says that there may be more" with scenarios {
  visa_section.run(() => {
    for name in ["a", "b", "c"] { write_file("share/{name}", "P12345671\nP12345671\n") }
    entry = "\n     1 number (1 possible): passport\n     20 bytes\n     "
    expect without_times(run_survey("--where --max-places 3").stdout).starts_with("""
      Cleanup list
        1. share/a{entry}lines 1-2: passport, unnamed
        2. share/b{entry}line 1: passport, unnamed
           there may be more
        3. share/c{entry}there may be more

      Summary
      """)

    expect run_survey("--max-places 3") == run_survey()
  })
}

test "rows don't unmask a number that two lines spell without them" with scenarios {
  rules = `{"kinds": [{"name": "form 1", "shapes": ["##@@@"]}]}`
  Office { rules }.run(() => {
    write_file("share/a/a", "12sha")
    write_file("share/b/a", "12sha")
    first = "Cleanup list\n  1. share/a/\n     1 number (1 possible): form ?\n"
    rows = "     share/a/a\n       line 1: form 1, unnamed\n"
    second = "  ?. ???re/b/\n"
    expect run_survey("--by folder").stdout.starts_with(first + second)
    expect run_survey("--by folder --where").stdout.starts_with(first + rows + second)
  })
}

test "each place has the reason that it was weighed by, where it stands" with scenarios {
  diary = """
    Monday
    ask about P76543219
    her passport is P12345671
    his passport is P11111110, and passport P12345671 again
    lunch
    Phone call: P76543219 is her passport
    old passport P12345672
    see P12345672
    paid invoice 046454286
    passport p 1234 5671
    sent with order P12345671

    """

  sections = """
    Cleanup list
      1. share/
         4 numbers (2 likely, 2 possible): passport
         share/diary.txt
           line 2: passport, unnamed
           lines 3-4, 10: passport, named
           line 6: passport, disputed
           line 7: passport, wrong check digit
           line 11: passport, looks harmless
    """
  summary = Summary { bytes: 260, set_aside: 1, outcome: :found(4) }
  expect survey_by_folder("--where", [("diary.txt", diary)]) == reported(sections, summary)
}

test "a table's places have their columns, and lines end in CRLF or CR too" with scenarios {
  export = "name,passport,invoice,remarks\r\n"
    + "Ann,P12345671,046454286,none\r\n"
    + "Bob,P76543219,,national ID 130692544\r\n"
    + "Cy,P11111110,,\"called twice\r\n"
    + "see 271828188\"\r\n"
    + "Di,P12345671,,none\r\n"

  sections = """
    Cleanup list
      1. share/
         5 numbers (4 likely, 1 possible): passport, national ID
         share/export.csv
           column 2, lines 2-4, 6: passport, named
           column 4, line 3: national ID, named
           line 5: national ID, unnamed
         share/old.txt
           line 4: national ID, unnamed
    """
  summary = Summary { bytes: 192, set_aside: 1, outcome: :found(5) }
  files = [("export.csv", export[..]), ("old.txt", "first\rsecond\r\rsee 271828188\r")]
  expect survey_by_folder("--where", files) == reported(sections, summary)
}

test "an approved number has no place, and a confirmed one has" with scenarios {
  ledger = """
    date,invoice,amount
    2026-11-03,046454286,80
    2026-11-03,P12345671,80
    2026-11-04,271828188,80

    """

  rules = plain_rules.replace(`["national ID"]`, `["national ID"], "approved": ["share/staff"]`)
  sections = """
    Cleanup list
      1. share/staff/
         2 numbers (2 likely): passport
         share/staff/note.txt
           lines 2-3: passport, named
      2. share/accounts/
         1 number (1 possible): passport
         share/accounts/ledger.csv
           column 2, line 3: passport, looks harmless
    """
  summary = Summary { bytes: 152, set_aside: 2, outcome: :found(2) }
  files = [
    ("accounts/ledger.csv", ledger),
    ("staff/note.txt", "national ID 046454286\npassport P12345671\npassport P76543219\n"),
  ]
  expect survey_by_folder("--where", files, rules) == reported(sections, summary)
}

test "a folder's own rows come before its files, and a name's before the lines" with scenarios {
  sections = """
    Cleanup list
      1. share/?????????/
         4 numbers (1 likely, 3 possible): passport, national ID
         its name: passport, unnamed
         share/?????????/passport ?????????.txt
           its name: passport, named
           line 2: passport, unnamed
         share/?????????/?????????.pdf
           its name: national ID, unnamed
           there may be more

    Not checked in full
      share/?????????/?????????.pdf: skipped, not a text file
    """
  summary = Summary { bytes: 37, clean: 1, gaps: 1, outcome: :found(4) }
  files = [
    ("P12345671/passport P76543219.txt", "hello\nsee P11111110\n"),
    ("P12345671/046454286.pdf", "%PDF-1.4\n"),
    ("P12345671/todo.txt", "nothing\n"),
  ]
  expect survey_by_folder("--where", files) == reported(sections, summary)
}

test "a long row counts the rest of its lines" with scenarios {
  see = "see P12345671\n"
  log = "no\n" + see.repeat(3) + "no\n{see}".repeat(20) + "{see}no\n{see}"
  sections = """
    Cleanup list
      1. share/
         1 number (1 possible): passport
         share/log.txt
           lines 2-4, 6, 8, 10, 12, 14, 16, 18, 20, 22, 24, 26, 28, 30, 32, 34, 36, 38, 40, 42 and 3 more lines: passport, unnamed
    """
  summary = Summary { bytes: 416, outcome: :found(1) }
  expect survey_by_folder("--where", [("log.txt", log)]) == reported(sections, summary)
}

test "a number that's set aside uses up a place" with scenarios {
  list = """
    paid invoice 046454286
    passport P12345671
    passport P12345671
    passport P76543219
    see 130692544

    """

  sections = """
    Cleanup list
      1. share/
         3 numbers (2 likely, 1 possible): passport, national ID
         share/list.txt
           lines 2-3: passport, named
           there may be more
    """
  summary = Summary { bytes: 94, set_aside: 1, outcome: :found(3) }
  expect survey_by_folder("--where --max-places 3", [("list.txt", list)])
    == reported(sections, summary)
}

test "line numbers that spell a number are masked" with scenarios {
  log = List
    .filled_by(28, index => if index + 1 is 1 | 3 | 5 | 10 | 12 | 28 {
      "see 135101228\n"
    } else {
      "no\n"
    })
    .join("")
  sections = """
    Cleanup list
      1. share/
         1 number (1 possible): national ID
         share/log.txt
           lines ?, ?, ?, ??, ??, ??: national ID, unnamed
    """
  summary = Summary { bytes: 150, outcome: :found(1) }
  expect survey_by_folder("--where", [("log.txt", log)]) == reported(sections, summary)
}

test "a number of two kinds has a row for each, and a cut file may have more" with scenarios {
  long = """
    see 046454286
    tax number 130692544
    the rest is further down
    passport P12345671

    """

  tax = `{"name": "tax", "shapes": ["#########"], "check": "luhn", "words": ["tax number"]}`
  rules = plain_rules.replace(`["national ID"]}`, `["national ID"]}, ` + tax)
  sections = """
    Cleanup list
      1. share/
         2 numbers (1 likely, 1 possible): national ID, tax
         share/long.txt
           line 1: national ID, unnamed
           line 1: tax, unnamed
           line 2: tax, named
           there may be more

    Not checked in full
      share/long.txt: partly read, it's longer than --max-file-bytes
    """
  summary = Summary { bytes: 45, gaps: 1, outcome: :found(2) }
  expect survey_by_folder("--where --max-file-bytes 45", [("long.txt", long)], rules)
    == reported(sections, summary)
}

test "by folder, an unfinished folder says that there may be more" with scenarios {
  visa_section.run(() => {
    for name in ["a", "b"] { write_file("one/{name}", "P12345671") }
    expect run_command("--rules office.json --by folder --where --max-entries 1 one/").stdout
      .starts_with("""
        Cleanup list
          1. one/
             1 number (1 possible): passport
             there may be more
             one/a
               line 1: passport, unnamed

        Not checked in full
        """)
  })
}

test "a row number isn't read as part of a national ID" with scenarios {
  list = "national ID\n102 046-454-286\n103 046-454-286\n"
  sections = """
    Cleanup list
      1. share/
         1 number (1 likely): national ID
         share/list.txt
           lines 2-3: national ID, named
    """
  expect survey_by_folder("--where", [("list.txt", list)])
    == reported(sections, Summary { bytes: list.size, outcome: :found(1) })
}

test "nor does it bring the ID into a harmless word's reach" with scenarios {
  note = "Order 103 046-454-286\n"
  sections = """
    Cleanup list
      1. share/
         1 number (1 possible): national ID
         share/note.txt
           line 1: national ID, unnamed
    """
  expect survey_by_folder("--where", [("note.txt", note)])
    == reported(sections, Summary { bytes: note.size, outcome: :found(1) })
}

test "a full-width comma in a cell is just text" with scenarios {
  export = "姓，名,phone,passport,notes\n李明,555 0101,P12345671,已付，待取\n"
  sections = """
    Cleanup list
      1. share/
         1 number (1 likely): passport
         share/export.csv
           column 3, line 2: passport, named
    """
  expect survey_by_folder("--where", [("export.csv", export)])
    == reported(sections, Summary { bytes: export.size, outcome: :found(1) })
}

test "it still separates the cells of a row that only lines up that way" with scenarios {
  sections = """
    Cleanup list
      1. share/
         2 numbers (2 possible): passport
         share/people.csv
           column 3, line 2: passport, wrong check digit
         share/typed.txt
           column 2, line 2: passport, wrong check digit
    """
  summary = Summary { bytes: 132, clean: 1, set_aside: 1, outcome: :found(2) }
  files = [
    ("ledger.csv", "name,address,invoice\nLi,北京，朝阳,046454286\n"),
    ("people.csv", "name,address,passport\nLi,北京，朝阳,P12345672\n"),
    ("typed.txt", "name，passport\nLi，P12345673\n"),
  ]
  expect survey_by_folder("--where", files) == reported(sections, summary)
}

test "a table with bars keeps its headings if they're centered" with scenarios {
  query = """
    +----------------+-----------+------------+
    |      name      | passport  |    born    |
    +----------------+-----------+------------+
    | Maria Gonzalez | P12345672 | 1990-01-01 |
    +----------------+-----------+------------+

    """

  sections = """
    Cleanup list
      1. share/
         1 number (1 possible): passport
         share/query.txt
           column 3, line 4: passport, wrong check digit
    """
  expect survey_by_folder("--where", [("query.txt", query)])
    == reported(sections, Summary { bytes: query.size, outcome: :found(1) })

  ledger = "  name   |  invoice\n---------+-----------\n Ann Lee | 046454286\n"
  expect_report("ledger.txt", ledger, listed: none, set_aside: 1)
}

const photo = "\u{0}\u{1}\u{2}\u{3}JFIF"
const passport_note = "passport P12345671\n"

const note_in_share = "{share_entry}1 number (1 likely): passport"

test "files that are left out are counted, and the other gaps are still listed" with scenarios {
  result = survey_by_folder("--skip jpg", [
    ("note.txt", passport_note),
    ("a.jpg", photo),
    ("photos/b.jpg", photo),
    ("scan.pdf", "%PDF-1.7\n"),
  ])

  expect result
    == reported(
      "{note_in_share}\n\nNot checked in full\n  share/scan.pdf: skipped, not a text file",
      Summary { bytes: 28, left_out: 2, gaps: 1, outcome: :found(1) },
    )
}

test "an ending comes last and after a dot, in any case" with scenarios {
  result = survey_by_folder("--skip JPG,.png", [
    ("a.jpg", photo),
    ("b.PNG", photo),
    ("c.Jpg", photo),
    ("notjpg", passport_note),
    ("d.jpg.txt", "national ID 046454286\n"),
    ("jpg", "lunch\n"),
  ])

  expect result == reported("{share_entry}2 numbers (2 likely): passport, national ID", Summary {
    bytes: 47,
    clean: 1,
    left_out: 3,
    outcome: :found(2),
  })
}

test "a file is left out even if it's text" with scenarios {
  log = "passport P76543219\nnational ID 046454286\n"
  expect survey_by_folder("--skip log", [("note.txt", passport_note), ("logs/app.log", log)])
    == reported(note_in_share, Summary { bytes: 19, left_out: 1, outcome: :found(1) })
}

test "a folder isn't left out, and a file with two endings counts once" with scenarios {
  result = survey_by_folder("--skip jpg,tar.gz,2026.tar.gz", [
    ("old.jpg/note.txt", passport_note),
    ("backup.2026.tar.gz", photo),
    ("guitar.gz", photo),
  ])

  expect result
    == reported(
      "Cleanup list\n  1. share/old.jpg/\n     1 number (1 likely): passport\n\n"
        + "Not checked in full\n  share/guitar.gz: skipped, not a text file",
      Summary { bytes: 27, left_out: 1, gaps: 1, outcome: :found(1) },
    )
}

test "the name of a file that's left out is searched" with scenarios {
  result = survey_by_folder("--skip jpg", [
    ("photos/passport P12345671.jpg", photo),
    ("photos/P76543219.jpg", photo),
    ("photos/logo.jpg", photo),
  ])

  expect result
    == reported(
      "Cleanup list\n  1. share/photos/\n     2 numbers (1 likely, 1 possible): passport",
      Summary { bytes: 0, left_out: 3, outcome: :found(2) },
    )
}

test "a file that's left out uses no bytes, but does use an entry" with scenarios {
  large = photo.repeat(20)
  files = [("a.jpg", large[..]), ("note.txt", passport_note)]
  expect survey_by_folder("--skip jpg --max-bytes 30", files)
    == reported(note_in_share, Summary { bytes: 19, left_out: 1, outcome: :found(1) })
  expect survey_by_folder("--skip jpg --max-entries 1", files)
    == reported(
      "Not checked in full\n  share/: unfinished, the survey reached --max-entries",
      Summary { bytes: 0, left_out: 1, gaps: 1, outcome: :incomplete },
    )
}

test "files in an approved folder that's left unread aren't counted" with scenarios {
  rules = plain_rules.replace(`"words"`, `"approved": ["share/cases"], "words"`)
  summary = Summary { bytes: 6, clean: 1, approved: 1, left_out: 0, outcome: :clean }
  files = [("menu.txt", "lunch\n"), ("cases/P12345671.jpg", photo)]
  expect survey_by_folder("--skip jpg", files, rules) == reported("", summary)
}

test "what isn't a list of endings is refused" with scenarios {
  option = each("--skip jpg,*.png", "--skip jpg,", "--skip=")
  expect survey_by_folder(option, [("note.txt", passport_note)]) == CommandResult {
    exit_code: 2,
    stderr: "survey: --skip must be a list of endings, such as jpg,png,tar.gz\n",
  }
}

test "a survey that left a file out isn't clean" with scenarios {
  summary = Summary { bytes: 6, clean: 1, left_out: 1, outcome: :incomplete }
  expect survey_by_folder("--skip log", [("menu.txt", "lunch\n"), ("app.log", passport_note)])
    == reported("", summary)
}

test "a left-out file's entry has its size, and its rows say that there may be more"
    with scenarios {
  visa_section.run(() => {
    write_file("share/P12345671.jpg", photo)
    expect without_times(run_survey("--skip jpg --where").stdout) == """
      Cleanup list
        1. share/?????????.jpg
           1 number (1 possible): passport
           8 bytes
           its name: passport, unnamed
           there may be more

      {Summary { bytes: 9, clean: 1, approved: 1, left_out: 1, outcome: :found(1) }.text()}
      """
  })
}

test "a file whose name used up --max-numbers is unfinished, and isn't read" with scenarios {
  expect survey_by_folder("--skip jpg --max-numbers 1", [("P12345671 P76543219.jpg", photo)])
    == reported(
      "{share_entry}1 number (1 possible): passport\n\nNot checked in full\n"
        + "  share/????????? ?????????.jpg: unfinished, the survey reached --max-numbers",
      Summary { bytes: 0, left_out: 0, gaps: 1, outcome: :found(1) },
    )
}

test "only the last --skip counts" with scenarios {
  files = [("a.jpg", photo), ("b.log", passport_note)]
  expect survey_by_folder("--skip log --skip jpg", files)
    == reported(note_in_share, Summary { bytes: 19, left_out: 1, outcome: :found(1) })
}

const pdf = """
  %PDF-1.4
  1 0 obj<</Filter[/ASCII85Decode/FlateDecode]>>stream
  Garg^;:$^^/1rQr0.Kg)0JkOC0f:aGe5Q^q;K*'G!.skL-i~>
  endstream endobj
  %%EOF

  """

test "a PDF isn't clean, even if something comes before its header" with scenarios {
  files = [("a.pdf", "\n{pdf}"), ("b.pdf", "\u{feff}{pdf}"), ("c.pdf", "{pdf}")]
  sections = """
    Not checked in full
      share/a.pdf: partly read, it has binary or encoded parts
      share/b.pdf: partly read, it has binary or encoded parts
      share/c.pdf: skipped, not a text file
    """
  summary = Summary { bytes: 409, gaps: 3, outcome: :incomplete }
  expect survey_by_folder("--where", files.map(file => (file.0, file.1[..])))
    == reported(sections, summary)
}

test "a note that may be a PDF is still searched" with scenarios {
  sections = """
    Cleanup list
      1. share/
         1 number (1 likely): passport
         share/note.txt
           line 1: passport, named
           there may be more

    Not checked in full
      share/note.txt: partly read, it has binary or encoded parts
    """
  summary = Summary { bytes: 49, gaps: 1, outcome: :found(1) }
  files = [("note.txt", "passport P12345671\nHer scan begins with %PDF-1.7\n")]
  expect survey_by_folder("--where", files) == reported(sections, summary)
}
