// Tests --where and --max-places.
import server/scenarios { run_command, write_file }
import ../main {
  Summary, plain_rules, reported, run_survey, survey_by_folder, visa_section, without_times,
}

test "--where ends each entry with its rows" with scenarios {
  visa_section.run(() => {
    write_file("share/b.csv", "ID,passport\n130692544,P12345671\n,P76543219\n\nsee P12345671\n")
    write_file("share/P11111110/invoice P12345671.txt", "invoice 271828188\nID 046454287\n")
    write_file("share/scan P76543219.pdf", "%PDF-1.7")
    expect without_times(run_survey("--where").stdout).starts_with("""
      Cleanup list
        1. share/b.csv
           3 numbers (3 likely): passport, national ID
           58 bytes
           column 1, line 2: national ID, named
           column 2, lines 2-3: passport, named
           line 5: passport, unnamed
        2. share/?????????/invoice ?????????.txt
           2 numbers (2 possible): passport, national ID
           31 bytes
           its name: passport, looks harmless
           line 2: national ID, wrong check digit
        3. share/scan ?????????.pdf
           1 number (1 likely): passport
           8 bytes
           its name: passport, unnamed
           there may be more
        4. share/?????????/
           1 number (1 possible): passport
           its name: passport, unnamed

      Not checked in full
      """)
  })
}

test "each place has the reason that it was weighed by, where it stands" with scenarios {
  diary = """
    Monday
    ask about P76543219
    her passport is P12345671
    his passport is P11111110, and passport P12345671 again
    lunch
    Phone call: P76543219 is her passport
    old passport P12345672
    see P12345672
    paid invoice 046454286
    passport p 1234 5671
    sent with order P12345671

    """

  sections = """
    Cleanup list
      1. share/
         4 numbers (2 likely, 2 possible): passport
         share/diary.txt
           line 2: passport, unnamed
           lines 3-4, 10: passport, named
           line 6: passport, disputed
           line 7: passport, wrong check digit
           line 11: passport, looks harmless
    """
  summary = Summary { bytes: 260, set_aside: 1, outcome: :found(4) }
  expect survey_by_folder("--where", [("diary.txt", diary)]) == reported(sections, summary)
}

test "a table's places have their columns, and lines end in CRLF or CR too" with scenarios {
  export = "name,passport,invoice,remarks\r\n"
    + "Ann,P12345671,046454286,none\r\n"
    + "Bob,P76543219,,national ID 130692544\r\n"
    + "Cy,P11111110,,\"called twice\r\n"
    + "see 271828188\"\r\n"
    + "Di,P12345671,,none\r\n"

  sections = """
    Cleanup list
      1. share/
         5 numbers (4 likely, 1 possible): passport, national ID
         share/export.csv
           column 2, lines 2-4, 6: passport, named
           column 4, line 3: national ID, named
           line 5: national ID, unnamed
         share/old.txt
           line 4: national ID, unnamed
    """
  summary = Summary { bytes: 192, set_aside: 1, outcome: :found(5) }
  files = [("export.csv", export[..]), ("old.txt", "first\rsecond\r\rsee 271828188\r")]
  expect survey_by_folder("--where", files) == reported(sections, summary)
}

test "a long row counts the rest of its lines" with scenarios {
  see = "see P12345671\n"
  log = "no\n" + see.repeat(3) + "no\n{see}".repeat(20) + "{see}no\n{see}"
  sections = """
    Cleanup list
      1. share/
         1 number (1 possible): passport
         share/log.txt
           lines 2-4, 6, 8, 10, 12, 14, 16, 18, 20, 22, 24, 26, 28, 30, 32, 34, 36, 38, 40, 42 and 3 more lines: passport, unnamed
    """
  summary = Summary { bytes: 416, outcome: :found(1) }
  expect survey_by_folder("--where", [("log.txt", log)]) == reported(sections, summary)
}

test "a number of two kinds has a row for each, and a cut file may have more" with scenarios {
  long = """
    see 046454286
    tax number 130692544
    the rest is further down
    passport P12345671

    """

  tax = `{"name": "tax", "shapes": ["#########"], "check": "luhn", "words": ["tax number"]}`
  rules = plain_rules.replace(`["national ID"]}`, `["national ID"]}, ` + tax)
  sections = """
    Cleanup list
      1. share/
         2 numbers (1 likely, 1 possible): national ID, tax
         share/long.txt
           line 1: national ID, unnamed
           line 1: tax, unnamed
           line 2: tax, named
           there may be more

    Not checked in full
      share/long.txt: partly read, it's longer than --max-file-bytes
    """
  summary = Summary { bytes: 45, gaps: 1, outcome: :found(2) }
  expect survey_by_folder("--where --max-file-bytes 45", [("long.txt", long)], rules)
    == reported(sections, summary)
}

test "an approved number has no place, and a confirmed one has" with scenarios {
  ledger = """
    date,invoice,amount
    2026-11-03,046454286,80
    2026-11-03,P12345671,80
    2026-11-04,271828188,80

    """

  rules = plain_rules.replace(`["national ID"]`, `["national ID"], "approved": ["share/staff"]`)
  sections = """
    Cleanup list
      1. share/staff/
         2 numbers (2 likely): passport
         share/staff/note.txt
           lines 2-3: passport, named
      2. share/accounts/
         1 number (1 possible): passport
         share/accounts/ledger.csv
           column 2, line 3: passport, looks harmless
    """
  summary = Summary { bytes: 152, set_aside: 2, outcome: :found(2) }
  files = [
    ("accounts/ledger.csv", ledger),
    ("staff/note.txt", "national ID 046454286\npassport P12345671\npassport P76543219\n"),
  ]
  expect survey_by_folder("--where", files, rules) == reported(sections, summary)
}

test "a folder's own rows come before its files, and a name's before the lines" with scenarios {
  sections = """
    Cleanup list
      1. share/?????????/
         4 numbers (1 likely, 3 possible): passport, national ID
         its name: passport, unnamed
         share/?????????/passport ?????????.txt
           its name: passport, named
           line 2: passport, unnamed
         share/?????????/?????????.pdf
           its name: national ID, unnamed
           there may be more

    Not checked in full
      share/?????????/?????????.pdf: skipped, not a text file
    """
  summary = Summary { bytes: 37, clean: 1, gaps: 1, outcome: :found(4) }
  files = [
    ("P12345671/passport P76543219.txt", "hello\nsee P11111110\n"),
    ("P12345671/046454286.pdf", "%PDF-1.4\n"),
    ("P12345671/todo.txt", "nothing\n"),
  ]
  expect survey_by_folder("--where", files) == reported(sections, summary)
}

test "by folder, an unfinished folder says that there may be more" with scenarios {
  visa_section.run(() => {
    for name in ["a", "b"] { write_file("one/{name}", "P12345671") }
    expect run_command("--rules office.json --by folder --where --max-entries 1 one/").stdout
      .starts_with("""
        Cleanup list
          1. one/
             1 number (1 possible): passport
             there may be more
             one/a
               line 1: passport, unnamed

        Not checked in full
        """)
  })
}

test "a file and its folder both may have more, once --max-numbers runs out" with scenarios {
  files = [
    ("a.txt", "passport P12345671\npassport P12345671\npassport P76543219\n"),
    ("b.txt", "lunch\n"),
  ]
  sections = """
    Cleanup list
      1. share/
         1 number (1 likely): passport
         there may be more
         share/a.txt
           lines 1-2: passport, named
           there may be more

    Not checked in full
      share/: unfinished, the survey reached --max-numbers
      share/a.txt: unfinished, the survey reached --max-numbers
    """
  summary = Summary { bytes: 57, gaps: 2, outcome: :found(1) }
  expect survey_by_folder("--where --max-numbers 1", files) == reported(sections, summary)
}

test "when the places run out, each later entry says that there may be more" with scenarios {
  visa_section.run(() => {
    for name in ["a", "b", "c"] { write_file("share/{name}", "P12345671\nP12345671\n") }
    entry = "\n     1 number (1 possible): passport\n     20 bytes\n     "
    expect without_times(run_survey("--where --max-places 3").stdout).starts_with("""
      Cleanup list
        1. share/a{entry}lines 1-2: passport, unnamed
        2. share/b{entry}line 1: passport, unnamed
           there may be more
        3. share/c{entry}there may be more

      Summary
      """)

    expect run_survey("--max-places 3") == run_survey()
  })
}

test "a number that's set aside uses up a place" with scenarios {
  list = """
    paid invoice 046454286
    passport P12345671
    passport P12345671
    passport P76543219
    see 130692544

    """

  sections = """
    Cleanup list
      1. share/
         3 numbers (2 likely, 1 possible): passport, national ID
         share/list.txt
           lines 2-3: passport, named
           there may be more
    """
  summary = Summary { bytes: 94, set_aside: 1, outcome: :found(3) }
  expect survey_by_folder("--where --max-places 3", [("list.txt", list)])
    == reported(sections, summary)
}
