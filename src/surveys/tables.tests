// Tests numbers in tables, forms and lists.
import server/scenarios
import ../main { Summary, expect_report, one_possible_passport, reported, survey_by_folder }

test "a form or a list that names a passport isn't clean, whatever is above it" with scenarios {
  text = each(
    "Payment:    invoice\nPassport:   P12345671\n",
    "Phone calls, Monday\nPassports:\nP12345671, Ann\n",
  )

  expect_report("note.txt", text, one_possible_passport, set_aside: 0)
}

test "an export keeps its headings past a title, a comment or a long note" with scenarios {
  headings = "name,notes,invoice,passport\n"
  above = each(
    "Passport applications,,,\n{headings}",
    "{headings}# page 2, invoice run\n",
    "{headings}Lee, Ann,will phone,,\n",
    "{headings}Ann,\"called\n\nno answer\",,\n",
  )

  expect_report("a.csv", "{above}Bo,,046454286,P12345672\n", one_possible_passport, set_aside: 1)
}

test "a remark in one row doesn't hide the numbers below it" with scenarios {
  text = each(
    "name,document\nAnn,will phone\nBo,P12345671\n",
    "\{\n  \"phone\": null,\n  \"documents\": [\n    \"P12345671\",\n    null\n  ]\n}\n",
  )

  expect_report("export.txt", text, one_possible_passport, set_aside: 0)
}

test "a ledger's subtitle only lists numbers with the shape of the kind it names" with scenarios {
  above = "date,invoice,amount\nPassport renewals\n"
  rows = "2026-11-03,046454286,80.00\n2026-11-04,P12345671,80.00\n2026-11-05,130692544,80.00\n"
  expect_report("ledger.csv", above + rows, one_possible_passport, set_aside: 2)
  expect_report("ledger.csv", above + "2026-11-03,046454286,80.00\n".repeat(2_000), none, 1)
}

test "repeated headings end a subtitle's doubt, even if they're padded" with scenarios {
  files = [
    (
      "ledger.txt",
      "name | invoice\nPassport renewals\nAnn | P12345671\n  name   |   invoice\nBo | P76543219\n",
    ),
  ]
  sections = """
    Cleanup list
      1. share/
         1 number (1 possible): passport
         share/ledger.txt
           column 2, line 3: passport, unnamed
    """
  summary = Summary { bytes: 85, set_aside: 1, outcome: :found(1) }
  expect survey_by_folder("--where", files) == reported(sections, summary)
}

test "a subtitle that looks like a second table's headings is taken for them" with scenarios {
  ledger = each(
    "invoice,amount\nPassport renewals, November\n046454286,80\n",
    "date,invoice,amount\nPassport renewals, November\nBy post, paid\n2026-11-03,046454286,80\n",
  )

  expect_report("ledger.csv", ledger, "1 number (1 possible): national ID", set_aside: 0)
}

test "a full-width comma in a cell is just text" with scenarios {
  export = "姓，名,phone,passport,notes\n李明,555 0101,P12345671,已付，待取\n"
  sections = """
    Cleanup list
      1. share/
         1 number (1 likely): passport
         share/export.csv
           column 3, line 2: passport, named
    """
  expect survey_by_folder("--where", [("export.csv", export)])
    == reported(sections, Summary { bytes: export.size, outcome: :found(1) })
}

test "it still separates the cells of a row that only lines up that way" with scenarios {
  sections = """
    Cleanup list
      1. share/
         2 numbers (2 possible): passport
         share/people.csv
           column 3, line 2: passport, wrong check digit
         share/typed.txt
           column 2, line 2: passport, wrong check digit
    """
  summary = Summary { bytes: 132, clean: 1, set_aside: 1, outcome: :found(2) }
  files = [
    ("ledger.csv", "name,address,invoice\nLi,北京，朝阳,046454286\n"),
    ("people.csv", "name,address,passport\nLi,北京，朝阳,P12345672\n"),
    ("typed.txt", "name，passport\nLi，P12345673\n"),
  ]
  expect survey_by_folder("--where", files) == reported(sections, summary)
}

test "a table with bars keeps its headings if they're centered" with scenarios {
  query = """
    +----------------+-----------+------------+
    |      name      | passport  |    born    |
    +----------------+-----------+------------+
    | Maria Gonzalez | P12345672 | 1990-01-01 |
    +----------------+-----------+------------+

    """

  sections = """
    Cleanup list
      1. share/
         1 number (1 possible): passport
         share/query.txt
           column 3, line 4: passport, wrong check digit
    """
  expect survey_by_folder("--where", [("query.txt", query)])
    == reported(sections, Summary { bytes: query.size, outcome: :found(1) })

  ledger = "  name   |  invoice\n---------+-----------\n Ann Lee | 046454286\n"
  expect_report("ledger.txt", ledger, listed: none, set_aside: 1)
}

test "a form, a padded table and a second table each give their columns" with scenarios {
  files = [
    ("form.txt", "Payment:    invoice\nPassport:   P12345671\n"),
    ("padded.csv", "name  ;  notes  ;  passport\nLi ; paid；due ; P12345672\n"),
    ("two.csv", "invoice,name\n130692544,Ann\nname,city,passport\nBo,Oslo,P12345673\n"),
  ]
  sections = """
    Cleanup list
      1. share/
         3 numbers (3 possible): passport
         share/form.txt
           column 2, line 2: passport, disputed
         share/padded.csv
           column 3, line 2: passport, wrong check digit
         share/two.csv
           column 3, line 4: passport, wrong check digit
    """
  summary = Summary { bytes: 162, set_aside: 1, outcome: :found(3) }
  expect survey_by_folder("--where", files) == reported(sections, summary)
}
