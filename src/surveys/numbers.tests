// Tests what's taken for a number.
import server/scenarios
import ../main { Summary, expect_report, plain_rules, reported, share_entry, survey_by_folder }

test "a number that's joined to more digits is listed, unless it's all hexadecimal" with scenarios {
  names = ["P12345671v2.txt", "20261103P76543219.txt", "case114P11111110.txt"]
  summary = Summary { bytes: 6, outcome: :found(3) }
  expect survey_by_folder("", names.map(name => (name, "x\n")))
    == reported("{share_entry}3 numbers (3 possible): passport", summary)
  expect_report(
    "note.txt",
    "q=%22P12345671%22\nsaved 046454286v2\nsum a3F130692544bc91e2d4a3f09c1b7e55\n"
      + "rate 0.271828188\n",
    "2 numbers (2 possible): passport, national ID",
    set_aside: 2,
  )
}

test "a row number isn't read as part of a national ID" with scenarios {
  list = "national ID\n102 046-454-286\n103 046-454-286\n"
  sections = """
    Cleanup list
      1. share/
         1 number (1 likely): national ID
         share/list.txt
           lines 2-3: national ID, named
    """
  expect survey_by_folder("--where", [("list.txt", list)])
    == reported(sections, Summary { bytes: list.size, outcome: :found(1) })
}

test "nor does it bring the ID into a harmless word's reach" with scenarios {
  note = "Order 103 046-454-286\n"
  sections = """
    Cleanup list
      1. share/
         1 number (1 possible): national ID
         share/note.txt
           line 1: national ID, unnamed
    """
  expect survey_by_folder("--where", [("note.txt", note)])
    == reported(sections, Summary { bytes: note.size, outcome: :found(1) })
}

test "a row number is told from an ID by its marks, but a fraction with spaces isn't"
    with scenarios {
  files = [
    ("list.txt", "national ID\n103 100 046-454-286\n103103 046-454-286\n1.046-454-286\n"),
    ("rate.txt", "1.130 692 544\n"),
    ("spaced.txt", "103 046 454 286\n"),
  ]
  sections = """
    Cleanup list
      1. share/
         2 numbers (1 likely, 1 possible): national ID
         share/list.txt
           lines 2-4: national ID, named
         share/spaced.txt
           line 1: national ID, unnamed
    """
  summary = Summary { bytes: 95, clean: 1, set_aside: 1, outcome: :found(2) }
  expect survey_by_folder("--where", files) == reported(sections, summary)
}

test "a check digit may be a letter, in any case or width" with scenarios {
  check = `{"weighted": {"weights": [1, 2, 3, 4, 5, 6, 7, 8, 9], "characters": "0123456789X"}}`
  permit = `{"name": "permit", "shapes": ["#####-####*"], "words": ["permit"], "check": ` + check
  rules = plain_rules.replace(`["national ID"]}`, `["national ID"]}, ` + permit + "}")
  files = [
    (
      "note.txt",
      "permit 08044-2957X\npermit ٠٨٠٤٤٢٩٥٧x\npermit ０８０４４ ２９５７Ｘ\npermit 08044-29571\n",
    ),
  ]
  sections = """
    Cleanup list
      1. share/
         2 numbers (1 likely, 1 possible): permit
         share/note.txt
           lines 1-3: permit, named
           line 4: permit, wrong check digit
    """
  summary = Summary { bytes: 104, outcome: :found(2) }
  expect survey_by_folder("--where", files, rules) == reported(sections, summary)
}
