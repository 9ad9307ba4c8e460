// Tests what's taken for a number.
import server/scenarios
import ../main { Summary, expect_report, reported, share_entry, survey_by_folder }

test "a number that's joined to more digits is listed, unless it's all hexadecimal" with scenarios {
  names = ["P12345671v2.txt", "20261103P76543219.txt", "case114P11111110.txt"]
  summary = Summary { bytes: 6, outcome: :found(3) }
  expect survey_by_folder("", names.map(name => (name, "x\n")))
    == reported("{share_entry}3 numbers (3 possible): passport", summary)
  expect_report(
    "note.txt",
    "q=%22P12345671%22\nsaved 046454286v2\nsum a3F130692544bc91e2d4a3f09c1b7e55\n"
      + "rate 0.271828188\n",
    "2 numbers (2 possible): passport, national ID",
    set_aside: 2,
  )
}

test "a row number isn't read as part of a national ID" with scenarios {
  list = "national ID\n102 046-454-286\n103 046-454-286\n"
  sections = """
    Cleanup list
      1. share/
         1 number (1 likely): national ID
         share/list.txt
           lines 2-3: national ID, named
    """
  expect survey_by_folder("--where", [("list.txt", list)])
    == reported(sections, Summary { bytes: list.size, outcome: :found(1) })
}

test "nor does it bring the ID into a harmless word's reach" with scenarios {
  note = "Order 103 046-454-286\n"
  sections = """
    Cleanup list
      1. share/
         1 number (1 possible): national ID
         share/note.txt
           line 1: national ID, unnamed
    """
  expect survey_by_folder("--where", [("note.txt", note)])
    == reported(sections, Summary { bytes: note.size, outcome: :found(1) })
}
