// Tests which of the words around a number reach it.
import server/scenarios { write_file }
import ../main { expect_report, one_possible_passport, run_survey, visa_section }

test "a note that calls a number a passport isn't clean, whatever comes first" with scenarios {
  expect_report("note.txt", "Phone call: P12345671 is her passport\n", one_possible_passport, 0)
  expect_report(
    "note.txt",
    "Receipt of P12345671 passport confirmed\nInvoice for P76543219 (passport)\n"
      + "Invoice paid for 046454286, national ID seen\n",
    "3 numbers (3 possible): passport, national ID",
    set_aside: 0,
  )
}

test "nor is a table's remark or a file's name that does" with scenarios {
  calls = "name,notes,invoice\nAnn,Phone call: P12345671 is her passport,046454286\n"
  expect_report("calls.csv", calls, one_possible_passport, set_aside: 1)
  expect_report("Receipt P12345671 passport.txt", "nothing here\n", one_possible_passport, 0)
}

test "nor is a folder's name" with scenarios {
  visa_section.run(() => {
    write_file("share/Invoice_P12345671_passport/a", "")
    result = run_survey()
    expect result.exit_code == 1
    expect result.stdout.contains(
      "1. share/Invoice_?????????_passport/\n     {one_possible_passport}"
    )
  })
}

test "a kind's word reaches back eight words" with scenarios {
  expect_report(
    "note.txt",
    "Order P12345671 one two three four five six seven passport\n"
      + "Order P76543219 one two three four five six seven eight passport\n",
    one_possible_passport,
    set_aside: 1,
  )
}

test "an invoice number that no word for its kind reaches is clean" with scenarios {
  expect_report(
    "note.txt",
    "invoice 046454286 for a passport\ninvoice P12345672 is her passport\n"
      + "invoice P76543219 passport fee\ninvoice P11111110\npassport desk is closed\n",
    listed: none,
    set_aside: 3,
  )
}

test "a word between two numbers goes to the later one if it has the shape" with scenarios {
  expect_report(
    "note.txt",
    "Phone call: P12345671 is her passport, fee on invoice 046454286\n"
      + "Ann says P76543219 is her passport, fee on invoice 130692544\n",
    "2 numbers (1 likely, 1 possible): passport",
    set_aside: 2,
  )

  expect_report(
    "note.txt",
    "invoice 046454286, national ID 130692544\n",
    "1 number (1 likely): national ID",
    set_aside: 1,
  )
}

test "a harmless word doesn't reach past its sentence or its element" with scenarios {
  expect_report(
    "note.txt",
    "Paid the invoice. P12345671 is next\n\nDid she phone? P76543219\n\n"
      + "Paid the invoice.\nP11111110\n\nInvoice no. 046454286\n\nsee invoice?id=130692544\n",
    "3 numbers (3 possible): passport",
    set_aside: 2,
  )

  expect_report(
    "people.xml",
    "<phone>555</phone><number>P12345671</number>\n<phone/><number>P76543219</number>\n"
      + "<invoice>046454286</invoice>\n<td>Invoice</td><td>130692544</td>\n",
    "2 numbers (2 possible): passport",
    set_aside: 2,
  )
}

test "a harmless phrase doesn't run across a bracket, a colon or a dash" with scenarios {
  expect_report(
    "note.txt",
    "Phone call: P12345671 is her passport (fee paid)\nPassport: fee paid P76543219\n"
      + "Passport - fee paid P11111110\nPassport-fee 046454286\nInvoice: 130692544\n",
    "3 numbers (2 likely, 1 possible): passport",
    set_aside: 2,
  )
}
