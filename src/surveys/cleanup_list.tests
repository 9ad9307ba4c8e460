// Tests what the cleanup list has, and how it's worded.
import server/scenarios { run_command, write_file }
import ../main {
  Office, Summary, plain_rules, reported, run_survey, survey_by_folder, visa_section, without_times,
}

test "the report ranks the stray files, and lists what it couldn't check" with scenarios {
  visa_section.run(() => {
    write_file("share/a-repeats.txt", "P11111110 ".repeat(5))
    write_file("share/b.csv", "passport,invoice,ID\nP12345671,130692544,046454286\n")
    write_file("share/invoices.txt", "invoice 130692544")
    write_file("share/scan P76543219.pdf", "%PDF-1.7")
    result = run_survey()
    expect result.exit_code == 1 and result.stderr == ""
    summary = Summary {
      bytes: 134,
      clean: 2,
      set_aside: 1,
      approved: 1,
      gaps: 1,
      outcome: :found(4),
    }

    expect without_times(result.stdout) == """
      Cleanup list
        1. share/b.csv
           2 numbers (2 likely): passport, national ID
           50 bytes
        2. share/a-repeats.txt
           1 number (1 possible): passport
           50 bytes
        3. share/scan ?????????.pdf
           1 number (1 possible): passport
           8 bytes

      Not checked in full
        share/scan ?????????.pdf: skipped, not a text file

      {summary.text()}
      """
  })
}

test "by folder, a number counts once however many of the folder's files have it" with scenarios {
  visa_section.run(() => {
    for name in ["1", "2", "3"] { write_file("share/copies/{name}", "passport P12345671") }
    write_file("share/P11111110/a", "P76543219")
    expect run_survey("--by folder").stdout.starts_with("""
      Cleanup list
        1. share/?????????/
           2 numbers (2 possible): passport
        2. share/copies/
           1 number (1 likely): passport

      """)
  })
}

test "the last name of a folder on the command line is searched, and it's listed once"
    with scenarios {
  rules = plain_rules.replace(`"words"`, `"approved": ["cases"], "words"`)
  Office { rules }.run(() => {
    write_file("share/P12345671/a.txt", "P76543219\n")
    for path in ["other/P11111110/b.txt", "old/046454286/notes/c.txt", "cases/130692544/d.txt"] {
      write_file(path, "x\n")
    }

    folders = "./share/P12345671 share other/P11111110 old/046454286/notes cases/130692544"
    sections = """
      Cleanup list
        1. ./share/?????????/
           2 numbers (2 possible): passport
        2. other/?????????/
           1 number (1 possible): passport
      """
    summary = Summary { bytes: 14, clean: 2, approved: 1, outcome: :found(3) }
    expect run_command("--rules office.json --by folder {folders}") == reported(sections, summary)
  })
}

test "files from one export are reported together" with scenarios {
  visa_section.run(() => {
    write_file("share/export.csv", "name,passport,fee\nA,P12345671,1\nB,P76543219,1\nC,P11111110,1")
    write_file("share/page2.tsv", "Name\tPassport\tFee\nD\tP22222225\t1")
    write_file("share/pasted.txt", "p11111110\np12345671\np76543219\n")
    expect run_survey().stdout.contains("""
      Probably from one export
        share/export.csv
        share/pasted.txt: 3 of its 3 numbers are also in share/export.csv
        share/page2.tsv: it has the same column headings as share/export.csv

      """)
  })
}

test "by folder, an export is still traced file by file" with scenarios {
  files = [
    ("export.csv", "name,passport,fee\nAnn,P12345671,80\nBo,P76543219,80\nCy,P11111110,80\n"),
    ("page2.tsv", "Name\tPassport\tFee\nDi\tP22222225\t80\n"),
    ("pasted.txt", "p11111110\np12345671\np76543219\n"),
  ]
  sections = """
    Cleanup list
      1. share/
         4 numbers (4 likely): passport

    Probably from one export
      share/export.csv
      share/pasted.txt: 3 of its 3 numbers are also in share/export.csv
      share/page2.tsv: it has the same column headings as share/export.csv
    """
  summary = Summary { bytes: 131, outcome: :found(4) }
  expect survey_by_folder("", files) == reported(sections, summary)
}
