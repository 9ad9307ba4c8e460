// Tests --skip.
import server/scenarios { write_file }
import ../main {
  Summary, plain_rules, reported, run_survey, share_entry, survey_by_folder, visa_section,
  without_times,
}

const photo = "\u{0}\u{1}\u{2}\u{3}JFIF"
const passport_note = "passport P12345671\n"
const note_in_share = "{share_entry}1 number (1 likely): passport"

test "files that are left out are counted, and the other gaps are still listed" with scenarios {
  result = survey_by_folder("--skip jpg", [
    ("note.txt", passport_note),
    ("a.jpg", photo),
    ("photos/b.jpg", photo),
    ("scan.pdf", "%PDF-1.7\n"),
  ])

  expect result
    == reported(
      "{note_in_share}\n\nNot checked in full\n  share/scan.pdf: skipped, not a text file",
      Summary { bytes: 28, left_out: 2, gaps: 1, outcome: :found(1) },
    )
}

test "an ending comes last and after a dot, in any case" with scenarios {
  result = survey_by_folder("--skip JPG,.png", [
    ("a.jpg", photo),
    ("b.PNG", photo),
    ("c.Jpg", photo),
    ("notjpg", passport_note),
    ("d.jpg.txt", "national ID 046454286\n"),
    ("jpg", "lunch\n"),
  ])

  expect result == reported("{share_entry}2 numbers (2 likely): passport, national ID", Summary {
    bytes: 47,
    clean: 1,
    left_out: 3,
    outcome: :found(2),
  })
}

test "only the last --skip counts" with scenarios {
  files = [("a.jpg", photo), ("b.log", passport_note)]
  expect survey_by_folder("--skip log --skip jpg", files)
    == reported(note_in_share, Summary { bytes: 19, left_out: 1, outcome: :found(1) })
}

test "a file is left out even if it's text" with scenarios {
  log = "passport P76543219\nnational ID 046454286\n"
  expect survey_by_folder("--skip log", [("note.txt", passport_note), ("logs/app.log", log)])
    == reported(note_in_share, Summary { bytes: 19, left_out: 1, outcome: :found(1) })
}

test "a folder isn't left out, and a file with two endings counts once" with scenarios {
  result = survey_by_folder("--skip jpg,tar.gz,2026.tar.gz", [
    ("old.jpg/note.txt", passport_note),
    ("backup.2026.tar.gz", photo),
    ("guitar.gz", photo),
  ])

  expect result
    == reported(
      "Cleanup list\n  1. share/old.jpg/\n     1 number (1 likely): passport\n\n"
        + "Not checked in full\n  share/guitar.gz: skipped, not a text file",
      Summary { bytes: 27, left_out: 1, gaps: 1, outcome: :found(1) },
    )
}

test "a survey that left a file out isn't clean" with scenarios {
  summary = Summary { bytes: 6, clean: 1, left_out: 1, outcome: :incomplete }
  expect survey_by_folder("--skip log", [("menu.txt", "lunch\n"), ("app.log", passport_note)])
    == reported("", summary)
}

test "files in an approved folder that's left unread aren't counted" with scenarios {
  rules = plain_rules.replace(`"words"`, `"approved": ["share/cases"], "words"`)
  summary = Summary { bytes: 6, clean: 1, approved: 1, left_out: 0, outcome: :clean }
  files = [("menu.txt", "lunch\n"), ("cases/P12345671.jpg", photo)]
  expect survey_by_folder("--skip jpg", files, rules) == reported("", summary)
}

test "the name of a file that's left out is searched" with scenarios {
  result = survey_by_folder("--skip jpg", [
    ("photos/passport P12345671.jpg", photo),
    ("photos/P76543219.jpg", photo),
    ("photos/logo.jpg", photo),
  ])

  expect result
    == reported(
      "Cleanup list\n  1. share/photos/\n     2 numbers (1 likely, 1 possible): passport",
      Summary { bytes: 0, left_out: 3, outcome: :found(2) },
    )
}

test "a left-out file's entry has its size, and its rows say that there may be more"
    with scenarios {
  visa_section.run(() => {
    write_file("share/P12345671.jpg", photo)
    expect without_times(run_survey("--skip jpg --where").stdout) == """
      Cleanup list
        1. share/?????????.jpg
           1 number (1 possible): passport
           8 bytes
           its name: passport, unnamed
           there may be more

      {Summary { bytes: 9, clean: 1, approved: 1, left_out: 1, outcome: :found(1) }.text()}
      """
  })
}

test "a file that's left out uses no bytes, but does use an entry" with scenarios {
  large = photo.repeat(20)
  files = [("a.jpg", large[..]), ("note.txt", passport_note)]
  expect survey_by_folder("--skip jpg --max-bytes 30", files)
    == reported(note_in_share, Summary { bytes: 19, left_out: 1, outcome: :found(1) })
  expect survey_by_folder("--skip jpg --max-entries 1", files)
    == reported(
      "Not checked in full\n  share/: unfinished, the survey reached --max-entries",
      Summary { bytes: 0, left_out: 1, gaps: 1, outcome: :incomplete },
    )
}

test "a file whose name used up --max-numbers is unfinished, and isn't read" with scenarios {
  expect survey_by_folder("--skip jpg --max-numbers 1", [("P12345671 P76543219.jpg", photo)])
    == reported(
      "{share_entry}1 number (1 possible): passport\n\nNot checked in full\n"
        + "  share/????????? ?????????.jpg: unfinished, the survey reached --max-numbers",
      Summary { bytes: 0, left_out: 0, gaps: 1, outcome: :found(1) },
    )
}
