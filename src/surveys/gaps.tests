// Tests that what wasn't checked in full is never clean.
import sim
import server/scenarios { run_command, start_command, write_file }
import ../main { Summary, reported, run_survey, survey_by_folder, visa_section }
import ../samples { utf16 }

test "only a complete survey is clean" with scenarios {
  visa_section.run(() => {
    write_file("share/notes.txt", "nothing to see")
    expect run_survey().exit_code == 0 and run_survey().stdout.ends_with("Result: clean\n")

    result = run_survey(
      each("--max-bytes 20", "--max-file-bytes 10", "--max-entries 2", "--max-time 0s", "missing")
    )

    expect result.exit_code == 3 and not result.stdout.contains("clean")
    expect result.stdout.contains("Not checked in full\n")
  })
}

test "each limit holds for all the folders together, and the report names it" with scenarios {
  visa_section.run(() => {
    for folder in ["one", "two"] { write_file("{folder}/a", "P12345671\nP76543219\n") }
    (option, bytes_read, reason) = each(
      ("--max-bytes 30", 30, "two/a: unfinished, the survey reached --max-bytes"),
      ("--max-file-bytes 15", 30, "two/a: partly read, it's longer than --max-file-bytes"),
      ("--max-entries 1", 20, "two/: unfinished, the survey reached --max-entries"),
      ("--max-numbers 3", 40, "two/a: unfinished, the survey reached --max-numbers"),
      ("--max-time 0s", 0, "two/: unfinished, the survey reached --max-time"),
    )

    report = run_command("--rules office.json one two {option}").stdout
    expect report.contains("  {reason}\n") and report.contains("Bytes read: {bytes_read}\n")
  })
}

test "an interrupted survey reports what it found, or that it's incomplete" with scenarios {
  visa_section.run(() => {
    write_file("share/z/z", "passport P12345671")
    process = start_command("--rules office.json share")
    _ = sim.pause_at_file_operation(
      each(10..70),
      1m,
      () => process.wait_for_exit(1m),
      _ => process.signal(:int),
    )

    code = process.wait_for_exit(1m)
    if process.stdout().contains("1. share/z/z") {
      expect code == 1
    } else {
      expect code == 3 and process.stdout().contains("the survey was interrupted")
    }
  })
}

test "a file that's moved during the survey doesn't leave it clean" with scenarios {
  visa_section.run(() => {
    write_file("share/z", "passport P12345671")
    write_file("share/a", "")
    operation = each(1..=50)

    // The number moves from a file that may not have been read yet to one that may have been.
    (result, moved) = sim.pause_at_file_operation(
      operation,
      1m,
      () => run_survey(),
      _ => {
        write_file("share/0", "passport P12345671")
        scenarios.remove_file("share/z")
      },
    )

    if operation == 50 { expect moved is none }
    expect result.exit_code is 1 | 3
  })
}

test "nor does a file that's rewritten between two reads" with scenarios {
  visa_section.run(() => {
    filler = "line\n".repeat(2_000)
    write_file("share/a", "{filler}P12345671\n")
    operation = each(1..=50)

    // The number moves to the part that may have been read, and the size stays the same.
    (result, rewritten) = sim.pause_at_file_operation(
      operation,
      1m,
      () => run_survey(),
      _ => {
        scenarios.wait(1s)
        write_file("share/a", "P12345671\n{filler}")
      },
    )

    if operation == 50 { expect rewritten is none }
    expect result.exit_code == 1 or result.stdout.contains("share/a: changed during the survey")
  })
}

test "a file with a part that wasn't decoded isn't clean" with scenarios {
  visa_section.run(() => {
    write_file(
      "share/a",
      each(
        concat(["Content-Transfer-Encoding: quoted-printable\n\nher passport is P1234=\n5671\n"]),
        concat(["Content-Transfer-Encoding:\n base64\n\nUDEyMzQ1Njcx\n"]),
        concat([utf16("\u{feff}hi\n"), "passport P12345671\r\n"]),
      ),
    )

    result = run_survey()
    expect result.exit_code == 3
    expect result.stdout.contains("share/a: partly read, it has binary or encoded parts")
  })
}

test "nor is a UTF-16 file with a part that's out of step" with scenarios {
  visa_section.run(() => {
    calls = utf16("\u{feff}Calls\r\n")
    write_file(
      "share/a",
      each(
        concat([calls, "ok \r\n", utf16("passport P12345671")]),
        concat([calls, "ok \r\n", utf16("passport P12345671\r\n".repeat(1_000))]),
        concat([calls, utf16("\u{feff}passport P12345671", is_big_endian: true)]),
      ),
    )

    result = run_survey()
    expect result.exit_code == 3
    expect result.stdout.contains("share/a: partly read, it has binary or encoded parts")
  })
}

test "a plain line that leaves UTF-16 in step hides nothing" with scenarios {
  visa_section.run(() => {
    write_file("share/a", concat([
      utf16("\u{feff}Calls\r\n"),
      "ok\r\n",
      utf16("passport P12345671"),
    ]))
    result = run_survey()
    expect result.exit_code == 1 and not result.stdout.contains("Not checked in full")
  })
}

test "saved mail is partly read if it's in base64, and whole if it's in 8bit" with scenarios {
  files = [
    ("a.eml", "To: Ann\nContent-Transfer-Encoding: base64\n\ncGFzc3BvcnQgUDEyMzQ1Njcx\n"),
    ("b.eml", "To: Ann\nContent-Transfer-Encoding: 8bit\n\nLunch at noon\n"),
  ]
  sections = """
    Not checked in full
      share/a.eml: partly read, it has binary or encoded parts
    """
  summary = Summary { bytes: 123, clean: 1, gaps: 1, outcome: :incomplete }
  expect survey_by_folder("--where", files) == reported(sections, summary)
}

const pdf = """
  %PDF-1.4
  1 0 obj<</Filter[/ASCII85Decode/FlateDecode]>>stream
  Garg^;:$^^/1rQr0.Kg)0JkOC0f:aGe5Q^q;K*'G!.skL-i~>
  endstream endobj
  %%EOF

  """

test "a PDF isn't clean, even if something comes before its header" with scenarios {
  files = [("a.pdf", "\n{pdf}"), ("b.pdf", "\u{feff}{pdf}"), ("c.pdf", "{pdf}")]
  sections = """
    Not checked in full
      share/a.pdf: partly read, it has binary or encoded parts
      share/b.pdf: partly read, it has binary or encoded parts
      share/c.pdf: skipped, not a text file
    """
  summary = Summary { bytes: 409, gaps: 3, outcome: :incomplete }
  expect survey_by_folder("--where", files.map(file => (file.0, file.1[..])))
    == reported(sections, summary)
}

test "a note that may be a PDF is still searched" with scenarios {
  sections = """
    Cleanup list
      1. share/
         1 number (1 likely): passport
         share/note.txt
           line 1: passport, named
           there may be more

    Not checked in full
      share/note.txt: partly read, it has binary or encoded parts
    """
  summary = Summary { bytes: 49, gaps: 1, outcome: :found(1) }
  files = [("note.txt", "passport P12345671\nHer scan begins with %PDF-1.7\n")]
  expect survey_by_folder("--where", files) == reported(sections, summary)
}
