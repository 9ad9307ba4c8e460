# survey

An office should keep its applicants' passport numbers in their case folders, but exports and
scratch notes carry them elsewhere. This program searches text files and their names for such
numbers, and prints a cleanup list that never repeats them. It runs on Linux, and it only reads.

It can miss a number, so read [its limits](#limits) before you trust a result of "clean".

## Running a survey
Build the program with `stet build`, which writes tmp/main. Give it a rules file and one or more
folders. This command surveys the made-up office in example/:

    $ tmp/main --rules example/office.json --by folder --where example/share
    Cleanup list
      1. example/share/exports/
         4 numbers (4 likely): passport
         example/share/exports/appointments-2026-11-03.csv
           column 2, lines 2-5: passport, named
      2. example/share/scratch/
         4 numbers (3 likely, 1 possible): passport
         example/share/scratch/to-call.txt
           lines 1-4: passport, unnamed
         example/share/scratch/?????????.txt
           its name: passport, unnamed

    Probably from one export
      example/share/exports/appointments-2026-11-03.csv
      example/share/scratch/to-call.txt: 3 of its 3 numbers are also in example/share/exports/appointments-2026-11-03.csv

    Not checked in full
      example/share/scratch/scan.pdf: skipped, not a text file

    Summary
      Bytes read: 250
      Files read in full with nothing to remove: 1
      Numbers set aside as harmless: 2
      Approved folders left unread: 1
      Locations not checked in full: 1
      Result: 5 distinct numbers out of place

The list begins with the location that has the most distinct numbers. Without `--by folder`, it
ranks the files, and gives each one's size and date. A `?` hides a digit or a letter, so a masked
name usually works as a shell pattern.

`--where` adds the rows that say where the numbers are, and why they count. If they end with `there
may be more`, cleaning those lines isn't enough, because the location wasn't checked in full or
`--max-places` ran out. Clean what's given and survey again, or raise the limit.

`--skip jpg,png,tar.gz` leaves files with those endings unopened, though their names are still
searched. A survey that left a file out is never clean.

| Exit code | Meaning |
|-|-|
| 0 | The survey is clean: everything was checked, and no number was found out of place. |
| 1 | Numbers were found. |
| 2 | The command line or the rules are wrong. |
| 3 | No numbers were found, but something was left out or wasn't checked in full. |
| 4 | The report couldn't be written. |

### The budget
When the budget runs out, or you press Ctrl-C, the report gives what was found and says what wasn't
finished. Running out of places only shortens the rows.

| Option | Default | What it limits |
|-|-|-|
| `--max-bytes` | 4G | bytes read in all |
| `--max-file-bytes` | 64M | bytes read of each file, which is held in memory |
| `--max-entries` | 1000000 | files and folders looked at |
| `--max-numbers` | 2000000 | numbers kept in memory, counting each once for each file |
| `--max-places` | 2000000 | occurrences kept in memory for `--where` |
| `--max-time` | 1h | time spent reading |

A million small files took 8 seconds and 450 MB, and an export of 1.7 million numbers 2 seconds.

### The rules file
Start from [example/office.json](example/office.json). Its `harmless_words` mark numbers that aren't
identifiers, such as invoice numbers. Each of its `kinds` has a `name` and `shapes`, and may have
the rest of these:

- `shapes` says how the number is written. `#` is a digit, `@` a letter and `*` either, and capitals
  and digits stand for themselves. A space, a dash or a dot marks where people may write any one of
  those three. Case is ignored.
- `check` says how the last character follows from the rest. It's `"luhn"`, `"icao"`, or a rule such
  as `{"weighted": {"weights": [7, 3, 1], "characters": "0123456789"}}`. The weights repeat from the
  left, and A is worth 10. The sum, modulo the count of `characters`, picks one of them.
- `words` lists the words and phrases that name this kind. Like harmless words, they can't have
  digits.
- `approved` lists the folders that may hold this kind. A relative path starts at the working
  folder, so absolute ones are safer. A folder that's approved for every kind isn't read.

### How a number is weighed
A number is weighed by its check digit, and by its column's heading or the words near it. A kind's
word reaches eight words either way on its line. A harmless word reaches three, and only forward.

| The words | Check digit is right, or there's none | Check digit is wrong |
|-|-|-|
| name its kind | likely (`named`) | possible (`wrong check digit`) |
| say nothing | possible (`unnamed`) | ignored |
| disagree | possible (`disputed`) | ignored |
| call it harmless | set aside (`looks harmless`) | ignored |

Likely and possible numbers are counted. If a number is likely in one stray file, it becomes likely
where it was possible, and possible where it was set aside. [NOTES.md](NOTES.md) has the finer
rules.

## What is proved
The proofs cover which files are searched, and what becomes of a number once it's found. **They
don't show that a clean file holds no number,** since finding numbers is only tested. They also take
the system's answers about files and folders as true.

- **No number is repeated.** No number that was found appears in the report, in any case or with any
  punctuation but `?` between its characters, unless it was ignored for a wrong check digit. Masking
  hides each in full and changes nothing else. Once a number has been found, no error about the
  command line or the rules is printed.
- **Repeats count once.** Spellings that differ in case, spaces, dashes or dots are the same number,
  different numbers never are, and a repeat doesn't raise a location's count.
- **What's skipped isn't clean.** Each folder on the command line, and each name listed below it, is
  checked, or else it or a folder above it is marked as unchecked. Checking searches its name, if
  its path ends in one. It reads a file to its end and searches its text, and it visits all of a
  folder's names, unless that folder was reached before or is approved for every kind.
- **`--skip` leaves out the right files.** No surveyed file with one of its endings is opened. Only
  ordinary files with those endings are left out, and each one that's reached is, unless it's marked
  as changed, unreadable or unfinished. Its name is searched, and it's marked as unchecked.
- **The verdict follows the findings.** After a survey, the exit code is 1 if a likely or possible
  number was found outside its approved folders, or else 3 if anything is marked as unchecked, or
  else 0. It's 4 if the report can't be written. The last line gives the same verdict, and masking
  can't turn it into "clean". Without a survey the code is 2, unless help was asked for.
- **So does the cleanup list.** It has each location with a stray number once, and no others, with
  the most distinct numbers first. A location counts exactly its likely and possible numbers, and
  those set aside that are likely somewhere else. With `--by folder`, a folder counts those of its
  name and of the files directly in it. A folder that's reached twice by one path is listed once,
  with no number lost or made up.
- **Approvals hold.** A folder is approved for a kind exactly if its parent is, or the rules name
  that very folder, which is known by its device and inode. One on the command line goes by its real
  path. A number is never counted as a kind that's approved where it is.
- **Weighing follows the table.** A number is weighed as each kind whose shape it has, unless a word
  names it as another of them. One in a decimal fraction or a hexadecimal code takes the last row
  unless it's named. Only that, or a harmless word or heading, sets a number aside, and never if a
  word for its kind is among those read for it. A weaker occurrence never lowers its weight in a
  location. None is dropped unless it's ignored or approved, or `--max-numbers` runs out and the
  location is marked as unchecked.
- **Words have a set reach.** Among the words that are read for a number, a kind's phrase
  counts within eight, unless it's split, overlaps another at least as long, or belongs to the next
  number. No phrase reaches further, except as a heading or down a list. A harmless one reaches
  three words at most, and only forward.
- **Places are kept.** With `--where`, each occurrence that isn't ignored or approved is kept with
  its kind, reason and line while the limit has room, and otherwise its location is marked as having
  more. Nothing else is kept. Grouping them gives each kept line with a number that counts, and no
  other. The rows end with `there may be more` if the location has more, or is marked as unchecked.
- **It only reads, and within its budget.** The surveyed files are never read past `--max-bytes` or
  `--max-file-bytes`. The program has no call that changes a file, and may use no network and no
  other program.

## What is only tested
- **Finding numbers is only tested,** and a mistake here can leave a file clean. That means reading
  the rules, telling text from other data, decoding it and noticing what stays hidden. It also means
  matching shapes, working out check digits, choosing among overlaps, and recognizing every hash and
  fraction.
- **So is choosing the words for a number.** That means splitting text into words and tables into
  cells, and picking the line, cell, heading or list to read. It also means where a phrase is split,
  and that a harmless one does count, hides a shorter one, and stops at a sentence's or a tag's end.
- **So are parts of the walk.** These are noticing that a file or a folder changed, listing a folder
  once if two different paths reach it, the budget's other limits, and what a left-out file uses of
  them.
- **So is reading the command line,** including that a correct one starts a survey, which lists of
  endings are refused, and what a size such as `500M` means.
- **So is the rest of the report.** That means its wording, its ties, the split into likely and
  possible, the summary's figures, "Probably from one export" and "Not checked in full". It also
  means hiding whatever else looks like a number in a path or an error, and replacing a name's own
  `?` and non-ASCII digits.
- **So is the rest of `--where`.** That means columns, CR and CRLF as line ends, passing the places
  on to the report, the rows' order and the entry that they're under, the count after the twentieth
  range, and that the option only adds lines.

Run the proofs with `stet prove`, and the tests with `stet test --scripts`. The tests in
src/surveys/ run whole surveys, and compare them with examples and with plain models.

## Limits
PDFs, spreadsheets, archives and e-mail attachments aren't opened, and are listed as not checked in
full. **In the first three groups below, though, a survey can say "clean" of a real number.**

**Some numbers are never seen.**
- A number has to be written as its shape says. It's missed with an underscore, two spaces, a line
  break, an escape such as `&nbsp;` or a Windows-1252 dash in a gap, or with a Cyrillic Р for its P.
  It's also missed straight after `%20` or a terminal's color code, or with Latin-1 no-break spaces
  in a name.
- Big5, Shift JIS and GBK text can hide a number, and isn't listed as partly read. Nor are an
  e-mail's encoded subject, a uuencoded attachment, or a base64 part that's quoted with `>`.
- A PDF passes for text if it has no control characters, and no header in its first 1,024 bytes.
- A garbled stretch of a UTF-16 file of even size can go unnoticed if it has no CRLF, or is both
  shifted and in the other byte order. So can added plain text without four digits in a row.
- A file is missed if it's moved, during the survey, into a folder that's already done.

**Some are misjudged, and most of those are set aside.**
- A harmless word counts in its everyday sense too, as in `In order to renew P12345671` and `iPhone
  scan P12345671.txt`.
- It reaches past a full stop after a short word, a bracket, a quote or a number, as in `Invoice is
  due. P12345671`. It also passes `،`, `、`, `。` and JSON's `\n`, and reaches the value in
  `<td>Phone</td><td>P12345671</td>` or after an SQL dump's list of columns.
- `20261103C12345670.txt` passes for a hexadecimal code, and the list items `1.046454286` and `1.046
  454 286` pass for fractions.
- A row number that's joined by the number's own mark, as in `103 046 454 286`, is taken for part of
  it one time in ten. The number may then count twice, or be set aside by an earlier word.
- If two kinds share a word and a shape, the later one in the rules takes the number, whatever its
  check digit. In a folder that's approved for just that kind, it isn't listed.

**Some tables are misread.** A mistyped number is then ignored, a valid one may be set aside, and an
invoice number may be listed.
- A row loses its headings if it has an inch mark, or an empty cell in a table that's lined up with
  spaces. So do the rows after an empty one in a tab-separated table, and lines that end in CR CR
  LF.
- A table has no headings if it's drawn with `│`, or if commas outnumber the tabs or semicolons that
  separate them. A heading isn't read if it has a line break, or before its last 128 bytes.
- Other lines can pass for headings. These include a first line such as "Dear Bob, invoice
  attached", a row with no number that says "passport" in a harmless column, and a subtitle such as
  "Passport renewals, November" that lines up with its ledger or with the next line.
- If two exports are joined with no blank line, the second one's headings can pass for a row.

**The report can also mislead in other ways.**
- One in ten random numbers passes a check digit, so a long file of figures can rank high with only
  possible ones. A letter in a cell cancels a harmless heading, so `046454286 (paid)` is listed
  under "invoice".
- An intact UTF-16 file can be listed as partly read, if it has `%PDF-` near its start or characters
  such as `㈱` whose bytes look like digits.
- "Probably from one export" only compares the headings of each file's first table with a likely
  number.
- A masked name can match other files too, so check the size and the date before you remove one.
  Dates are in UTC, and may be a day away from your own.
