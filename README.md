# survey

Finds applicants' identifying numbers in text files outside the folders where they belong, and
prints a cleanup list that never repeats them. It runs on Linux, and only reads.

Build it with `stet build`, which writes tmp/main. Then try the made-up office in example/:

    $ tmp/main --rules example/office.json example/share
    Cleanup list
      1. example/share/exports/appointments-2026-11-03.csv
         4 numbers (4 likely): passport
         132 bytes, modified 2027-01-09
      2. example/share/scratch/to-call.txt
         3 numbers (3 likely): passport
         48 bytes, modified 2027-01-09
      3. example/share/scratch/?????????.txt
         1 number (1 possible): passport
         27 bytes, modified 2027-01-09

    Probably from one export
      example/share/exports/appointments-2026-11-03.csv
      example/share/scratch/to-call.txt: 3 of its 3 numbers are also in example/share/exports/appointments-2026-11-03.csv

    Not checked in full
      example/share/scratch/scan.pdf: skipped, not a text file

    Summary
      Bytes read: 250
      Files read in full with nothing to remove: 1
      Numbers set aside as harmless: 2
      Approved folders left unread: 1
      Locations not checked in full: 1
      Result: 5 distinct numbers out of place

A `?` stands for a hidden digit or letter, so a masked name usually works as a shell pattern. It can
match other files too, so check the size and the date before you remove one.

| Exit code | Meaning |
|-|-|
| 0 | Clean: everything was checked, and no number is out of place |
| 1 | Numbers were found |
| 2 | The command line or the rules are wrong |
| 3 | No numbers were found, but something was left out or wasn't checked in full |
| 4 | The report couldn't be written |

Name one or more folders. The last name in each one's path is searched too, unless it's `.` or `..`,
but the names above it aren't. A folder is one location, spelled as it was first reached, taking the
command line from the left. `--by folder` ranks folders instead of files.

These options set the budget. When it runs out, or at Ctrl-C, the report has what was found and says
what wasn't finished.

| Option | Default | Limits |
|-|-|-|
| `--max-bytes` | 4G | bytes read in all |
| `--max-file-bytes` | 64M | bytes read of each file, which is held in memory |
| `--max-entries` | 1000000 | files and folders looked at |
| `--max-numbers` | 2000000 | numbers kept in memory, counting each once for each file |
| `--max-places` | 2000000 | places kept in memory for `--where`. The survey goes on without more |
| `--max-time` | 1h | time spent reading. What has been read is still searched and reported |

A million small files took 8 seconds and 450 MB, and an export of 1.7 million numbers 2 seconds.

## Leaving files out
`--skip jpg,png,tar.gz` leaves out each ordinary file whose name ends with a dot and one of those
endings, ignoring ASCII case. An ending is ASCII letters and digits, with single dots between them,
and may have one leading dot, which means nothing. Anything else, such as `*.jpg`, is refused.
Folders, links, pipes and devices are never left out.

A file that's left out isn't opened, even if it's text. It uses none of `--max-bytes` and one of
`--max-entries`, and its name is still searched. It isn't listed or counted as not checked in full,
but counts once on a line of the summary, unless it's in an approved folder that's left unread:

    Files left out by --skip: 2,000

**A survey that left a file out is never clean,** since nothing says what's in that file. If no
numbers were found, it's incomplete and exits with 3.

## Where the numbers are
`--where` ends each entry with rows that say where its numbers are, and why they count:

    its name: passport, unnamed
    column 2, lines 2-51, 60: passport, named
    line 3412: national ID, disputed

A *place* is each occurrence of a number that counts for the location, repeats included, unless
it's ignored or its kind is approved there. One that's weighed as two kinds is a place for each.
Places with the same column, kind and reason share a row. After 20 lines or ranges, the rest are
counted, as in `and 1,203 more lines`.

Lines count from 1, and end at LF, CRLF or a lone CR. A column counts cells from 1, empty ones
included. It's only given in a table whose headings have one of the rules' words, and not for a cell
of several lines. Nothing from inside a file is printed, and line numbers that happen to spell a
matched number are masked.

| Reason | How it was weighed where it stands, whatever other files say |
|-|-|
| `named` | A word or heading names its kind |
| `wrong check digit` | It's named, but fails the check |
| `unnamed` | The words say nothing |
| `disputed` | The words disagree |
| `looks harmless` | It was set aside there, but the same number counts |

With `--by folder`, an entry has the folder's own rows, and then each of its files that would be
listed without that option, with its rows below it.

**If the rows end with `there may be more`, cleaning those lines isn't enough.** The location was left
out or wasn't checked in full, or `--max-places` ran out before its last occurrence. Each occurrence
that could become a place uses one, in the order found, even if it's set aside and never counts.
Clean what's given and survey again, or raise the limit. Without `--where`, `--max-places` does
nothing.

## The rules file
See [example/office.json](example/office.json). `harmless_words` mark numbers that aren't
identifiers, such as invoice numbers, and can't have digits. Each of the `kinds` has a `name`, and
these:

- `shapes`: `#` is a digit, `@` a letter and `*` either. Capitals and digits stand for themselves.
  A space, a dash or a dot marks where people may write any one of those three. Case is ignored.
- `check` (optional): how the last character follows from the rest. It's `"luhn"`, `"icao"`, or a
  rule such as `{"weighted": {"weights": [7, 3, 1], "characters": "0123456789"}}`. The weights repeat
  from the left, and A is worth 10. The sum, modulo the count of `characters`, picks one of them.
- `words` (optional): words and phrases that name this kind, in text or in a column's heading.
  Only their letters count, so one with a digit, such as "I-94", is refused.
- `approved` (optional): folders that may hold this kind. A relative path starts at the working
  folder, so absolute ones are safer. A folder that's approved for every kind isn't read.

## How a number is weighed

| Nearby words or its heading | Check digit is right, or there's none | Check digit is wrong |
|-|-|-|
| name its kind | likely | possible |
| say nothing, or disagree | possible | ignored |
| call it harmless | set aside | ignored |

A kind's word reaches eight words either way on its line, and says nothing about a number that lacks
the kind's shape. A harmless word reaches three words, and only forward. So in `Phone call:
P12345671 is her passport` the words disagree, and the number is possible. The longest phrase wins,
so "passport fee" can be harmless, though "passport, fee" still names a passport. A round or square
bracket, a colon, and a dash with a space on each side split a phrase as that comma does, but don't
shorten a word's reach.

All this holds in sentences, in a table's remarks, and in the names of files and folders. Under a
heading that has one of the rules' words, the words in a row's other cells don't count, unless the
row is a form's field and its value. So a ledger's invoice number stays set aside beside "passport
renewal". A line in a table that isn't one of its rows, such as the subtitle "Passport renewals",
stops harmless headings from counting, but only for numbers with the shape of a kind that it names.

Spaces that pad a table's cells don't move a number out from under its heading. Nor does a
full-width comma, semicolon or bar in a cell, if the row lines up by its ordinary separator alone.

A harmless word doesn't reach past the end of a sentence: `!`, `?`, or a full stop after a word of
four or more letters, where a space or the line's end follows. Nor does it reach past a closing or
empty tag whose name has a harmless word, as `</phone>` or `<phone/>`. That holds for the line above
a list too, but not for a column's heading.

Looking after a number stops at the end of its line or table cell, or at the next number. A kind's
word between two numbers belongs to the later one alone if that one is in reach and has the kind's
shape, even with a wrong check digit. Otherwise it reaches back to the earlier one. So in `P12345671
is her passport, fee on invoice 046454286` the passport is likely and the invoice number is set
aside, but in `invoice P12345671, passport P76543219` the first number is set aside.

A number inside a decimal fraction or a hexadecimal code, such as a hash, is set aside unless a word
names its kind. A code's whole run of letters and digits, the number included, has no letter after
F. So the number in `P12345671v2.txt` is possible.

Likely and possible numbers are counted. A number that's likely in one stray file moves up a row in
the others. One in ten random numbers passes a check digit, so a long file of figures can rank high
with only possible ones.

Where two readings of one kind overlap, one with the same mark in every gap wins over one with mixed
marks, unless only the mixed one has a right check digit. So `103 046-454-286` is a row number and
a national ID. If its own check digit is right, it also wins over a reading that runs into it by
another mark, and has only spaces or leaves a gap empty, as in `103 100 046-454-286`. In any other
overlap, a right check digit wins, and then the first reading. **So a row number that's joined by
the number's own mark, as in `103 046 454 286`, is read as part of it one time in ten.** That number
may then count twice, or be set aside by a word before the row number. A printed name hides every
reading.

The rules for codes and for a harmless word's reach are guesses, and can still call a file clean
while it holds a real number:
- `20261103C12345670.txt` passes for a hexadecimal code, and the list items `1.046454286` and
  `1.046 454 286` for fractions. One with a dash in every gap doesn't.
- In `Invoice is due. P12345671`, "due" is too short to end the sentence. A full stop after a
  bracket, a quote or a number doesn't end one either.
- In `<td>Phone</td><td>P12345671</td>`, no tag has a harmless name, so "Phone" reaches the number.

A first line such as "Dear Bob, invoice attached" can pass for headings. If "Ann Lee, P12345671"
comes straight after it, that number is set aside.

Some subtitles can't be told from a second table's headings, and are taken for them. One has as many
cells as its ledger and names a kind in the harmless column, as "Passport renewals, November" does
below `invoice,amount`. Another has two lines that line up with each other. The ledger's invoice
numbers are then listed, even those without the shape of the kind that's named.

Numbers are only seen as their shapes describe them, so not when they're split across lines or
encoded. PDFs, spreadsheets, archives and the encoded parts of e-mails aren't opened, and are listed
as not checked.

A file that begins with `%PDF-` is skipped. If that begins later in a text file's first 1,024 bytes,
the file may be a PDF or a note about one, so it's searched and listed as partly read. A PDF whose
header comes later still, and that has no control characters, passes for text.

A UTF-16 file is listed as partly read if it shows that it's out of step, as after a plain line of
an odd size or a file in the other byte order. The signs are those that no intact text has: an odd
count of bytes, or a byte-order mark, a line break or a 1 with its two bytes the wrong way round. So
in a file of even size, a garbled stretch can be missed if it has no CRLF, or if it's both shifted
and in the other byte order. Plain text that leaves the file in step is only noticed by a run of
four ASCII digits.

## What's proved, and what's tested
**"Clean" doesn't prove that a file holds no number.** The proofs cover which files are searched,
and what becomes of a number once it's found. The steps in between are only tested, and a mistake in
any of them can leave a file clean that shouldn't be:
- reading the rules file
- turning a file into plain text, including UTF-16, other scripts' digits and invisible characters
- finding what has a number's shape, working out its check digit, and choosing among overlaps
- splitting text into words, and tables into cells
- choosing the line, cell, heading or list whose words are read for a number

[REVIEWS.md](REVIEWS.md) has cases where that happens, and says which are fixed. The proofs also
take the system's answers about files and folders as true. Within those limits, each rule below is
proved, apart from what it lists as only tested.

**No number is repeated.** No number that was found appears in the report, in any case or with any
punctuation but `?` between its characters. That includes numbers that are set aside or approved,
but not those that are ignored for a wrong check digit. Masking hides them in full and changes
nothing else. Once a number has been found, no error about the command line or the rules is printed.

Only tested: hiding whatever else looks like a number in a path or an error message, and replacing a
name's own `?` and its non-ASCII digits.

**Repeats count once.** Spellings that differ in case, spaces, dashes or dots are the same number,
different numbers never are, and a repeat doesn't raise a location's count.

**What's skipped isn't clean.** Each folder on the command line, and each name listed below it, is
either checked, or it or a folder above it is marked as unchecked. Checked means that its name was
searched, if its path ends in one, and that it's one of these:
- a file that was read to its end, and whose text was searched
- a folder whose names were all visited
- a folder that was reached before, or is approved for every kind

Only tested: telling text from other data, noticing a part that's encoded or out of step, or a late
PDF header, noticing that a file or a folder changed meanwhile, and the list under "Not checked in
full".

**Leaving files out.** No surveyed file with one of the endings given to `--skip` is opened. Only
ordinary files with those endings are left out, and each one that's reached is, unless it's marked
as changed, unreadable or unfinished. A left-out file's name is searched, and the file is marked as
unchecked, so the survey isn't clean.

Only tested: which lists of endings are refused, keeping these files off "Not checked in full", and
what they use of the budget.

**The verdict.** After a survey, the exit code is 1 if a likely or possible number was found outside
its approved folders, or else 3 if anything is marked as unchecked, or else 0. It's 4 if the report
can't be written. The report's last line gives the same verdict, and masking can't turn it into
"clean". Without a survey the code is 2, unless help was asked for.

Only tested: that a correct command line starts a survey, and the summary's figures.

**The cleanup list.** It has each location with a stray number once, and no others, with the most
distinct numbers first. A location's count is exactly its likely and possible numbers, and those set
aside that are likely somewhere else. With `--by folder`, a folder's count is the distinct numbers
that count in its name and in the files directly in it. A folder that's reached twice by one path is
listed once, with no number lost or made up.

Only tested: that a folder reached by two different paths is listed once, breaking ties, the split
into likely and possible, wording the list, and "Probably from one export".

**Approved folders.** A folder is approved for a kind exactly if its parent is, or the rules name
that very folder, which is known by its device and inode. A number is never counted as a kind that's
approved where it is. A folder on the command line is approved by its real path, with links
resolved. So a link's name is approved if the folder that it leads to is, and a second mount of an
approved folder's subfolder isn't approved.

**Weighing.** A number is weighed as each kind whose shape it has, by the table above, unless a word
names it as another of those kinds. One in a decimal fraction or a hexadecimal code takes the last
row unless it's named. A number is never set aside if a word for its kind is among those read for
it. It's only set aside if a harmless word or heading is among them, or it's in such a fraction or
code. A weaker occurrence in the same location never lowers its weight. No occurrence is dropped
after it's weighed, unless it's ignored or approved, or `--max-numbers` runs out and the location is
marked as unchecked.

Only tested: that every hash and fraction is recognized as one.

**Words.** This rule only covers the words that are read for a number, which usually stop at its
line's or cell's end, or at another number. Among those, a kind's phrase counts within eight words.
The exceptions are a phrase that's split, as by a comma, one that overlaps another at least as long,
and one that belongs to the next number. No phrase reaches further, except as a heading or down a
list. A harmless one reaches three words at most, and only forward.

Only tested: that a harmless phrase does count, that it hides a shorter one, that it stops at the
end of a sentence or a tag, and which marks split a phrase.

**Places.** With `--where`, each occurrence that isn't ignored or approved is kept with its kind,
reason and line, or else its location is marked as having more. Nothing else is kept. No more are
kept than the limit, and none is dropped while there's room. Grouping them into rows and ranges
gives each kept line with a number that counts, and no other. The rows end with `there may be more`
if the location is marked as having more, or as unchecked.

Only tested: counting CR and CRLF as line ends, a place's column, and passing `--max-places` and the
places on to the report. So are ordering and wording the rows, the count after the twentieth range,
putting the rows under the right entry, and that the two options only add lines.

**The budget.** The surveyed files are never read past `--max-bytes` or `--max-file-bytes`.

Only tested: the other limits. Turning a size such as `500M` into bytes is left to Stet's library.

**It only reads.** The program has no call that changes a file, and may use no network and no other
program.

src/main.tests compares whole surveys with a plain model, with and without `--where` and `--skip`.
src/reach.tests does the same for the words on a number's line, and src/columns.tests draws tables,
forms and lists.
