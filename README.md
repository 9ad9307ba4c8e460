# survey

Finds applicants' identifying numbers in text files outside the folders where they belong, and
prints a cleanup list that never repeats them. It runs on Linux, and only reads.

Build it with `stet build`, which writes tmp/main. Then try the made-up office in example/:

    $ tmp/main --rules example/office.json example/share
    Cleanup list
      1. example/share/exports/appointments-2026-11-03.csv
         4 numbers (4 likely): passport
         132 bytes, modified 2027-01-09
      2. example/share/scratch/to-call.txt
         3 numbers (3 likely): passport
         48 bytes, modified 2027-01-09
      3. example/share/scratch/?????????.txt
         1 number (1 possible): passport
         27 bytes, modified 2027-01-09

    Probably from one export
      example/share/exports/appointments-2026-11-03.csv
      example/share/scratch/to-call.txt: 3 of its 3 numbers are also in example/share/exports/appointments-2026-11-03.csv

    Not checked in full
      example/share/scratch/scan.pdf: skipped, not a text file

    Summary
      Bytes read: 250
      Files read in full with nothing to remove: 1
      Numbers set aside as harmless: 2
      Approved folders left unread: 1
      Locations not checked in full: 1
      Result: 5 distinct numbers out of place

A `?` stands for a hidden digit or letter, so a masked name usually works as a shell pattern. It can
match other files too, so check the size and the date before you remove one.

| Exit code | Meaning |
|-|-|
| 0 | Clean: everything was checked, and no number is out of place |
| 1 | Numbers were found |
| 2 | The command line or the rules are wrong |
| 3 | No numbers were found, but something was left out or wasn't checked in full |
| 4 | The report couldn't be written |

Name one or more folders. The last name in each one's path is searched too, unless it's `.` or `..`,
but the names above it aren't. A folder is one location, spelled as it was first reached, taking the
command line from the left. `--by folder` ranks folders instead of files.

These options set the budget. When it runs out, or at Ctrl-C, the report has what was found and says
what wasn't finished.

| Option | Default | Limits |
|-|-|-|
| `--max-bytes` | 4G | bytes read in all |
| `--max-file-bytes` | 64M | bytes read of each file, which is held in memory |
| `--max-entries` | 1000000 | files and folders looked at |
| `--max-numbers` | 2000000 | numbers kept in memory, counting each once for each file |
| `--max-places` | 2000000 | places kept in memory for `--where`. The survey goes on without more |
| `--max-time` | 1h | time spent reading. What has been read is still searched and reported |

A million small files took 8 seconds and 450 MB, and an export of 1.7 million numbers 2 seconds.

## Leaving files out
`--skip jpg,png,tar.gz` leaves out each ordinary file whose name ends with a dot and one of those
endings, ignoring ASCII case. An ending is ASCII letters and digits, with single dots between them,
and may have one leading dot, which means nothing. Anything else, such as `*.jpg`, is refused.
Folders, links, pipes and devices are never left out.

A file that's left out isn't opened, even if it's text. It uses none of `--max-bytes` and one of
`--max-entries`, and its name is still searched. It isn't listed or counted as not checked in full,
but counts once on a line of the summary, unless it's in an approved folder that's left unread:

    Files left out by --skip: 2,000

**A survey that left a file out is never clean,** since nothing says what's in that file. If no
numbers were found, it's incomplete and exits with 3.

## Where the numbers are
`--where` ends each entry with rows that say where its numbers are, and why they count:

    its name: passport, unnamed
    column 2, lines 2-51, 60: passport, named
    line 3412: national ID, disputed

A *place* is each occurrence of a number that counts for the location, repeats included, unless
it's ignored or its kind is approved there. One that's weighed as two kinds is a place for each.
Places with the same column, kind and reason share a row. After 20 lines or ranges, the rest are
counted, as in `and 1,203 more lines`.

Lines count from 1, and end at LF, CRLF or a lone CR. A column counts cells from 1, empty ones
included. It's only given in a table whose headings have one of the rules' words, and not for a cell
of several lines. Nothing from inside a file is printed, and line numbers that happen to spell a
matched number are masked.

| Reason | How it was weighed where it stands, whatever other files say |
|-|-|
| `named` | A word or heading names its kind |
| `wrong check digit` | It's named, but fails the check |
| `unnamed` | The words say nothing |
| `disputed` | The words disagree |
| `looks harmless` | It was set aside there, but the same number counts |

With `--by folder`, an entry has the folder's own rows, and then each of its files that would be
listed without that option, with its rows below it.

**If the rows end with `there may be more`, cleaning those lines isn't enough.** The location was left
out or wasn't checked in full, or `--max-places` ran out before its last occurrence. Each occurrence
that could become a place uses one, in the order found, even if it's set aside and never counts.
Clean what's given and survey again, or raise the limit. Without `--where`, `--max-places` does
nothing.

## The rules file
See [example/office.json](example/office.json). `harmless_words` mark numbers that aren't
identifiers, such as invoice numbers, and can't have digits. Each of the `kinds` has a `name`, and
these:

- `shapes`: `#` is a digit, `@` a letter and `*` either. Capitals and digits stand for themselves.
  A space, a dash or a dot marks where people may write any one of those three. Case is ignored.
- `check` (optional): how the last character follows from the rest. It's `"luhn"`, `"icao"`, or a
  rule such as `{"weighted": {"weights": [7, 3, 1], "characters": "0123456789"}}`. The weights repeat
  from the left, and A is worth 10. The sum, modulo the count of `characters`, picks one of them.
- `words` (optional): words and phrases that name this kind, in text or in a column's heading.
  Only their letters count, so one with a digit, such as "I-94", is refused.
- `approved` (optional): folders that may hold this kind. A relative path starts at the working
  folder, so absolute ones are safer. A folder that's approved for every kind isn't read.

## How a number is weighed

| Nearby words or its heading | Check digit is right, or there's none | Check digit is wrong |
|-|-|-|
| name its kind | likely | possible |
| say nothing, or disagree | possible | ignored |
| call it harmless | set aside | ignored |

A kind's word reaches eight words either way on its line, and says nothing about a number that lacks
the kind's shape. A harmless word reaches three words, and only forward. So in `Phone call:
P12345671 is her passport` the words disagree, and the number is possible. The longest phrase wins,
so "passport fee" can be harmless, though "passport, fee" still names a passport. A round or square
bracket, a colon, and a dash with a space on each side split a phrase as that comma does, but don't
shorten a word's reach.

All this holds in sentences, in a table's remarks, and in the names of files and folders. Under a
heading that has one of the rules' words, the words in a row's other cells don't count, unless the
row is a form's field and its value. So a ledger's invoice number stays set aside beside "passport
renewal". A line in a table that isn't one of its rows, such as the subtitle "Passport renewals",
stops harmless headings from counting, but only for numbers with the shape of a kind that it names.

A harmless word doesn't reach past the end of a sentence: `!`, `?`, or a full stop after a word of
four or more letters, where a space or the line's end follows. Nor does it reach past a closing or
empty tag whose name has a harmless word, as `</phone>` or `<phone/>`. That holds for the line above
a list too, but not for a column's heading.

Looking after a number stops at the end of its line or table cell, or at the next number. A kind's
word between two numbers belongs to the later one alone if that one is in reach and has the kind's
shape, even with a wrong check digit. Otherwise it reaches back to the earlier one. So in `P12345671
is her passport, fee on invoice 046454286` the passport is likely and the invoice number is set
aside, but in `invoice P12345671, passport P76543219` the first number is set aside.

A number inside a decimal fraction or a hexadecimal code, such as a hash, is set aside unless a word
names its kind. A code's whole run of letters and digits, the number included, has no letter after
F. So the number in `P12345671v2.txt` is possible.

Likely and possible numbers are counted. A number that's likely in one stray file moves up a row in
the others. One in ten random numbers passes a check digit, so a long file of figures can rank high
with only possible ones.

The rules for codes and for a harmless word's reach are guesses, and can still call a file clean
while it holds a real number:
- `20261103C12345670.txt` passes for a hexadecimal code, and the list item `1.046454286` for a
  fraction.
- In `Invoice is due. P12345671`, "due" is too short to end the sentence. A full stop after a
  bracket, a quote or a number doesn't end one either.
- In `<td>Phone</td><td>P12345671</td>`, no tag has a harmless name, so "Phone" reaches the number.

A first line such as "Dear Bob, invoice attached" can pass for headings. If "Ann Lee, P12345671"
comes straight after it, that number is set aside.

Some subtitles can't be told from a second table's headings, and are taken for them. One has as many
cells as its ledger and names a kind in the harmless column, as "Passport renewals, November" does
below `invoice,amount`. Another has two lines that line up with each other. The ledger's invoice
numbers are then listed, even those without the shape of the kind that's named.

Numbers are only seen as their shapes describe them, so not when they're split across lines or
encoded. PDFs, spreadsheets, archives and the encoded parts of e-mails aren't opened, and are listed
as not checked.

## What's proved, and what's tested
Each rule is proved up to a point, which is given with it. The proofs take the system's answers
about files and folders as true.

**No number is repeated.** Each number that's weighed as likely, possible or set aside is recorded,
even in an approved folder, and none of those appears in the report, in any case or with any
punctuation but `?` between its characters. Masking hides them in full and changes nothing else.
With `--where` it's done twice, before and after the rows go in. No refusal is printed once a number
has been weighed. An ignored number isn't recorded. Hiding whatever else looks like a number in a
path or an error message is only tested, and so is replacing a name's own `?` and its non-ASCII
digits.

**Repeats count once.** Spellings that differ in case, spaces, dashes or dots are the same number,
different numbers never are, and a repeat doesn't raise a location's count. Turning UTF-16, other
scripts' digits and invisible characters into plain text is only tested.

**What's skipped isn't clean.** Each folder on the command line, and each name listed below it, is
either checked or recorded as a gap, its own or that of a folder above it. Checked means that its
name was searched, if its path ends in one, and that it's one of these:
- a file that gave as many bytes as it held, all of whose text was searched
- a folder whose names were all visited
- a folder that was reached before, or is approved for every kind

Telling text from other data, noticing a part that's encoded, noticing that a file or a folder
changed meanwhile, and listing the gaps in the report are only tested.

**Leaving files out.** No surveyed file whose name ends with a dot and one of `--skip`'s endings is
opened. Only such ordinary files are left out, so none is without `--skip`. Each one that's reached
is left out, unless it's recorded as changed, unreadable or unfinished. A left-out file's name was
searched, and it's recorded as a gap, so the survey isn't clean. The endings are just those in the
list that was given. Which lists are refused is only tested, and so are counting these files in the
summary, keeping them off "Not checked in full", and what they use of `--max-entries`.

**The verdict.** After a survey, the exit code is 1 if a likely or possible number was recorded
outside its approved folders, or else 3 if there's a gap, or else 0. It's 4 if the report can't be
written. The report ends with the words for the same verdict, and masking can't turn them into
"clean". Without a survey the code is 2, unless help was asked for. That a correct command line
starts a survey is only tested, and so are the summary's figures.

**The cleanup list.** It has each location with a stray number once, and no others, in order of
distinct numbers. A location's count is exactly its likely and possible numbers, and those set aside
that are likely somewhere else. With `--by folder`, a folder's count is the distinct numbers that
its name and the files directly in it count, in the same order. Visits to a folder under one path
are merged, with no number lost or made up, so no folder's path is listed twice. Giving a folder the
same path however it's reached is only tested, and so are breaking ties, the split into likely and
possible, and wording the list.

**Approved folders.** A folder is approved for a kind exactly if its parent is, or it has the device
and inode of one that the rules name for that kind. A number is never counted as a kind that's
approved where it is. For a folder on the command line, the system's resolved paths say which
approved folders it's below, so a second mount of a subfolder isn't known to be approved, and a
link's name is approved if the folder that it leads to is.

**Weighing.** Each match is weighed as each kind that it fits, by the table above if no other kind's
word competes for it. One that's inside a code takes the last row unless it's named. A number isn't
set aside if a word for its kind is among those that were read for it. It's only set aside if a
harmless word or heading is among them, or it's in a decimal fraction or a run that's all
hexadecimal. The weight arrives at the number's location and is never lowered there, unless its kind
is approved there or `--max-numbers` runs out, which leaves a gap. That a hash or a fraction is
taken for a code is only tested.

Choosing the line, cell, heading or list that's read for a number is only tested, and so is all that
tells a table from other text. A mistake there can set a real number aside, and leave a file clean.

**Words.** Of the words before or after a number, a kind's phrase counts within eight words, unless
it's broken by a pause, overlapped by an unbroken phrase at least as long, or belongs to the next
number. Except as a heading or down a list, no phrase reaches further, and a harmless one reaches
three words at most, and only forward. That a harmless phrase does count, or hides a shorter one, is
only tested. So are stopping it at the end of a sentence or a tag, splitting text into words, and
telling which marks are pauses.

**Places.** With `--where`, each occurrence that's weighed, and whose kind isn't approved there, is
kept with its number, kind, reason and line, or else its location is marked as having more. Nothing
else is kept. No more are kept than the limit, and none is dropped while there's room. Grouping the
kept places into rows gives each line with a number that counts, and no other, and so does joining
lines into ranges. The rows end with `there may be more` if the location has that mark or a gap.

Turning CR and CRLF into line ends, finding a place's column, and carrying the limit and the places
from the command line to the report are only tested. So are ordering and wording the rows, counting
the lines after the twentieth range, putting the rows under the right entry, and that the two
options only add lines. The verdict and the cleanup list are proved with them as without.

**The budget.** A survey has one budget, with the command line's sizes, and the surveyed files are
never read past `--max-bytes` or `--max-file-bytes`. The other limits are only tested.

**It only reads.** The program has no call that changes a file. Its limits allow no network and no
other program.

Finding what has a number's shape, check digits, reading the rules and the grouping by export are
only tested. src/main.tests compares whole surveys with a plain model, with and without `--where`
and `--skip`. src/reach.tests does the same for the words on a number's line, and src/columns.tests
draws tables, forms and lists.
