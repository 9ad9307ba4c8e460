# Notes

## Open questions
- **Is `103 100 046-454-286` read as before?** No. Neither reading has mixed marks, so the ticket's
  rule leaves it alone, but then the number wouldn't count once, against rule 16. So it wins here,
  and in `103103 046-454-286`. Row numbers with dashes or dots between them, as in
  `103-100-046 454 286`, can't be told from a number with figures after it, and are read as before.
- **Is `1.046 454 286` a row number and an ID, or a decimal fraction?** A fraction, as before, so
  it's set aside unless it's named. With a dash in every gap, it's an ID.
- **Is an intact UTF-16 file with `%PDF-` near its start partly read?** Yes. The ticket says that
  intact ones answer as before, but this one may be a PDF that a shell converted, and rule 3 wins.

## Rules that must always hold
1. No number that the survey matched appears in what it prints, even as part of a file's name.
2. A number counts once in a location, however often and however it's written there.
3. A file that was skipped, left out or partly read is never called clean, and nor is a survey that
   has one. A file whose text couldn't all be decoded is partly read, within README.md's limits.
4. The survey never reads more than its budget allows.
5. Every location with a stray number is on the cleanup list, and those with the most come first.
6. Nobody is told to clean a number out of a folder that's approved for it, and no other folder
   passes for an approved one.
7. The survey changes no file, and sends nothing anywhere.
8. A number with a right check digit is never set aside while a word for its kind reaches it, from
   either side.
9. An invoice number that no word for its kind reaches stays off the cleanup list, unless the same
   number is likely somewhere else.
10. A number with a right check digit is only set aside if a harmless word or heading reaches it, or
    it's inside a hexadecimal code or a decimal fraction.
11. No folder is on the cleanup list twice.
12. A ledger's subtitle that names one kind never lists a number without that kind's shape, unless
    it can't be told from a second table's headings.
13. With `--where`, every line with a place is given or counted, unless the rows end with `there may
    be more`. No other line is, and nothing from inside a file is printed.
14. `--where` and `--max-places` only add lines to the cleanup list's entries. They never change its
    order, a count or the exit code. But a matched number that happens to be spelled across a row's
    edge, as 20270109L is by a date and "line", is masked on both lines. A row never unmasks
    anything.
15. A file that `--skip` leaves out is never opened. It's an ordinary file whose name ends with a
    dot and one of the endings, ignoring ASCII case, and no other file is left out.
16. A number with the same mark in every gap and a right check digit counts once in a location,
    whatever row numbers stand before it, unless they're joined to it by that same mark. The open
    questions have the cases that can't be told from something else.
17. In a table whose rows line up with its headings, neither padding nor a full-width comma in a
    cell moves a number out from under its heading.

## Other rules
- A location is a file, or a folder with a number in its name. Likely numbers break ties between
  locations.
- A number in a file's or a folder's name counts for that location. A folder's location has the
  numbers of all the names that it's reached by, including a link's on the command line.
- The name of a link on the command line has the approvals of the folder that it leads to. So if
  `share/P12345671` is a link into an approved folder, `share/*` is clean, though `share` isn't.
- A path on the command line is read without any `/./` in it, so the last name of `a/./` is `a`. One
  that isn't a folder is listed as not checked, and its name isn't searched.
- Each hard link is a location of its own, since each has to be removed. Folders are known by device
  and inode, so one that's reached twice is surveyed once.
- These are listed as not checked: symbolic links, pipes, sockets, devices, other file systems that
  weren't named, folders over 500 levels deep, and files and folders that change while being read.
- A file is text unless it begins with `%PDF-` or has control characters in its first 8 KiB. UTF-16
  needs a byte-order mark, and bytes that aren't UTF-8 are read as Latin-1. Digits of any script
  count.
- Saved mail is searched as it stands, and is listed as partly read if a part's encoding is anything
  but 7bit, 8bit or binary. So is a UTF-16 file with a run of four digits in plain text.
- A number can't begin or end inside a run of digits or a word. A letter outside ASCII ends a word
  here, unless it's an accented one between two plain letters.
- A number is in a code only if more digits are joined to it, so abc046454286 isn't. Its own gaps
  don't end the code, and a run that's padded with `<<`, as on a passport, isn't one.
- A harmless word doesn't reach past a comma, a digit or 128 bytes. A full stop only ends a sentence
  directly after its word, and the last word of "InvoiceNo." is "No".
- Going forward, a kind's word stops at the next number, but outside a table a label carries on down
  a list of numbers. In a column with a label, only the heading and the cell's own words count, and
  there a kind's word also passes other numbers, for up to 128 bytes.
- A row with just two filled cells may be a form's field, so a kind's word in the first reaches the
  second even under a harmless heading.
- Once a line that isn't one of a table's rows names a kind, the table's harmless headings stop
  counting for numbers with that kind's shape, until its row of headings is repeated.
- A semicolon, a bar, a tab, `!`, `?` or a dot before a space splits a phrase as a comma does. A
  phrase that's split still counts if that hides no kind's word, as in "ref. no.".
- A phrase is in reach if its nearest word is. Where one phrase begins inside another, the earlier
  one counts, and the later one only if it's a kind's and is longer.
- A number that fits two kinds is taken for the one that's named nearest before it, or else nearest
  after it. If a word after it names the other, it's also a possible number of that kind.
- A number that fits two kinds, in a folder that's approved for only one, is approved only if a word
  names it as that kind. Otherwise it's listed as the other.
- A kind's word between a harmless word and the number makes it likely, as in "invoice for passport
  P12345671", and a second one after the number doesn't undo that.
- A word at the end of a cell always reaches back to the number in its own cell.
- A table has cells separated by commas, semicolons, tabs, bars or runs of spaces, and ends at a
  blank line. A row with another count of cells is read as ordinary text. If it reads as headings,
  it only begins a new table once a row lines up with it, before any does with the old one. A row
  that lines up with both goes by the separator that gives it the most cells.
- Spaces beside another separator are padding, and don't count when a row's separator is chosen. A
  line whose only runs of spaces are beside bars is no row of a table that's lined up with spaces.
- A full-width comma, semicolon or bar is just text in a row that lines up with its headings by the
  ordinary separator alone. Otherwise it separates cells, in the headings too. Either way it stops a
  harmless word and splits a phrase. A full-width space is always a space.
- A cell that begins with a quote may run over several lines, which are read as ordinary text.
- A row can't make a column harmless if it has a date or an amount, has only one cell filled, or
  lines up with a row above that has a number or as many cells filled.
- A line with only one cell filled may be a title, so headings below it take its place. Inside a
  table, one that names a kind in a harmless column adds that kind to the column's heading.
- A file is taken to be from the same export as a larger one if they share at least three numbers,
  and at least half of its own. So is one with the same three or more column headings, if both
  tables have a likely number. A number that's in a hundred larger files may not count as shared.
  Stray files are only compared with each other, and not with those in approved folders.
- In a printed path, whatever has a number's shape is masked, and so are six or more digits that
  aren't a date. A count, a date or a row's line numbers are masked if they happen to spell a
  matched number. An ignored number isn't a matched one, so a path shows it if it's split, as in
  `P1234/5672`.
- A place's column counts empty cells too, so a row that begins with a bar has its first text in
  column 2. A place in a name has no line or column, even if the name has a line break.
- Rows whose first places share a line come in the order of those places on the line.
- A location has the same rows with `--by folder` as without. So a number that's set aside in a
  folder's name has no row just because it's possible in one of the folder's files.
- An occurrence that's ignored or approved uses none of `--max-places`, and never brings on `there
  may be more`. One in a folder's name is paid for once, however often the folder is reached.
- An occurrence that's weighed as two kinds uses two of `--max-places`.
- With `--by folder`, a folder itself says `there may be more`, before its files, if it's listed as
  not checked in full or an occurrence in its name wasn't kept, even if its name has no row. A
  file's gap only shows under that file, so a skipped or left-out file with no counted number has no
  row.
- `--max-places 0` is refused even without `--where`.
- Endings are compared with a name as it's spelled, so `--skip jpg` leaves out `.jpg`, but not a
  name that ends in full-width letters or an invisible character.
- A name that can't be looked up is listed as not checked whatever its ending, since it may be a
  folder.
- If `--max-numbers` runs out in the name of a file that `--skip` would leave out, the file isn't
  opened, but it's listed as unfinished and isn't counted as left out.
- A file that's named on the command line is listed as not checked, whatever its ending.
- If `--skip` is given twice, the last one counts, as with any other option.
- A second Ctrl-C ends the survey with no report, and so does a search that's still going a minute
  after the first.
- A folder that's too deep stays listed as not checked, even if it's named and surveyed as well.
- Reading a file may update its access time.
