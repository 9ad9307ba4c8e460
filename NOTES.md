# Notes

## Rules that must always hold
1. No number that the survey matched appears in what it prints, even as part of a file's name, and
   nothing from inside a file does. A number that's ignored for a wrong check digit isn't a matched
   one, so a path shows it if it's split, as in `P1234/5672`.
2. A number counts once in a location, however often and however it's written there. The exception
   is one that's misread together with the figures beside it. Row numbers don't cause that if the
   number has a right check digit and the same mark in every gap, unless they're joined to it by
   that mark, or to each other by dashes or dots, as in `103-100-046 454 286`.
3. A file that was skipped, left out or partly read is never called clean, and nor is a survey that
   has one. A file whose text couldn't all be decoded is partly read, except where README.md says
   that this goes unnoticed.
4. The survey never reads more than its budget allows.
5. Every location in which a stray number was found is on the cleanup list once, and those with the
   most come first.
6. Nobody is told to clean a number out of a folder that's approved for it, and no other folder
   passes for an approved one. The exceptions are a number that also fits a kind that isn't approved
   there, unless a word names it as the approved one, and a second mount of an approved folder's
   subfolder.
7. The survey changes no file, and sends nothing anywhere. Reading a file may update its access
   time.
8. A number with a right check digit is only set aside if no word for its kind reaches it, from
   either side, and either a harmless word or heading does, or it's inside a hexadecimal code or a
   decimal fraction. A fraction's digits may have spaces, so `1.046 454 286` is one, but not a dash
   in every gap.
9. An invoice number that a harmless word or heading reaches, and no word for its kind does, stays
   off the cleanup list. The exceptions are these:
   - The same number is likely somewhere else.
   - Its cell has a letter outside the number, which cancels a harmless heading. So under the
     heading "invoice", `046454286 (paid)`, `No. 046454286` and `RE-046454286` are listed.
   - A line in its table that isn't one of the rows, such as a subtitle, has named a kind whose
     shape it has. That lasts until the row of headings is repeated.
   - Its table is misread, as when a subtitle passes for a second table's headings.
10. In a table whose rows line up with its headings, neither padding nor a full-width comma in a
    cell moves a number out from under its heading.
11. With `--where`, every line with a place is given or counted, unless the rows end with `there may
    be more`, and no other line is. That option and `--max-places` only add lines to the cleanup
    list's entries. They never change its order, a count or the exit code, and never unmask
    anything. But a matched number that happens to be spelled across a row's edge, as 20270109L is
    by a date and "line", is masked on both lines.
12. A file that `--skip` leaves out is never opened. It's an ordinary file whose name ends with a
    dot and one of the endings, ignoring ASCII case, and no other file is left out.

## Other rules

### Locations
- A location is a file, or a folder with a number in its name. It has the numbers of all the names
  that it's reached by, including a link's on the command line. Likely numbers break ties between
  locations.
- Each hard link is a location of its own, since each has to be removed. A folder that's reached
  twice is surveyed once, and spelled as it was first reached, taking the command line from the
  left.
- The name of a link on the command line has the approvals of the folder that it leads to. So if
  `share/P12345671` is a link into an approved folder, `share/*` is clean, though `share` isn't.
- The last name of a folder on the command line is searched, unless it's `.` or `..`, but the names
  above it aren't. Its path is read without any `/./` in it, so the last name of `a/./` is `a`. A
  path that isn't a folder is listed as not checked, whatever its ending, and its name isn't
  searched.
- These are listed as not checked: symbolic links, pipes, sockets, devices, other file systems that
  weren't named, and files and folders that change while being read. So is a folder over 500 levels
  deep, even if it's named and surveyed as well.
- When `--max-time` runs out, what has been read is still searched and reported.
- A second Ctrl-C ends the survey with no report, and so does a search that's still going a minute
  after the first.

### Text and numbers
- A file is text unless it begins with `%PDF-` or has control characters in its first 8 KiB. UTF-16
  needs a byte-order mark, and bytes that aren't UTF-8 are read as Latin-1. Digits of any script
  count, and a full-width space is a space.
- Saved mail is searched as it stands, and is listed as partly read if a part declares any encoding
  but 7bit, 8bit or binary. So is a file in which `%PDF-` begins later in the first 1,024 bytes,
  since it may be a PDF or a note about one.
- A UTF-16 file is partly read if it has a run of four digits in plain text, or is out of step. The
  signs of that are an odd count of bytes, or a byte-order mark, a line break or a 1 with its two
  bytes the wrong way round.
- A number can't begin or end inside a run of digits or a word. A letter outside ASCII ends a word
  here, unless it's an accented one between two plain letters.
- A number is in a hexadecimal code if more digits are joined to it, and the whole run of letters
  and digits, the number included, has no letter after F. So abc046454286 and P12345671v2 aren't.
  Its own gaps don't end the code, and a run that's padded with `<<`, as on a passport, isn't one.
- Where two candidates of one kind overlap, one with the same mark in every gap wins over one with
  mixed marks, unless only the mixed one has a right check digit. If its own check digit is right,
  it also wins over one that runs into it by another mark, and has only spaces or leaves some gaps
  empty, as in `103 100 046-454-286` and `103103 046-454-286`.
- In any other overlap, the winner is the candidate that's outside a code, then the one whose check
  digit isn't wrong, then the one with no more digits joined to it, then the first, and then the
  longest. A printed name hides every candidate.

### Words
- Words count in the same way in sentences, in a table's remarks, and in the names of files and
  folders. Only their letters count. A kind's word says nothing about a number without its shape.
- A phrase is in reach if its nearest word is. The longest phrase wins, so "passport fee" can be
  harmless. Where one begins inside another, the earlier one counts, and the later one only if it's
  a kind's and is longer.
- A comma splits a phrase, so "passport, fee" names a passport. So do a semicolon, a bar, a tab,
  `!`, `?` and a dot before a space. A round or square bracket, a colon and a dash with a space on
  each side split one too, but don't shorten a word's reach. A phrase that's split still counts if
  that hides no kind's word, as in "ref. no.".
- A harmless word doesn't reach past a comma, a digit or 128 bytes, though it does past an Arabic or
  an ideographic comma. Nor does it pass the end of a sentence, or a closing or empty tag whose name
  has a harmless word, as `</phone>` does. Those two stop the line above a list too, but not a
  column's heading.
- A sentence ends at `!`, `?` or a full stop directly after a word of four or more letters, where a
  space or the line's end follows. The last word of "InvoiceNo." is "No".
- Going forward, a kind's word stops at the next number, but outside a table a label carries on down
  a list of numbers.
- Looking after a number stops at the end of its line or cell, or at the next number. A kind's word
  between two numbers belongs to the later one alone if that one is in reach and has the kind's
  shape, even with a wrong check digit. Otherwise it reaches back to the earlier one, as a word at
  the end of a cell always does.
- A kind's word between a harmless word and the number makes it likely, as in "invoice for passport
  P12345671", and a second one after the number doesn't undo that.
- A number that fits two kinds is taken for the one that's named nearest before it, or else nearest
  after it. If a word after it names the other, it's also a possible number of that kind. A word
  that both kinds have, before the number, names the later one in the rules.

### Tables
- A table has cells separated by commas, semicolons, tabs, bars or runs of spaces, and ends at a
  blank line. A row with another count of cells, or with an open quote, is read as ordinary text. If
  it reads as headings, it only begins a new table once a row lines up with it, before any does with
  the old one. A row that lines up with both goes by the separator that gives it the most cells.
- Spaces beside another separator are padding, and don't count when a row's separator is chosen. A
  line whose only runs of spaces are beside bars is no row of a table that's lined up with spaces.
- A full-width comma, semicolon or bar separates cells, in the headings too, unless the row lines up
  without it. Either way it stops a harmless word and splits a phrase.
- A cell that begins with a quote may run over several lines, which are read as ordinary text.
- Under a heading that has one of the rules' words, only that and the cell's own words count, and
  there a kind's word also passes other numbers, for up to 128 bytes. But a row with just two filled
  cells may be a form's field, so a kind's word in the first reaches the second under a harmless
  heading.
- A row can't make a column harmless if it has a date or an amount, has only one cell filled, or
  lines up with a row above that has a number or as many cells filled.
- A line with only one cell filled may be a title, so headings below it take its place. Inside a
  table, one that names a kind in a harmless column adds that kind to the column's heading.

### The report
- A file is taken to be from the same export as a larger one if they share at least three numbers,
  and at least half of its own. So is one with the same three or more column headings, going by each
  file's first such table with a likely number. A number that's in a hundred larger files may not
  count as shared. Stray files are only compared with each other, and not with approved ones.
- In a printed path, whatever has a number's shape is masked, and so are six or more digits that
  aren't a date. A count, a date or a row's line numbers are masked if they happen to spell a
  matched number.

### `--where`
- A place is each occurrence of a number that counts for the location, repeats included, unless it's
  ignored or its kind is approved there. It's a place for each kind that it's weighed as, and its
  reason is how it was weighed where it stands, whatever other files say.
- Places with the same column, kind and reason share a row. After 20 lines or ranges, the rest are
  counted. Rows whose first places share a line come in the order of those places on the line.
- Lines count from 1, and end at LF, CRLF or a lone CR. A place in a name has no line or column,
  even if the name has a line break.
- Columns count from 1, empty cells included, so a row that begins with a bar has its first text in
  column 2. One is only given in a table whose headings have one of the rules' words, and not for a
  cell of several lines.
- With `--by folder`, an entry has the folder's own rows, and then each of its files that would be
  listed without that option. A location has the same rows either way. So a number that's set aside
  in a folder's name has no row just because it's possible in one of the folder's files.
- With `--by folder`, a folder itself says `there may be more`, before its files, if it's listed as
  not checked in full or an occurrence in its name wasn't kept, even if its name has no row. A
  file's gap only shows under that file, so a skipped or left-out file with no counted number has no
  row.
- Each occurrence that could become a place uses one of `--max-places`, in the order found, even if
  it's set aside and never counts. One that's ignored or approved uses none, and never brings on
  `there may be more`. One in a folder's name is paid for once, however often the folder is reached.
- Without `--where`, `--max-places` does nothing, but 0 is still refused.

### `--skip`
- An ending is ASCII letters and digits, with single dots between them, and may have one leading
  dot, which means nothing. Anything else, such as `*.jpg`, is refused.
- A file that's left out uses none of `--max-bytes` and one of `--max-entries`. It isn't listed or
  counted as not checked in full, but counts once on the summary's line "Files left out by --skip",
  unless it's in an approved folder that's left unread.
- Endings are compared with a name as it's spelled, so `--skip jpg` leaves out `.jpg`, but not a
  name that ends in full-width letters or an invisible character.
- A name that can't be looked up is listed as not checked whatever its ending, since it may be a
  folder.
- If `--max-numbers` runs out in the name of a file that `--skip` would leave out, the file isn't
  opened, but it's listed as unfinished and isn't counted as left out.
- If `--skip` or any other option is given twice, the last one counts.
