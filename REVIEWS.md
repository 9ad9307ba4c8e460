# Reviews
Fixed since they were written: bugs 1 and 2 of the first review, and 1, 2 and 3 of the second.

## 2027-01-09, at 782752d
**Tried, and found right:**
- `--skip` with bad lists, mixed case, odd names, hard links, and links, pipes and folders called
  `x.jpg`. It was also run with `--where --by folder` on 200,000 files named after passports.
- Folders named twice, through links, and into and out of an approved folder. A report that's
  written into the surveyed folder, a full disk, `nohup`, SIGTERM, each budget running out, and
  modification dates from the year 0 to 9999.
- 1,200 surveys while a file or a folder was being swapped with a link or a pipe. None hung or
  followed the link.
- Sixteen repetitive files of 16 MB, such as one long line or open quotes. Each took under 2 seconds.
- 500 random tables in each of ten layouts. CSV, tabs, semicolons, JSON, JSON Lines and left-aligned
  bars were always right. The other four layouts gave bug 1, and the second and fourth gaps below.

No matched number was seen in any output. Files that can't be read and second mounts weren't tried.

### Bugs
Each input is the only file in a folder, surveyed with `--rules example/office.json --where`.
P12345671 and 046454286 have right check digits, and P12345672 has a wrong one. By the table in
README.md, a number under "passport" is likely, or possible if its check digit is wrong, and one
under "invoice" is set aside.

**1. A table with bars loses its headings if they're centered.** `sqlite3 -table` and `-markdown`
print tables this way. NOTES.md says that bars separate cells, and every row here lines up.

    +----------------+-----------+------------+
    |      name      | passport  |    born    |
    +----------------+-----------+------------+
    | Maria Gonzalez | P12345672 | 1990-01-01 |
    +----------------+-----------+------------+

- Right: listed as `column 3, line 4: passport, wrong check digit`, with exit code 1.
- Seen: `Result: clean`, with exit code 0.

It also puts a ledger on the list, against rule 9. This one is in psql's layout:

      name   |  invoice
    ---------+-----------
     Ann Lee | 046454286

- Right: set aside, and clean, as it is if the first line is `name | invoice`.
- Seen: `line 3: national ID, unnamed`, with exit code 1.

Of 500 random tables in psql's layout, 221 had a wrong count or a passport that was only possible.

**2. A full-width comma (U+FF0C) inside a CSV's cell splits the cell.** It's the everyday comma of
Chinese, and CSV doesn't quote it, since it isn't the separator. Both rows here have four cells:

    姓，名,phone,passport,notes
    李明,555 0101,P12345671,已付，待取

- Right: `column 3, line 2: passport, named`, with exit code 1, as it is without those two commas.
- Seen: the valid passport is set aside as harmless. `Result: clean`, with exit code 0.

One such comma is enough to do harm. Below `name,address,passport`, the row `Li,北京，朝阳,P12345672`
should be listed, and is clean. Below `name,address,invoice`, the row `Li,北京，朝阳,046454286` should
be clean, and is listed.

**3. An inch mark takes a row out of a tab-separated table.** The row has as many cells as the
headings, and none begins with a quote. `→` stands for a tab:

    name→height→passport
    Ann→5'6"→P12345672

- Right: `column 3, line 2: passport, wrong check digit`, with exit code 1, as with a height of 168.
- Seen: `Result: clean`, with exit code 0.

Below `invoice→item`, the row `046454286→27" monitor` is listed as a national ID, against rule 9.
Without the mark it's set aside.

### Gaps for the owner to decide
Each of these follows README.md or NOTES.md, or falls between them. Each was tried, and the survey
said `Result: clean` of a file that holds a number.

- **A saved e-mail with an encoded subject.** `Müller, passport P12345671` was written as
  `Subject: =?UTF-8?B?…?=`, above an 8bit body. A uuencoded attachment is missed too. README.md says
  that the encoded parts of e-mails are listed as not checked, but NOTES.md only goes by a part's
  declared encoding.
- **An empty cell in a table that's lined up with spaces.** Below `phone  invoice  notes  passport`,
  a row with no phone and the note "phone" has its valid passport set aside. So does a row with no
  phone and the note `Called.  No answer.`, below `name  phone  passport  notes`.
- **An SQL dump.** In `INSERT INTO people (passport, surname, given_name, birth_date, email, phone)
  VALUES ('P12345671', …`, "phone" reaches the number and "passport" is too far away.
- **A table drawn with `│`,** as by `sqlite3 -box`, isn't a table. `│ by phone │ P12345671 │` is set
  aside below `│ notes │ passport │`.
- **Two exports joined by `cat`.** After a `name,phone` table, the headings `name,document` pass for
  a row, so `Bob,P12345671` is set aside. After `passport,name`, the row `P12345672,Bob` is ignored.
- **Headings that aren't read.** P12345672 is ignored under a quoted heading with a line break in
  it, and under one that has "Passport" more than 128 bytes from its end.
- **Other spellings of a number:** the name `passport_P_12345671.txt`, a number with two spaces or a
  line break in a gap, `046–454–286` with Windows-1252 dashes, a name with Latin-1 no-break spaces,
  and a number straight after the color code that `grep --color=always` writes.
- **The guesses that README.md lists** all behave as it says: `20261103C12345670.txt`,
  `1.046454286`, `Invoice is due. P12345671`, `<td>Phone</td><td>P12345671</td>` and "Dear Bob,
  invoice attached". The table cell and the short word before a full stop seem the likeliest.

One more could cost a file. Staff are told to check a masked file's date before removing it, but the
date is in UTC and doesn't say so. A file changed at 23:30 UTC on the 9th is given as the 9th in
Tokyo, where it was already the 10th.

## 2027-01-09, at 91debae
This review looked where the one above didn't. The code is the same, so its three bugs still stand.

**Tried, and found right:**
- Files and folders that can't be read. Six kinds of error were injected, one at a time, into the
  calls that open, list, look up and read, in 390 surveys. None was clean, hung or panicked, and nor
  was one that ran out of open files.
- Rules files with misspelled or repeated keys, a byte-order mark, odd approved paths, or a number
  as a kind's name. Limits that are zero, huge or met exactly, and names that aren't UTF-8.
- "Probably from one export", with merged files and files with two sources, apart from bug 8.
- A log of 4.4 GB with the limits raised, which took 54 seconds and twice its size in memory. Seven
  files of up to 16 MB, some in Chinese or Russian, took 11 seconds at most with 300 harmless words
  or 200 kinds.

No matched number was seen in any output. Second mounts weren't tried.

### Bugs
The numbers and the command are as above, unless a bug gives its own rules. `→` stands for a tab.

**1. One line of plain text in a UTF-16 file can hide everything after it.** This is what happens
when PowerShell begins a file, cmd's `echo ok >> f.txt` adds five bytes, and PowerShell adds more.
In Python:

    b'\xff\xfe' + 'Calls\r\n'.encode('utf-16-le') + b'ok \r\n'
      + 'passport P12345671\r\n'.encode('utf-16-le')

- Right: the passport is listed, as it is with `b'ok\r\n'`, or else the file is listed as partly
  read. By rule 3 it isn't clean.
- Seen: `Result: clean`, with exit code 0. So was a file with 1,000 valid passports after that line.

A big-endian file joined to a little-endian one is called clean too.

**2. A PDF is called clean if anything comes before `%PDF-`,** such as a line break or a UTF-8
byte-order mark, and it has no control characters. In Python, cut down to its page's stream:

    b'\n%PDF-1.4\n1 0 obj<</Filter[/ASCII85Decode/FlateDecode]>>stream\n'
      + base64.a85encode(zlib.compress(b'BT (passport P12345671) Tj ET'))
      + b'~>\nendstream endobj\n%%EOF\n'

- Right: `a.pdf: skipped, not a text file`, with exit code 3, as it is without the first byte.
  README.md says that PDFs are listed as not checked.
- Seen: `Result: clean`, with exit code 0.

**3. Three digits before a number are read as part of it, one time in ten.** A list's row numbers
from 100 up are enough. This file has one number, twice:

    national ID
    102 046-454-286
    103 046-454-286

- Right: `1 number`, by rule 2, as it is with the rows 101 and 102.
- Seen: `2 numbers (2 likely)`. Of 200 random lists with 3 numbers in 15 rows, 176 had a wrong count.

It can hide a number too. `Order 102 046-454-286` is listed, since a harmless word doesn't reach past
a digit. `Order 103 046-454-286` is clean.

**4. A row of data is taken for headings if it says "passport" in a harmless column,** and has no
number. The rows below it lose their real headings.

    name,date,passport,order
    Bob,2026-11-03,,passport renewal
    Cy,2026-11-04,P12345672,visa

- Right: `column 3, line 3: passport, wrong check digit`, with exit code 1, as it is if Bob's order
  is "visa". README.md owns up to subtitles like this, but this is a dated row among others.
- Seen: `Result: clean`, with exit code 0.

Below `date,invoice,order,amount`, the row `2026-11-03,pending,passport renewal,80.00` puts
`2026-11-04,046454286,visa,60.00` on the list, against rule 9.

**5. Commas in the headings of a tab-separated table lose it all its headings,** if they outnumber
the tabs. It's the same with semicolons for the tabs.

    Surname, given names→Street, town, postcode→passport
    Ann Lee→Oslo→P12345672

- Right: `column 3, line 2: passport, wrong check digit`, with exit code 1, as it is below
  `Name→Address→passport`.
- Seen: `Result: clean`, with exit code 0. With "invoice" and 046454286, the number is listed.

**6. If two kinds share a word and a shape, the later one in the rules takes the number,** even if
only the earlier one's check digit is right. The file is `passport P12345671`, and the rules are:

    {"kinds": [
      {"name": "ordinary", "shapes": ["@########"], "check": "icao", "words": ["passport"]},
      {"name": "service", "shapes": ["@########"], "check": "luhn", "words": ["passport"]}]}

- Right: `1 likely`, and `ordinary, named`, as it is with the two kinds swapped.
- Seen: `1 possible`, and `service, wrong check digit`. If the folder is approved for "service" alone,
  the survey is clean, though it lists the number once the word "passport" is taken out of the file.

**7. A harmless word reaches past an Arabic or an ideographic comma** (U+060C, U+3001), as in
`phone، P12345671` and `phone、P12345671`.

- Right: listed as possible, as with `,` or `，`. NOTES.md says that it doesn't reach past a comma.
- Seen: set aside, and `Result: clean`. So is `Paid by phone。P12345671`, with a Chinese full stop.

**8. Only a file's first table with a likely number is compared by its headings.** Files a and b
each have a table headed `name,born,passport`, with different valid passports. Above that table and
a blank line, a also has one headed `officer,room,passport`, with one more.

- Right: `b: it has the same column headings as a`, by NOTES.md, as it is without a's other table.
- Seen: there's no "Probably from one export".

### Gaps for the owner to decide
Each of these was tried, and the survey said `Result: clean` of a folder that holds a number.

- **A file that's moved during the survey,** from a folder that hasn't been reached to one that's
  done. It was in the surveyed tree all along, and nothing is listed as changed.
- **Older Asian encodings.** `護照號碼P12345671` in Big5 is missed, though its number is plain ASCII. So
  are full-width digits in Shift JIS and GBK. None of these files is listed as not checked.
- **A Cyrillic Р** for the P of `passport P12345671`. The two look the same.
- **Everyday uses of a harmless word:** `In order to renew P12345671`, and the name `iPhone scan
  P12345671.txt`.
- **Escapes and quoted mail:** `"Reached by phone.\nP12345671"` in JSON, `id=%20046454286`,
  `P&nbsp;1234&nbsp;5671`, and a base64 part whose headers are quoted with `>`.
- **Rows that pass for blank lines.** P12345672 is ignored under "passport" after an empty row of a
  tab-separated table, though not of a CSV. It's also ignored if lines end in CR CR LF.

One goes the other way. Under "invoice", the cells `046454286 (paid)`, `No. 046454286` and
`RE-046454286` are listed as national IDs. The tests expect that of a remark, but rule 9 rules it
out, and neither README.md nor NOTES.md says that a letter in a cell cancels a harmless heading.
