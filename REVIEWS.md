# Reviews

## 2027-01-09, at 782752d
**Tried, and found right:**
- `--skip` with bad lists, mixed case, odd names, hard links, and links, pipes and folders called
  `x.jpg`. It was also run with `--where --by folder` on 200,000 files named after passports.
- Folders named twice, through links, and into and out of an approved folder. A report that's
  written into the surveyed folder, a full disk, `nohup`, SIGTERM, each budget running out, and
  modification dates from the year 0 to 9999.
- 1,200 surveys while a file or a folder was being swapped with a link or a pipe. None hung or
  followed the link.
- Sixteen repetitive files of 16 MB, such as one long line or open quotes. Each took under 2 seconds.
- 500 random tables in each of ten layouts. CSV, tabs, semicolons, JSON, JSON Lines and left-aligned
  bars were always right. The other four layouts gave bug 1, and the second and fourth gaps below.

No matched number was seen in any output. Files that can't be read and second mounts weren't tried.

### Bugs
Each input is the only file in a folder, surveyed with `--rules example/office.json --where`.
P12345671 and 046454286 have right check digits, and P12345672 has a wrong one. By the table in
README.md, a number under "passport" is likely, or possible if its check digit is wrong, and one
under "invoice" is set aside.

**1. A table with bars loses its headings if they're centered.** `sqlite3 -table` and `-markdown`
print tables this way. NOTES.md says that bars separate cells, and every row here lines up.

    +----------------+-----------+------------+
    |      name      | passport  |    born    |
    +----------------+-----------+------------+
    | Maria Gonzalez | P12345672 | 1990-01-01 |
    +----------------+-----------+------------+

- Right: listed as `column 3, line 4: passport, wrong check digit`, with exit code 1.
- Seen: `Result: clean`, with exit code 0.

It also puts a ledger on the list, against rule 9. This one is in psql's layout:

      name   |  invoice
    ---------+-----------
     Ann Lee | 046454286

- Right: set aside, and clean, as it is if the first line is `name | invoice`.
- Seen: `line 3: national ID, unnamed`, with exit code 1.

Of 500 random tables in psql's layout, 221 had a wrong count or a passport that was only possible.

**2. A full-width comma (U+FF0C) inside a CSV's cell splits the cell.** It's the everyday comma of
Chinese, and CSV doesn't quote it, since it isn't the separator. Both rows here have four cells:

    姓，名,phone,passport,notes
    李明,555 0101,P12345671,已付，待取

- Right: `column 3, line 2: passport, named`, with exit code 1, as it is without those two commas.
- Seen: the valid passport is set aside as harmless. `Result: clean`, with exit code 0.

One such comma is enough to do harm. Below `name,address,passport`, the row `Li,北京，朝阳,P12345672`
should be listed, and is clean. Below `name,address,invoice`, the row `Li,北京，朝阳,046454286` should
be clean, and is listed.

**3. An inch mark takes a row out of a tab-separated table.** The row has as many cells as the
headings, and none begins with a quote. `→` stands for a tab:

    name→height→passport
    Ann→5'6"→P12345672

- Right: `column 3, line 2: passport, wrong check digit`, with exit code 1, as with a height of 168.
- Seen: `Result: clean`, with exit code 0.

Below `invoice→item`, the row `046454286→27" monitor` is listed as a national ID, against rule 9.
Without the mark it's set aside.

### Gaps for the owner to decide
Each of these follows README.md or NOTES.md, or falls between them. Each was tried, and the survey
said `Result: clean` of a file that holds a number.

- **A saved e-mail with an encoded subject.** `Müller, passport P12345671` was written as
  `Subject: =?UTF-8?B?…?=`, above an 8bit body. A uuencoded attachment is missed too. README.md says
  that the encoded parts of e-mails are listed as not checked, but NOTES.md only goes by a part's
  declared encoding.
- **An empty cell in a table that's lined up with spaces.** Below `phone  invoice  notes  passport`,
  a row with no phone and the note "phone" has its valid passport set aside. So does a row with no
  phone and the note `Called.  No answer.`, below `name  phone  passport  notes`.
- **An SQL dump.** In `INSERT INTO people (passport, surname, given_name, birth_date, email, phone)
  VALUES ('P12345671', …`, "phone" reaches the number and "passport" is too far away.
- **A table drawn with `│`,** as by `sqlite3 -box`, isn't a table. `│ by phone │ P12345671 │` is set
  aside below `│ notes │ passport │`.
- **Two exports joined by `cat`.** After a `name,phone` table, the headings `name,document` pass for
  a row, so `Bob,P12345671` is set aside. After `passport,name`, the row `P12345672,Bob` is ignored.
- **Headings that aren't read.** P12345672 is ignored under a quoted heading with a line break in
  it, and under one that has "Passport" more than 128 bytes from its end.
- **Other spellings of a number:** the name `passport_P_12345671.txt`, a number with two spaces or a
  line break in a gap, `046–454–286` with Windows-1252 dashes, a name with Latin-1 no-break spaces,
  and a number straight after the color code that `grep --color=always` writes.
- **The guesses that README.md lists** all behave as it says: `20261103C12345670.txt`,
  `1.046454286`, `Invoice is due. P12345671`, `<td>Phone</td><td>P12345671</td>` and "Dear Bob,
  invoice attached". The table cell and the short word before a full stop seem the likeliest.

One more could cost a file. Staff are told to check a masked file's date before removing it, but the
date is in UTC and doesn't say so. A file changed at 23:30 UTC on the 9th is given as the 9th in
Tokyo, where it was already the 10th.
