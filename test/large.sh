#!/bin/sh
# Surveys files near the default size limit and a tree of many files, and interrupts a long survey.
set -eu

expect_text() {
  grep -qF -- "$1" out || { echo "expected '$1' in:"; tail out; exit 1; }
}

echo '{"kinds": [{"name": "passport", "shapes": ["@########"], "words": ["passport"]}]}' > office.json
mkdir share

# This is just over 64 MiB. After the heading's 16 bytes, each row has 40.
awk 'BEGIN {
  print "name,passport,x"
  for (row = 0; row < 1700000; row++) printf "Applicant with a longer name,P%08d,\n", row
}' > share/export.csv
head -n 20001 share/export.csv | tail -n 20000 | cut -d, -f2 | (cd share && split -a 4 -l 4)

"$PROGRAM" --rules office.json share > out || [ $? = 1 ]
expect_text 'Result: 1,677,721 distinct numbers out of place'
expect_text "share/export.csv: partly read, it's longer than --max-file-bytes"
[ "$(grep -c '4 of its 4 numbers are also in share/export.csv' out)" = 5000 ]

# With --where, that report only gains rows.
mv out plain
"$PROGRAM" --rules office.json --where share > out || [ $? = 1 ]
expect_text '     column 2, lines 2-1677722: passport, named'
[ "$(grep -c '^     lines 1-4: passport, unnamed$' out)" = 5000 ]
[ "$(grep -c '^     there may be more$' out)" = 1 ]
grep -Ev '^     (column|lines|there) ' out | cmp - plain

# These numbers use up the default count of places, and no two of their lines make a range.
mkdir diary
awk 'BEGIN { for (day = 0; day < 6000000; day++) print "P12345671\n" }' > diary/a
"$PROGRAM" --rules office.json --where --by folder diary > out || [ $? = 1 ]
expect_text ' 37, 39 and 1,999,980 more lines: passport, unnamed'
expect_text '       there may be more'

# A kind's word reaches across any amount of text without words, yet a cell full of numbers has to
# stay quick.
echo '{"kinds": [{"name": "ID", "shapes": ["#########"], "words": ["ID"]}],
       "harmless_words": ["invoice"]}' > ids.json
mkdir long
{ printf 'invoice 111111111 '; head -c 60000000 /dev/zero | tr '\0' _; echo ' ID'; } > long/line
{ printf 'name,invoice\nAnn,'; yes '222222222 /' | head -n 5000000 | tr '\n' ' '; } > long/cell
"$PROGRAM" --rules ids.json long > out || [ $? = 1 ]
expect_text '1. long/line'
expect_text 'Numbers set aside as harmless: 1'
expect_text 'Result: 1 distinct number out of place'

# Only the last letter of this run shows that it isn't a hexadecimal code. Looking that far for each
# of its numbers would take hours.
mkdir hex
{ yes 333333333f | head -n 3000000 | tr -d '\n'; echo g; } > hex/almost
{ yes 444444444f | head -n 3000000 | tr -d '\n'; echo; } > hex/dump
"$PROGRAM" --rules ids.json hex > out || [ $? = 1 ]
expect_text '1. hex/almost'
expect_text 'Numbers set aside as harmless: 1'

# Each link is searched as a file of its own, so this survey would take minutes.
mkdir copies
head -n 500000 share/export.csv | sed 's/P[0-9]*/P00000001/' > copies/0
for name in $(seq 1000); do ln copies/0 "copies/$name"; done
timeout --preserve-status 3 "$PROGRAM" --rules office.json --max-bytes 1T copies > out || [ $? = 1 ]
expect_text 'copies/: unfinished, the survey was interrupted'
expect_text 'Result: 1 distinct number out of place'
