#!/bin/sh
# Runs the built program, $PROGRAM, on a real file system. It starts in an empty folder.
set -eu

# Runs the survey, saves what it prints in the file out, and checks its exit code.
expect_exit() {
  expected=$1
  shift
  code=0
  "$PROGRAM" --rules office.json "$@" > out 2>&1 || code=$?
  [ "$code" = "$expected" ] || { echo "$*: exit code $code, not $expected"; head out; exit 1; }
}

expect_text() {
  grep -qF -- "$1" out || { echo "expected '$1' in:"; head -40 out; exit 1; }
}

cat > office.json <<'END'
{"kinds": [{"name": "passport", "shapes": ["@ #### ####"], "check": "icao", "words": ["passport"],
            "approved": ["share/cases"]}]}
END

"$PROGRAM" --help > out
expect_text 'usage'
expect_text '  --where  '
expect_text '  --skip ENDINGS  '
expect_text '  --max-places N  '

mkdir -p share/cases/2026
echo 'passport P12345671' > share/cases/2026/a
ln -s share/cases/2026 shortcut
expect_exit 0 share
expect_exit 0 shortcut

# A clean survey whose report was lost doesn't exit as clean.
code=0
"$PROGRAM" --rules office.json share > /dev/full 2> out || code=$?
[ "$code" = 4 ] || { echo "lost output: exit code $code, not 4"; exit 1; }
expect_text 'the report is incomplete'

# A folder on the command line has its name searched, and takes one row however it's spelled.
mkdir -p named/P12345671
echo P76543219 > named/P12345671/a
expect_exit 1 --by folder ./named/P12345671// named "$PWD/named/P12345671"
expect_text '2 numbers (2 possible)'
if grep -q '  2\. ' out; then echo 'a folder was listed twice'; exit 1; fi

# The export that was cut short isn't lost among 2,000 photographs. One has a name that isn't UTF-8.
mkdir album
(cd album && truncate -s 8K $(seq -f '%g.jpg' 1999) "$(printf '\377.JPG')")
seq 100 > album/export.csv
mkfifo album/pipe.jpg
ln -s /dev/null album/link.jpg
expect_exit 3 --skip jpg --max-file-bytes 100 album
expect_text 'Bytes read: 100'
expect_text 'Files left out by --skip: 2,000'
expect_text 'Locations not checked in full: 3'
expect_text 'album/export.csv: partly read'
expect_exit 2 --skip '' album
expect_text '--skip'

# None of these may hang the survey, lead it astray or pass for clean.
mkfifo share/pipe
ln -s . share/loop
truncate -s 1G share/sparse
mkdir -p "share/$(printf 'd/%.0s' $(seq 600))"
expect_exit 3 share
expect_text "share/pipe: skipped, it's a pipe"
expect_text "share/loop: skipped, links aren't followed"
expect_text 'share/sparse: skipped, not a text file'
expect_text 'nested too deeply'

# The name isn't UTF-8, and has a line break in the middle of its number.
echo 'passport P12345671' > "share/$(printf '\377xP1234\n5671')"
ln share/cases/2026/a share/P12345671
ls -lR --full-time share > before
expect_exit 1 share
expect_text 'Result: 1 distinct number out of place'
expect_text '2. share/'
if grep -q 1234 out; then echo 'a number was printed'; exit 1; fi
ls -lR --full-time share | diff before -
