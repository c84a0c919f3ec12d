#!/bin/sh
# Tests the output and exit codes of the built program, $PROGRAM. It runs in an empty folder.
set -eu

# Runs a command, saves what it prints in the files out and err, and checks its exit code.
expect_exit() {
  expected_code=$1
  shift
  code=0
  "$@" > out 2> err || code=$?
  if [ "$code" != "$expected_code" ]; then
    echo "$*: expected exit code $expected_code, but got $code: $(cat err)"
    exit 1
  fi
}

expect_text() {
  grep -qF -- "$2" "$1" || { echo "expected '$2' in $1, but got: $(cat "$1")"; exit 1; }
}

filing() {
  printf '{"region": "North", "band": "UHF", "channel": 21, "easting": %s, "northing": 0,
    "radius": 10, "filed": "%s"}' "$2" "$3" > "in/$1"
}

mkdir in
printf 'band,coordination_distance\nUHF,10\n' > bands.csv
expect_exit 0 "$PROGRAM" in --bands bands.csv --out empty
expect_text out '0 filings: 0 admitted, 0 rejected'

filing a.json 0 2027-01-03
filing b.json 30 2027-01-02
filing c.json 61 2027-01-01
expect_exit 0 "$PROGRAM" in/ --bands bands.csv --out reports/
expect_text out '3 filings: 2 admitted, 1 rejected'
expect_text reports/rejections.csv 'a.json,North,UHF,21,0,0,10,2027-01-03,b.json'

expect_exit 3 "$PROGRAM" in --bands bands.csv --out reports
expect_text err 'already exists'

# The reports are saved, so the audit has succeeded even if its counts can't be printed.
expect_exit 0 sh -c '"$PROGRAM" in --bands bands.csv --out unprinted > /dev/full'
expect_text err "the reports are saved, but the counts can't be printed"
cmp reports/register.csv unprinted/register.csv

# Nothing that has the name already is replaced or followed, however empty it is.
mkdir empty_folder
: > empty_file
ln -s elsewhere link
for taken in empty_folder empty_file link; do
  expect_exit 3 "$PROGRAM" in --bands bands.csv --out "$taken"
  expect_text err 'already exists'
done
[ -z "$(ls -A empty_folder)" ]
[ -f empty_file ]
[ ! -e elsewhere ]

expect_exit 3 "$PROGRAM" in --bands bands.csv --out missing/reports
[ ! -e missing ]

ln -s in alias
expect_exit 2 "$PROGRAM" in --bands bands.csv --out alias/reports
expect_text err 'inside the folder of filings'

# A tie goes by the bytes of the names, even where one of them is in Latin-1 and not UTF-8.
mkdir ties
cp in/a.json "ties/$(printf '\243').json"
cp in/a.json ties/é.json
expect_exit 0 "$PROGRAM" ties --bands bands.csv --out tied
expect_text tied/rejections.csv 'é.json,North'

# A register carries over byte for byte, and its names stay taken, even one that isn't UTF-8.
mkdir nothing
expect_exit 0 "$PROGRAM" nothing --bands bands.csv --out carried --register tied/register.csv
cmp tied/register.csv carried/register.csv
expect_exit 1 "$PROGRAM" ties --bands bands.csv --out twice --register carried/register.csv
expect_text err 'has the name of a holding in the register'

# A register or a list of surrenders may fill 64 MiB, and not a byte more.
cp reports/register.csv full.csv
head -c $((67108864 - $(wc -c < reports/register.csv))) /dev/zero | tr '\0' '\n' >> full.csv
expect_exit 0 "$PROGRAM" nothing --bands bands.csv --out emptied --register full.csv \
  --surrendered full.csv
expect_text out 'register: 2 before, 2 surrendered, 0 added, 0 now'

# Each file has that limit to itself.
sed -e '2s/^c/x/' -e '3s/^b/y/' -e '2,3s/,21,/,22,/' full.csv > also_full.csv
expect_exit 0 "$PROGRAM" nothing --bands bands.csv --out both --register full.csv \
  --register=also_full.csv --surrendered=also_full.csv --surrendered full.csv
expect_text out 'register: 4 before, 4 surrendered, 0 added, 0 now'

echo >> full.csv
expect_exit 2 "$PROGRAM" nothing --bands bands.csv --out overfull --register also_full.csv \
  --register full.csv
expect_text err "--register full.csv: it's too large"
expect_exit 2 "$PROGRAM" nothing --bands bands.csv --out overfull --register full.csv
expect_text err "it's too large"
expect_exit 2 "$PROGRAM" nothing --bands bands.csv --out overfull --register reports/register.csv \
  --surrendered full.csv
expect_text err "it's too large"
[ ! -e overfull ]
rm full.csv also_full.csv

# A message names the file as it was given.
odd="$PWD/./l'été \"2026\".csv"
expect_exit 2 "$PROGRAM" nothing --bands bands.csv --out unnamed --register "$odd"
expect_text err "--register $odd: no such file or folder"
echo name > "$odd"
expect_exit 2 "$PROGRAM" nothing --bands bands.csv --out unnamed --register reports/register.csv \
  --surrendered "$odd"
expect_text err "--surrendered $odd: there's no column named filing"

# What other programs leave in the folder is skipped.
cp -R in cluttered
mkdir cluttered/.git
printf '\000\005\026\007' > cluttered/._a.json
ln -s auditor@desk.1234 'cluttered/.#a.json'
mkfifo cluttered/.pipe
truncate -s 1T cluttered/.backup.img
expect_exit 0 "$PROGRAM" cluttered --bands bands.csv --out tidy
cmp reports/register.csv tidy/register.csv
rm -r cluttered

# A stray file that's larger than memory is named like any other bad one. It takes no disk space.
mkdir stray
cp in/a.json stray
truncate -s 1T stray/backup.img
expect_exit 1 "$PROGRAM" stray --bands bands.csv --out third
expect_text err '"backup.img": is larger than'
expect_exit 2 "$PROGRAM" in --bands stray/backup.img --out third
expect_text err "it's too large"
[ ! -e third ]
rm stray/backup.img

# A filing may fill 64 MiB with an attachment, and not a byte more.
{
  printf '{"scan": "'
  head -c $((67108864 - 11 - $(wc -c < in/a.json))) /dev/zero | tr '\0' x
  printf '",'
  tail -c +2 in/a.json
} > stray/a.json
expect_exit 0 "$PROGRAM" stray --bands bands.csv --out third
expect_text out '1 filing: 1 admitted'
echo >> stray/a.json
expect_exit 1 "$PROGRAM" stray --bands bands.csv --out fourth
expect_text err '"a.json": is larger than 64 MiB'
rm -r stray

# The count of bad filings is in plain digits too.
mkdir blank
(cd blank && seq 1000 | xargs touch)
expect_exit 1 "$PROGRAM" blank --bands bands.csv --out fourth
expect_text err ": 1000 filings can't be used"

# None of these may hang the audit, or be passed over.
mkfifo in/pipe
ln -s nowhere in/dangling
ln -s ../ties/é.json in/outside
expect_exit 1 "$PROGRAM" in --bands bands.csv --out second
expect_text err "\"pipe\": isn't a file"
expect_text err '"dangling": no such file or folder'
expect_text err '"outside": access is denied'
[ ! -e second ]

expect_exit 0 "$PROGRAM" --help
expect_text out usage
