#!/bin/sh
# Tests the output and exit codes of the built program, $PROGRAM. It runs in an empty folder.
set -eu

# Runs a command, saves what it prints in the files out and err, and checks its exit code.
expect_exit() {
  expected_code=$1
  shift
  code=0
  "$@" > out 2> err || code=$?
  if [ "$code" != "$expected_code" ]; then
    echo "$*: expected exit code $expected_code, but got $code: $(cat err)"
    exit 1
  fi
}

expect_text() {
  grep -qF -- "$2" "$1" || { echo "expected '$2' in $1, but got: $(cat "$1")"; exit 1; }
}

examples=$(dirname "$0")/../examples

expect_exit 0 "$PROGRAM" "$examples"/*.xml
expect_text out 'Left out: Riesling (in 1 of 3 trees)'

expect_exit 0 "$PROGRAM" "$examples"/*.xml --synonyms "$examples"/synonyms.csv --out saved.xml
expect_text out 'Changing places: Regent'
expect_text saved.xml '<confidence type="count">2</confidence>'

ln -s saved.xml link.xml
expect_exit 2 "$PROGRAM" saved.xml --out link.xml
expect_text err 'would overwrite saved.xml'

ln saved.xml hard.xml
cp saved.xml before.xml
expect_exit 2 "$PROGRAM" link.xml --out saved.xml
expect_exit 2 "$PROGRAM" saved.xml --out hard.xml
expect_exit 2 "$PROGRAM" /dev/stdin --out saved.xml < saved.xml
expect_text err 'would overwrite /dev/stdin'
cmp saved.xml before.xml

# A link is judged by the file that it leads to.
cp "$examples"/aflp.xml mine.xml
ln -s mine.xml to-mine.xml
expect_exit 2 "$PROGRAM" saved.xml --out to-mine.xml
expect_text err "to-mine.xml, which isn't an earlier consensus"
cmp mine.xml "$examples"/aflp.xml
expect_exit 0 "$PROGRAM" mine.xml --out link.xml
expect_text saved.xml 'consensus of 1 tree'

# Writing to a device, a pipe or a standard stream replaces nothing.
expect_exit 0 "$PROGRAM" mine.xml --out /dev/null
mkfifo pipe
timeout 60 cat pipe > piped &
expect_exit 0 timeout 60 "$PROGRAM" mine.xml --out pipe
wait
cmp piped saved.xml
for stream in /dev/stdout /dev/stderr /dev/fd/1 /dev/fd/2; do
  echo 'my notes' > log
  "$PROGRAM" mine.xml --out $stream >> log 2>&1
  expect_text log 'my notes'
  expect_text log '</phyloxml>'
done

# The ranking replaces neither an input nor the tree, by any of their names.
cp "$examples"/synonyms.csv names.csv
ln -s names.csv soft.csv
ln names.csv hard.csv
for name in names.csv "$PWD/names.csv" soft.csv hard.csv; do
  expect_exit 2 "$PROGRAM" mine.xml --synonyms names.csv --ranking "$name"
  expect_text err '--ranking would overwrite names.csv'
done
expect_exit 2 "$PROGRAM" mine.xml --synonyms /dev/stdin --ranking names.csv < names.csv
cmp names.csv "$examples"/synonyms.csv

expect_exit 2 "$PROGRAM" mine.xml --out both.csv --ranking "$PWD/both.csv"
test ! -e both.csv
ln -s later.xml later.csv
expect_exit 3 "$PROGRAM" mine.xml --out later.xml --ranking later.csv
expect_text err "the ranking wasn't saved: it would overwrite the tree"
cmp later.xml saved.xml

# It's saved through a link, and beside trees that come from a pipe and go to one.
ln -s ranking.csv to-ranking.csv
cat mine.xml | "$PROGRAM" /dev/stdin --out /dev/stdout --ranking to-ranking.csv | cat > log
expect_text log 'Disputes settled'
expect_text ranking.csv 'Rank,Variety,Disputes settled,Disputes left'

# A pipe can't be saved whole.
mkfifo pipe.csv
expect_exit 3 timeout 60 "$PROGRAM" mine.xml --ranking pipe.csv
expect_text err "the ranking wasn't saved"

echo '(a,b,c);' > newick
expect_exit 1 "$PROGRAM" newick
expect_text err "newick: it can't be read as XML"

expect_exit 2 "$PROGRAM" missing
expect_text err 'no such file or folder'

expect_exit 0 "$PROGRAM" --help
expect_text out usage
