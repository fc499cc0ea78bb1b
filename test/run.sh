#!/bin/sh
# Tests the output and exit codes of the built program, $PROGRAM. It runs in an empty folder.
set -eu

# Runs a command, saves what it prints in the files out and err, and checks its exit code.
expect_exit() {
  expected_code=$1
  shift
  code=0
  "$@" > out 2> err || code=$?
  if [ "$code" != "$expected_code" ]; then
    echo "$*: expected exit code $expected_code, but got $code: $(cat err)"
    exit 1
  fi
}

expect_text() {
  grep -qF -- "$2" "$1" || { echo "expected '$2' in $1, but got: $(cat "$1")"; exit 1; }
}

printf 'meter 3/4\ntempo 4 = 60\n4 4 4 | 2.\n' > part
expect_exit 0 "$PROGRAM" part
expect_text out 'Page 1: bars 1-2'

echo '4 4' >> part
expect_exit 1 "$PROGRAM" part
expect_text err 'bar 3: it adds up to 1/2, but its meter is 3/4'

expect_exit 2 "$PROGRAM" missing
expect_text err 'no such file or folder'

expect_exit 0 "$PROGRAM" --help
expect_text out usage

expect_exit 0 "$PROGRAM" "$(dirname "$0")/../examples/viola.txt" --out viola
expect_text out 'Page 1: bars 0-60'
expect_text out '3 pages, 1 turn, 0 hurried'
expect_text viola/page-001.svg 'Turn: 3.333 s of rest'

# An editor that opened a page before the run may write to it afterwards.
exec 3>> viola/page-002.svg
expect_exit 3 "$PROGRAM" "$(dirname "$0")/../examples/viola.txt" --out viola
echo 'her own' >&3
exec 3>&-
expect_text err page-002.svg
expect_text viola/page-002.svg 'her own'

# A link to an unchanged page in the folder is castoff's own, though what it leads to is kept.
mkdir -p linked/final
cp viola/page-001.svg linked/final
ln -s final/page-001.svg linked/page-001.svg
expect_exit 0 "$PROGRAM" "$(dirname "$0")/../examples/viola.txt" --out linked
[ ! -L linked/page-001.svg ]
cmp viola/page-001.svg linked/final/page-001.svg

# A folder, a broken link or a link out of the folder stops the save if it's named like a page.
for make in mkdir 'ln -s missing' 'ln -s ../part'; do
  $make linked/page-009.svg
  expect_exit 3 "$PROGRAM" "$(dirname "$0")/../examples/viola.txt" --out linked
  expect_text err page-009.svg
  rm -r linked/page-009.svg
done
