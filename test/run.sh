#!/bin/sh
# Tests the output and exit codes of the built program, $PROGRAM. It runs in an empty folder.
set -eu

# Runs a command, saves what it prints in the files out and err, and checks its exit code.
expect_exit() {
  expected_code=$1
  shift
  code=0
  "$@" > out 2> err || code=$?
  if [ "$code" != "$expected_code" ]; then
    echo "$*: expected exit code $expected_code, but got $code: $(cat err)"
    exit 1
  fi
}

expect_text() {
  grep -qF -- "$2" "$1" || { echo "expected '$2' in $1, but got: $(cat "$1")"; exit 1; }
}

printf '#\n' > cube
expect_exit 0 "$PROGRAM" measure cube
expect_text out 0,0,0

expect_exit 2 "$PROGRAM" measure missing
expect_text err 'no such file or folder'

# However the part and --out are named, the original is kept.
cp cube original
ln original hard
ln -s original soft
for part in original hard soft -; do
  for target in original hard soft; do
    expect_exit 2 "$PROGRAM" hollow "$part" --min 1 --max 1 --from top --out "$target" < original
    expect_text err 'would overwrite the original part'
    cmp cube original
  done
done

# Any other file is saved, whether it's new or not.
for _ in new replaced; do
  expect_exit 0 "$PROGRAM" hollow - --min 1 --max 1 --from top --out cored < original
  expect_text cored '; z = 0'
done

expect_exit 0 "$PROGRAM" --help
expect_text out usage
