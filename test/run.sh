#!/bin/sh
# Tests the output and exit codes of the built program, $PROGRAM. It runs in an empty folder.
set -eu

# Runs a command, saves what it prints in the files out and err, and checks its exit code.
expect_exit() {
  expected_code=$1
  shift
  code=0
  "$@" > out 2> err || code=$?
  if [ "$code" != "$expected_code" ]; then
    echo "$*: expected exit code $expected_code, but got $code: $(cat err)"
    exit 1
  fi
}

expect_text() {
  grep -qF -- "$2" "$1" || { echo "expected '$2' in $1, but got: $(cat "$1")"; exit 1; }
}

echo '2 eggs ] boil (wait 7 min)' > in
expect_exit 0 "$PROGRAM" in
expect_text out '- 2 eggs'

echo '2 eggs ] boil' > in
expect_exit 1 "$PROGRAM" in
expect_text err 'in:1:10: '

examples=$(dirname "$0")/../examples
expect_exit 0 "$PROGRAM" "$examples/spaghetti.txt"
expect_text out 'Takes 36 min, with 16 min hands-on.'
expect_exit 0 "$PROGRAM" "$examples/banana-bread.txt" --serves 12
expect_text out '- 1 1/8 cups sugar'

# Prints one of README.md's fenced blocks, counting from 1.
readme_block() {
  awk -v wanted="$1" '/^```/ { fences++; next } fences == 2 * wanted - 1' "$examples/../README.md"
}

# README.md's first recipe runs as it's shown: the recipe, the command and the page.
readme_block 1 | diff - "$examples/egg-on-toast.txt"
readme_block 2 > shown
expect_text shown 'tmp/main examples/egg-on-toast.txt --serves 3'
expect_exit 0 "$PROGRAM" "$examples/egg-on-toast.txt" --serves 3
readme_block 3 | diff - out

expect_exit 2 "$PROGRAM" missing
expect_text err 'no such file or folder'

expect_exit 0 "$PROGRAM" --help
expect_text out usage
