#!/bin/sh
# Tests the output and exit codes of the built program, $PROGRAM. It runs in an empty folder.
set -eu

# Runs a command, saves what it prints in the files out and err, and checks its exit code.
expect_exit() {
  expected_code=$1
  shift
  code=0
  "$@" > out 2> err || code=$?
  if [ "$code" != "$expected_code" ]; then
    echo "$*: expected exit code $expected_code, but got $code: $(cat err)"
    exit 1
  fi
}

expect_text() {
  grep -qF -- "$2" "$1" || { echo "expected '$2' in $1, but got: $(cat "$1")"; exit 1; }
}

cat > book.txt <<'BOOK'
२०८३-०४-०१ worth work १
२०८३-०४-०१ product दाउरा limit ०
२०८३-०४-०१ join थापा मगर
२०८३-०५-०१ call work all
  stand-in थापा for मगर
BOOK

expect_exit 0 "$PROGRAM" standing book.txt २०८३-०५-०१
grep -q '^थापा  *owes 1 day  *SUSPENDED$' out
grep -q '^मगर  *owes nothing  *yes$' out

# A notice that couldn't be written isn't taken for a whole one.
if [ -w /dev/full ]; then
  expect_exit 3 sh -c '"$PROGRAM" standing book.txt 2083-05-01 > /dev/full'
  expect_text err 'the output is incomplete'
fi

echo '2083-05-02 leave गुरुङ' >> book.txt
expect_exit 1 "$PROGRAM" check book.txt
expect_text err 'line 6: no household named गुरुङ has joined'

expect_exit 2 "$PROGRAM" check missing
expect_text err 'no such file or folder'
