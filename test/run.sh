#!/bin/sh
# Tests the output and exit codes of the built program, $PROGRAM. It runs in an empty folder.
set -eu

# Runs a command, saves what it prints in the files out and err, and checks its exit code.
expect_exit() {
  expected_code=$1
  shift
  code=0
  "$@" > out 2> err || code=$?
  if [ "$code" != "$expected_code" ]; then
    echo "$*: expected exit code $expected_code, but got $code: $(cat err)"
    exit 1
  fi
}

expect_text() {
  grep -qF -- "$2" "$1" || { echo "expected '$2' in $1, but got: $(cat "$1")"; exit 1; }
}

mkdir -p project/.git project/docs
echo 'user: robert' > project/clean.yml
echo 'password: in-history' > project/.git/config
expect_exit 0 "$PROGRAM" project

# One value in UTF-8, in UTF-16, in Latin-1 and in a file's name, beside things that can't be read.
echo 'password: hunter2' > project/leak.yml
printf '\377\376h\0u\0n\0t\0e\0r\0002\0' > project/docs/windows.txt
printf 'caf\351 hunter2\n' > project/docs/hunter2.txt
ln -s .. project/docs/loop
mkfifo project/pipe

cd project
expect_exit 1 "$PROGRAM" --exclude out --exclude err
expect_text out 'Finding 1: score 70, in 3 places'
expect_text out '  leak.yml:1:11: password: ********'
expect_text out '  docs/windows.txt:1:1: ********'
expect_text out '  docs/********.txt:1:6: caf'
expect_text out '  docs/loop: a symbolic link'
expect_text out '  pipe: not a regular file'
if grep -q hunter2 out err; then echo "the value was shown"; exit 1; fi

expect_exit 0 "$PROGRAM" --placeholder hunter2

expect_exit 2 "$PROGRAM" leak.yml missing
expect_text err 'no such file or folder'
expect_exit 2 "$PROGRAM" pipe

if [ -w /dev/full ]; then
  code=0
  "$PROGRAM" clean.yml > /dev/full 2> err || code=$?
  [ "$code" = 2 ] || { echo "a lost report gave exit code $code"; exit 1; }
  expect_text err 'the report was lost'
fi

expect_exit 0 "$PROGRAM" --help
expect_text out usage
expect_text out --hints
