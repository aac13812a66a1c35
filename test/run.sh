#!/bin/sh
# Tests the output and exit codes of the built program, $PROGRAM. It runs in an empty folder.
set -eu

# Runs a command, saves what it prints in the files out and err, and checks its exit code.
expect_exit() {
  expected_code=$1
  shift
  code=0
  "$@" > out 2> err || code=$?
  if [ "$code" != "$expected_code" ]; then
    echo "$*: expected exit code $expected_code, but got $code: $(cat err)"
    exit 1
  fi
}

expect_text() {
  grep -qF -- "$2" "$1" || { echo "expected '$2' in $1, but got: $(cat "$1")"; exit 1; }
}

expect_exit 0 "$PROGRAM" plan 21 -s 16=right,top,left -s 8=top,left --blanks front:2,back
mv out book.plan
expect_exit 0 "$PROGRAM" check book.plan
expect_text out 'ok: 21 pages in order and upright, 3 blanks'

sed 's/ 10v/ 10^/' book.plan > edited.plan
expect_exit 1 "$PROGRAM" check edited.plan
expect_text err 'page 10 comes out upside down'

expect_exit 2 "$PROGRAM" check missing
expect_text err 'no such file or folder'

expect_exit 0 "$PROGRAM" --help
expect_text out usage

# Lost output: on a full disk, with no standard output, and in a pipe whose reader has gone.
for command in 'plan 11 -s 4=left' 'plan 11 -s 4=left --list' 'check book.plan' \
    'measure book.plan --page 148x210' --help; do
  for redirection in '> /dev/full' '>&-'; do
    expect_exit 3 sh -c "\"\$PROGRAM\" $command $redirection"
    expect_text err 'impose: the output is incomplete'
  done
done

# This plan is far more than a pipe holds, so the program is still writing when head ends.
{ "$PROGRAM" plan 200000 -s 4=left 2> err || echo "exit code $?." >> err; } | head -n 1 > out
expect_text err 'impose: the output is incomplete'
expect_text err 'exit code 3.'

# A warning comes even if the output is lost, and a lost warning changes nothing else.
expect_exit 3 sh -c '"$PROGRAM" plan 3 -s 4=left --blanks front > /dev/full'
expect_text err 'impose: warning: page 1 comes out on the left'

expect_exit 0 "$PROGRAM" plan 1003 -s 4=left --blanks after-1001
expect_text err 'impose: warning: page 1002 comes out on the right'
mv out warned.plan
mkfifo unread
for redirection in '2> /dev/full' '2>&-' '3<> unread 2> unread 3<&-'; do
  expect_exit 0 sh -c "\"\$PROGRAM\" plan 1003 -s 4=left --blanks after-1001 $redirection"
  cmp out warned.plan
done

# A million pages: in many signatures, in one signature of many sheets, and on one vast sheet.
six_folds=top,left,top,left,top,left
for scheme in 16=right,top,left 1000000=left "1048576=left,$six_folds,$six_folds,$six_folds"; do
  expect_exit 0 "$PROGRAM" plan 999999 -s "$scheme"
  mv out large.plan
  expect_exit 0 "$PROGRAM" check large.plan
  expect_text out 'ok: 999,999 pages'
  expect_exit 0 "$PROGRAM" measure large.plan --page 148x210 --thickness 0.1
  [ "$(grep -c '^page ' out)" = 999999 ]
done

# The largest lengths, on a sheet of one row. Its width in ten-thousandths doesn't fit in 64 bits.
six_lefts=left,left,left,left,left,left
expect_exit 0 "$PROGRAM" plan 1048576 -s "1048576=left,$six_lefts,$six_lefts,$six_lefts"
mv out wide.plan
largest='--page 10000x10000 --trim 10000 --thickness 9999.999'
expect_exit 0 "$PROGRAM" measure wide.plan $largest
head -n 2 out > start
expect_text start 'book width 2621439737.857 height 10000'
expect_text start 'sheet 1 front left 0 top 0 width 1374394640161570.816 height 30000'
expect_exit 2 "$PROGRAM" measure wide.plan $largest --paper 10000x10000
expect_text err 'sheet 1 needs 1374394640161570.816x30000, but the paper is 10000x10000'
expect_exit 2 "$PROGRAM" measure wide.plan $largest --paper 10000x10000 --grip right:10000
expect_text err 'sheet 1 needs 1374394640171570.816x30000, but the paper is 10000x10000'

# A million pages against a strip, which is on the other hand on every back.
expect_exit 0 "$PROGRAM" plan 1000000 -s 16=right,top,left
mv out large.plan
expect_exit 0 "$PROGRAM" measure large.plan --page 148x210 --paper 640x450 --grip left:15
[ "$(grep -c '^sheet .* front left 15 top 9 width 604 ' out)" = 62500 ]
[ "$(grep -c '^sheet .* back left 21 top 9 width 604 ' out)" = 62500 ]
