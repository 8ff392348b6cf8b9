#!/bin/sh
# Takes the built program through a day: a dispute is reported, settled on the sheet, and gone.
set -eu

expect_line() {
  grep -qxF -- "$1" out || { echo "expected '$1' in:"; cat out; exit 1; }
}

expect_exit() {
  expected=$1
  shift
  code=0
  "$@" > out 2>&1 || code=$?
  [ "$code" = "$expected" ] || { echo "$*: expected $expected, but got $code:"; cat out; exit 1; }
}

printf '142 Kestrel\n242 Marigold\n357 Tern\n' > entries
printf '1: 142 57 242\n2: 42 57\n3: 57 242 142\n4: 142 242 57\n' > ann
printf '1: 142 357 242\r\n2: 142 357\r\n3: 357 242 142\r\n4: 142 242 357\r\n' > bob

expect_exit 0 "$PROGRAM" entries ann bob --prizes 1
expect_line '1. Race 2, places 1-2: could change 1st prize'
expect_line '   42 on ann could be 142 or 242.'

sed 's/^2: 42/2: 142/' ann > corrected
expect_exit 0 "$PROGRAM" entries corrected bob --prizes 1
expect_line '1st  settled  142 Kestrel (3 points)'
expect_line 'No dispute can change the prizes.'

# A ruling does the same, and leaves the sheets alone.
printf '2: 142\n' > rulings
expect_exit 0 "$PROGRAM" entries ann bob --prizes 1 --rulings rulings
expect_line '1st  settled  142 Kestrel (3 points)'
expect_line "Race 2: 142 finished. 242 didn't finish."
expect_exit 2 "$PROGRAM" entries ann bob --rulings .

# One sheet under two names isn't two witnesses.
ln -s ann link
expect_exit 2 "$PROGRAM" entries ann link
expect_line 'finish-sheets: the two sheets are the same file'

printf '1: \377\n' > binary
expect_exit 2 "$PROGRAM" entries ann binary

# A name can't send commands to the terminal.
printf '142 Kes\033[2Jtrel\n242\n357\n' > escapes
expect_exit 0 "$PROGRAM" escapes ann bob
if grep -q "$(printf '\033')" out; then echo "an escape was printed"; exit 1; fi

[ ! -c /dev/full ] || expect_exit 3 sh -c '"$PROGRAM" entries ann bob > /dev/full'
