#!/bin/sh
# Times a day far larger than any pond's: 300 boats and 50 races, with every kind of slip.
set -eu
boats=${BOATS:-300}
races=${RACES:-50}

awk -v boats="$boats" 'BEGIN { for (n = 0; n < boats; n++) print 1000 + n, "Boat", n }' > entries

# One number in every `slips` is swapped with the next, and as many are omitted, shortened or unread.
sheet() {
  awk -v boats="$boats" -v races="$races" -v seed="$1" -v slips="$2" 'BEGIN {
    srand(seed)
    for (race = 1; race <= races; race++) {
      printf "%d:", race
      for (n = 0; n < boats; n++) {
        sail = 1000 + (n + race) % boats
        slip = int(rand() * slips)
        if (slip == 0 && n + 1 < boats) printf " %d %d", 1000 + (++n + race) % boats, sail
        else if (slip == 1) continue
        else if (slip == 2) printf " %02d", sail % 100
        else if (slip == 3) printf " ?"
        else printf " %d", sail
      }
      print ""
    }
  }'
}

for slips in 1000 50 4; do
  sheet 1 "$slips" > ann
  sheet 2 "$slips" > bob
  start=$(date +%s)
  "$PROGRAM" entries ann bob > out
  [ "$(grep -c '^Race [0-9]*:' out)" = "$races" ]
  echo "each slip 1 time in $slips: $(( $(date +%s) - start )) s, $(wc -c < out) bytes"
done

# Every pair is swapped on one sheet and then ruled on, and one boat of each is disqualified.
awk -v boats="$boats" -v races="$races" 'BEGIN {
  for (race = 1; race <= races; race++) {
    printf "%d:", race > "ann"
    printf "%d:", race > "bob"
    for (n = 0; n + 1 < boats; n += 2) {
      one = 1000 + (n + race) % boats
      other = 1000 + (n + 1 + race) % boats
      printf " %d %d", one, other > "ann"
      printf " %d %d", other, one > "bob"
      printf "%d: %d DSQ\n%d: %d %d\n", race, one, race, one, other > "rulings"
    }
    print "" > "ann"
    print "" > "bob"
  }
}'

start=$(date +%s)
"$PROGRAM" entries ann bob --rulings rulings > out
[ "$(grep -c 'is disqualified' out)" = "$(( boats / 2 * races ))" ]
grep -qx 'No dispute can change the prizes.' out
echo "$(wc -l < rulings) rulings: $(( $(date +%s) - start )) s"

# The fleet sails once in order and once in reverse, so each boat is level with one other.
awk -v boats="$boats" 'BEGIN {
  printf "1:"
  for (n = 0; n < boats; n++) printf " %d", 1000 + n
  printf "\n2:"
  for (n = boats - 1; n >= 0; n--) printf " %d", 1000 + n
  print ""
}' > ann
cp ann bob

start=$(date +%s)
"$PROGRAM" entries ann bob --prizes "$boats" > out
[ "$(grep -c 'settled .*, on the tie-break)$' out)" = "$(( boats / 2 * 2 ))" ]
grep -q "^1st  *settled  $(( 999 + boats )) " out
echo "$boats boats in ties: $(( $(date +%s) - start )) s"

# Ann shortens each number so that it fits two boats, and both sheets end with as many unknown ones.
awk -v boats="$boats" -v races="$races" 'BEGIN {
  pairs = int(boats / 2)
  for (n = 0; n < pairs; n++) printf "1%04d\n2%04d\n", n, n > "entries"
  for (race = 1; race <= races; race++) {
    printf "%d:", race > "ann"
    printf "%d:", race > "bob"
    for (n = 0; n < pairs; n++) {
      printf " %04d %04d", n, n > "ann"
      printf " 1%04d 2%04d", n, n > "bob"
    }
    for (n = 0; n < pairs; n++) {
      printf " %04dK", n > "ann"
      printf " 9%04dK", n > "bob"
    }
    print "" > "ann"
    print "" > "bob"
  }
}'

start=$(date +%s)
"$PROGRAM" entries ann bob > out
[ "$(grep -c '^9[0-9]*K is on both sheets in race' out)" = "$(( boats / 2 ))" ]
[ "$(grep -c 'K on ann is left out' out)" = "$(( boats / 2 * races ))" ]
echo "$(( boats / 2 )) pairs used up, and as many unknown numbers: $(( $(date +%s) - start )) s"
