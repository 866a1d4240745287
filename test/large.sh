#!/bin/sh
# Runs parts of a realistic size, and of awkward proportions, through the built program.
set -eu

# Prints a part of $1 by $2 by $3 cubes, which is filled where the awk condition $4 holds.
part() {
  awk "BEGIN {
    for (z = 0; z < $3; z++) {
      for (y = 0; y < $2; y++) {
        for (x = 0; x < $1; x++) printf(($4) ? \"#\" : \".\")
        print \"\"
      }
      print \"\"
    }
  }"
}

expect_line() {
  grep -qF -- "$1" out || { echo "expected '$1', but got: $(head -n 20 out)"; exit 1; }
}

check_finds_trouble() {
  code=0
  "$PROGRAM" check "$@" > out || code=$?
  [ "$code" = 1 ] || { echo "check $*: expected exit code 1, but got $code"; exit 1; }
}

# A tray with walls of 5 cubes, six solid bosses and a thin divider.
part 180 120 50 'z < 5 || x < 5 || x >= 175 || y < 5 || y >= 115 || (z < 20 && x >= 59 && x < 61) ||
  (z < 40 && (x % 60 - 30) ^ 2 + (y % 60 - 30) ^ 2 < 144)' > tray
check_finds_trouble tray --min 4 --max 8
expect_line '6 heavy lumps, 1 thin web,'

"$PROGRAM" hollow tray --min 4 --max 8 --from bottom --out cored > out
reported=$(tr -d , < out | awk '/proposed:/ { total += $6 } END { print total }')
[ "$reported" -eq "$(($(tr -cd '#' < tray | wc -c) - $(tr -cd '#' < cored | wc -c)))" ]
check_finds_trouble cored --min 4 --max 8
expect_line '0 heavy lumps, 1 thin web,'

# These 49 boxes keep a seat in one boss. It stands on a pillar, from z = 10 to the floor at 35.
seat=$(awk 'BEGIN { for (x = 27; x < 34; x++) for (y = 27; y < 34; y++)
  print "--keep", x "," y ",10," x "," y ",12" }')
"$PROGRAM" hollow tray --min 4 --max 12 --wall 5 --from bottom --out plain > out
"$PROGRAM" hollow tray --min 4 --max 12 --wall 5 --from bottom --out seated $seat > out
[ "$(($(tr -cd '#' < seated | wc -c) - $(tr -cd '#' < plain | wc -c)))" -eq $((7 * 7 * 25)) ]

"$PROGRAM" measure tray > out
[ "$(($(wc -l < out) - 1))" -eq "$(tr -cd '#' < tray | wc -c)" ]

# A round cup with draft, whose walls are 8 cubes thick.
part 60 60 40 '(r = sqrt((x - 29.5) ^ 2 + (y - 29.5) ^ 2)) < 28 + z / 30 &&
  (z < 8 || r >= 20 + z / 30)' > cup
"$PROGRAM" check cup --min 4 --max 12 > out || { echo "the cup isn't sound: $(head -n 2 out)"; exit 1; }

# A quarter turn about x leaves that cup with the same measurements.
part 60 40 60 '(r = sqrt((x - 29.5) ^ 2 + (z - 29.5) ^ 2)) < 28 + (39 - y) / 30 &&
  (39 - y < 8 || r >= 20 + (39 - y) / 30)' > turned
"$PROGRAM" measure cup | tail -n +2 | sort > upright
"$PROGRAM" measure turned | awk -F, -v OFS=, 'NR > 1 { print $1, $3, 39 - $2, $4, $5, $6 }' |
  sort | cmp - upright

# This rod's squared length doesn't fit in 32 bits.
part 100000 2 2 1 > rod
"$PROGRAM" check rod --min 2 --max 2 > out
expect_line 'with walls from 2 to 2 thick'

# A long shaft of 16 with 200 grooves, each cut down to a neck of 6.
part 3616 16 16 '(2 * y - 15) ^ 2 + (2 * z - 15) ^ 2 <= (x % 18 < 16 ? 256 : 36)' > shaft
check_finds_trouble shaft --min 8 --max 16 --slices 0
expect_line '0 heavy lumps, 200 thin webs,'

part 240 240 5 'x % 6 < 5 && y % 6 < 5' > blocks
"$PROGRAM" hollow blocks --min 2 --max 4 --from top --wall 1 > out
[ "$(grep -c withdrawn: out)" -eq 1600 ]
[ "$(grep -c proposed: out)" -eq 1600 ]

# A plate with 20 wide, low ribs.
part 400 300 14 'z < 10 || (x % 20 >= 6 && x % 20 < 13)' > ribbed
check_finds_trouble ribbed --min 9 --max 25 --slices 0
expect_line '0 heavy lumps, 20 thin webs,'

# 225 blocks, each with a step in its top.
part 300 300 14 'x % 20 < 19 && y % 20 < 19 && (z < 12 || x % 20 < 9)' > steps
"$PROGRAM" hollow steps --min 3 --max 6 --from top --slices 0 > out
[ "$(grep -c 'proposed: .* for walls of 3,' out)" -eq 225 ]

# A pocket at one end makes a web of the bead that runs the whole length of this rail.
part 4000 12 12 'z < 5 || x < 12 || (y == 5 && (z == 5 || x == 12))' > rail
timeout 90 "$PROGRAM" hollow rail --min 3 --max 7 --wall 1 --from bottom > out ||
  { echo "the rail wasn't hollowed in time"; exit 1; }
[ "$(grep -c withdrawn: out)" -eq 2 ]
