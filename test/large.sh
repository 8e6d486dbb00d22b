#!/bin/sh
# Scores a series that's larger than any real one, with its lines in two orders, and in divisions.
set -eu
boats=${BOATS:-2000}
races=${RACES:-100}

# Boat b takes b seconds over the hour, so it's placed b in every race. Every tenth boat has redress
# in race 1, which averages to the same.
awk -v boats="$boats" 'BEGIN { for (b = 1; b <= boats; b++) print "S" b ",1" }' > entries
awk -v boats="$boats" -v races="$races" 'BEGIN {
  for (r = 1; r <= races; r++)
    for (b = 1; b <= boats; b++)
      printf "%d,S%d,%d:%02d:%02d\n", r, b, 1 + b / 3600, b / 60 % 60, b % 60
}' > times
awk -v boats="$boats" 'BEGIN { for (b = 10; b <= boats; b += 10) print "1,S" b ",RDG," }' > rulings

# The arguments are a command that puts each file's lines in some order.
score() {
  { echo sail,handicap; "$@" entries; } > entries.csv
  { echo race,sail,elapsed; "$@" times; } > times.csv
  { echo race,sail,ruling,points; "$@" rulings; } > rulings.csv
  "$PROGRAM" entries.csv times.csv rulings.csv --discards 10 --explain
}

score cat > forward
score sort -r > backward
cmp forward backward

awk -v boats="$boats" -v races="$races" '
  NR > 3 && NR <= 3 + boats && $1 == NR - 3 && $2 == "S" $1 && $NF == $1 * (races - 10) { right++ }
  END { if (right != boats) { print right + 0 " of " boats " lines are right"; exit 1 } }
' forward

# The boats are dealt out to the divisions in turn, so each is placed by the round that dealt it.
for divisions in 1 40 "$boats"; do
  awk -v n="$divisions" 'BEGIN { print "sail,handicap,division" } { print $0 ",D" (NR - 1) % n }' \
    entries > entries.csv
  "$PROGRAM" entries.csv times.csv rulings.csv --discards 10 --discards d0=0 > divided
  awk -v boats="$boats" -v races="$races" -v n="$divisions" '
    /^D[0-9]+: / { division = substr($1, 2) + 0; tables++ }
    /^[0-9]/ {
      dealt = substr($2, 2) - 1
      counted = division == 0 ? races : races - 10
      if (!seen[$2]++ && dealt % n == division && $1 == int(dealt / n) + 1 && $NF == $1 * counted)
        right++
      lines++
    }
    END {
      if (right == boats && lines == boats && tables == n) exit
      print right + 0 " of " lines + 0 " lines are right, in " tables + 0 " of " n " tables"
      exit 1
    }
  ' divided
done

# Every boat has redress with points in every race, and they turn the order upside down.
awk -F, -v boats="$boats" '{ print $1 "," $2 ",RDG," boats + 1 - substr($2, 2) }' times > rulings
score cat > redressed
awk -v boats="$boats" -v races="$races" '
  NR > 3 && NR <= 3 + boats && $1 == NR - 3 && $2 == "S" (boats + 1 - $1) {
    if ($NF == $1 * (races - 10)) right++
  }
  / by its ruling\.$/ { notes++ }
  END {
    if (right == boats && notes == boats * races) exit
    print right + 0 " of " boats " lines are right, with " notes + 0 " footnotes"
    exit 1
  }
' redressed

# Each of those rulings has a number after its points and a code in a note, and both get a warning.
awk 'NR == 1 { print $0 ", , "; next } { print $0 ",5,protest upheld (dsq)" }' rulings.csv > noted.csv
"$PROGRAM" entries.csv times.csv noted.csv --discards 10 --explain > noted 2> warnings
cmp redressed noted
for text in 5 DSQ; do
  count=$(grep -c ": $text is in a column that's ignored" warnings)
  [ "$count" = $((boats * races)) ] || { echo "$count warnings about $text"; exit 1; }
done
