#!/bin/sh
# Runs the built program on a camp the size of Zaatari: 12 zones, 240 blocks and 81,600 people.
set -eu

awk 'BEGIN {
  print "pumping 06:00-18:00"
  print "source main0 head=690 max_flow=60"
  print "default tank=1000 height=2 need=35 households=60 people=340"
  for (zone = 1; zone <= 12; zone++) {
    ground = 640 + 2 * zone
    from = zone <= 2 ? 0 : zone - 2
    print "junction main" zone " from=main" from " length=450 diameter=180 elevation=" ground
    for (n = 1; n <= 20; n++) {
      from = n <= 4 ? "main" zone : "D" zone "-" (n - 4)
      print "block D" zone "-" n " from=" from " zone=D" zone " length=90 diameter=63" \
        " elevation=" (ground + (n * 7 + zone) % 5)
    }
  }
}' > large.camp

"$PROGRAM" large.camp --tries 400 > report

# The pump can't meet every need. With all valves open some blocks get nothing, and the search has
# to find a timetable under which every block gets some water.
grep -Eq '^[0-9]\. all open +0\.0%' report
grep -Eq '^1\. best found +[1-9][0-9.]*%' report

# Each block has one row.
awk '$1 == "block" { print $2 }' large.camp > expected
awk '$1 ~ /^D[0-9]+-/ { print $1 }' report | diff expected -

# The worst block's share never rises down the ranking, and each balance is within 10 L.
awk '
  /^Water balance/ { in_balance = 1 }
  /^[0-9]+\. / && !in_balance {
    share = $(NF - 4) + 0
    if (ranked++ && share > above) exit 1
    above = share
  }
  /^[0-9]+\. / && in_balance { balanced++; if ($NF ~ /,/ || $NF > 10 || $NF < -10) exit 1 }
  END { if (ranked < 2 || balanced != ranked) exit 1 }
' report

# With all valves open, tankers bring water to every block that got none, and take it from no other.
# They come partway through a step of pumping, with as many loads as a file may ask for.
"$PROGRAM" large.camp --tries 0 > without
{ cat large.camp; echo "tankers loads=10000 size=20 at=09:07"; } | "$PROGRAM" - --tries 0 > with
grep -Eq '^1\. all open +[1-9][0-9.]*% .* 10,000 +[0-9,]+$' with
grep -Eq '^1\. all open +[0-9,.]+ +200,000\.000 .* -?[0-9]\.[0-9]+$' with

grep -Eq '^1\. all open' without
awk '
  $1 !~ /^D[0-9]+-/ { next }
  { gsub(/[*,]/, "") }
  FILENAME == "without" { before[$1] = $5 + 0; next }
  { sent += $7; if ($5 + 0 < before[$1] || (before[$1] == 35 && $7 > 0)) harmed++ }
  END { if (harmed || sent != 10000) exit 1 }
' without with

# Twelve of the largest loads leave some blocks with nothing, unless the rest is sent on. Then every
# need is met, and the balance is within 10 L.
tankers="tankers loads=12 size=100000 at=09:07"
{ cat large.camp; echo "$tankers"; } | "$PROGRAM" - --tries 0 > returned
{ cat large.camp; echo "$tankers rest=zone"; } | "$PROGRAM" - --tries 0 > sent_on
grep -Eq '^1\. all open +0\.0% ' returned
grep -Eq '^1\. all open +100\.0% .* 12 +29$' sent_on
grep -Eq '^1\. all open +[0-9,.]+ +1,200,000\.000 .* 2,856,000\.000 .* -?[0-9]\.[0-9]+$' sent_on
