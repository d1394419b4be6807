#!/bin/sh
# Runs a large agency through the built program: 200 assistants and 52 clients, for ten years.
set -eu

{
  echo 'dates 2026-01-01 to 2037-12-31'
  echo 'zone Manila +08:00'
  echo 'zone West -05:00'
  for year in $(seq 2026 2037); do
    echo "$year-03-14 02:00 -04:00"
    echo "$year-11-07 02:00 -05:00"
  done
} > clocks

# Each client needs 09:00 to 17:00 every day, and has three or four assistants who are there for
# exactly those hours in winter.
awk 'BEGIN {
  letters = "ABCDEFGHIJKLMNOPQRSTUVWXYZabcdefghijklmnopqrstuvwxyz"
  print "agency Manila"
  for (i = 1; i <= 52; i++) {
    print "client " substr(letters, i, 1) " Client" i " in West"
    print "        9   11  13  15"
    print "Mon-Sun ################"
  }
  for (i = 0; i < 200; i++) {
    strip = "################"
    gsub("#", substr(letters, i % 52 + 1, 1), strip)
    print "assistant Assistant" i
    print "        22  0   2   4"
    print "Mon-Sun " strip
  }
}' > roster

code=0
"$PROGRAM" roster --clocks clocks --from 2027-01-01 --to 2036-12-31 > out || code=$?
[ "$code" = 1 ]

# Ten years have 3,653 days. From March 14 to November 6 there are 238, each with an hour uncovered.
[ "$(grep -c '^  Client[0-9]*  *29224h00  *26844h00  *2380h00  *2380h00$' out)" = 52 ]
[ "$(grep -c '^  Assistant[0-9]*  *29224h00$' out)" = 200 ]
[ "$(grep -c ' 09:00 to 10:00  1h00    1h00$' out)" = $((52 * 2380)) ]

# Now each assistant has a drawing for every season, which mends the gaps. The first of them also
# has a break on the clients' clock, which clashes once a week.
sed '/^assistant/,$d' roster > seasons
awk 'BEGIN {
  letters = "ABCDEFGHIJKLMNOPQRSTUVWXYZabcdefghijklmnopqrstuvwxyz"
  for (i = 0; i < 200; i++) {
    strip = "################"
    gsub("#", substr(letters, i % 52 + 1, 1), strip)
    print "assistant Assistant" i
    for (year = 2026; year <= 2036; year++) {
      print "hours from " year "-03-14 to " year "-11-06"
      print "        21  23  1   3"
      print "Mon-Sun " strip
      print "hours from " year "-11-07 to " (year + 1) "-03-13"
      print "        22  0   2   4"
      print "Mon-Sun " strip
    }
    if (i == 0) print "hours in West\n    9 10\nMon ~"
  }
}' >> seasons

code=0
"$PROGRAM" seasons --clocks clocks --from 2027-01-01 --to 2036-12-31 > out || code=$?
[ "$code" = 1 ]

# Ten years have 522 Mondays.
grep -qx 'Uncovered periods: none' out
[ "$(grep -c '^  Assistant[0-9]*  *29224h00$' out)" = 200 ]
[ "$(grep -c '^  Assistant0 .* Client1, break  0h30$' out)" = 522 ]

# Now each assistant also has leave for the first two weeks of every February, and the last has no
# more shifts after 2027.
awk '{ print } /^assistant/ {
  for (year = 2000; year <= 2050; year++) print "leave " year "-02-01 to " year "-02-14"
  if ($2 == "Assistant199") print "leave 2028-01-01 to 9999-12-31"
}' seasons > leave

code=0
"$PROGRAM" leave --clocks clocks --from 2027-01-01 --to 2036-12-31 > out || code=$?
[ "$code" = 1 ]

# That's 140 shifts of eight hours. The last assistant has 351 shifts, and the end of one from 2026.
[ "$(grep -c '^  Assistant[0-9]*  *28104h00$' out)" = 199 ]
grep -q '^  Assistant199  *2814h00$' out
[ "$(grep -c ' 09:00 to 17:00  8h00    0h00$' out)" = $((52 * 140)) ]

# Now the last assistant also has 50,000 drawings that start together and never end, which is
# allowed, and one that starts a day later, which isn't.
awk 'BEGIN {
  for (i = 0; i < 50000; i++) print "hours from 2027-01-01\n    9 10\nMon A"
  print "hours from 2027-01-02\n    9 10\nMon A"
}' | cat seasons - > unended

code=0
"$PROGRAM" unended --clocks clocks --from 2027-01-01 --to 2036-12-31 > out 2> err || code=$?
[ "$code" = 2 ]
[ ! -s out ]
grep -q "^strips: unended:$(($(wc -l < unended) - 2)): the earlier drawing" err
