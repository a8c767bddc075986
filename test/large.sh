#!/bin/sh
# Runs sessions of a real campaign's size through the built program, $PROGRAM.
set -eu

# 30 stations observe for 3 days, or for DAYS, with 30 s on a source in every minute. Station s0 is
# 10 s late for the first observation of each ten. It stays on, and is 10 s late for the second too.
days=${DAYS:-3}
awk -v count=$((days * 1440)) '
function stamp(t) {
  return sprintf("2027-01-%02dT%02d:%02d:%02dZ", 1 + int(t / 86400), int(t / 3600) % 24, int(t / 60) % 60, t % 60)
}
BEGIN {
  for (s = 0; s < 30; s++) stations = stations " s" s
  print "observation,source,start,seconds,stations" > "schedule.csv"
  for (n = 0; n < count; n++) print n ",q" n % 97 "," stamp(60 * n + 60) ",30," stations > "schedule.csv"
  for (s = 0; s < 30; s++) {
    file = "s" s ".log"
    print "station s" s > file
    for (n = 0; n < count; n++) {
      start = 60 * n + 60
      print stamp(start - (s == 0 && n % 10 == 1 ? 20 : 30)) " turn q" n % 97 > file
      is_late = s == 0 && n % 10 < 2
      if (!is_late) print stamp(start - 5) " track q" n % 97 > file
      print stamp(start) " record on" > file
      if (is_late) print stamp(start + 10) " track q" n % 97 > file
      print stamp(start + 30) " record off" > file
    }
    close(file)
  }
}'

expect_line() {
  grep -qE -- "$1" out || { echo "expected '$1', but the report ends: $(tail -n 8 out)"; exit 1; }
}

"$PROGRAM" schedule.csv s*.log > out
pairs=$((days * 1440 * 435))
late=$((days * 144 * 29))
expect_line "^Pairs: $pairs scheduled, $((pairs - 2 * late)) complete, $((2 * late)) cut short, 0 lost"
expect_line "^Seconds: $((30 * pairs)) scheduled, $((30 * pairs - 20 * late)) usable"
expect_line "^  late +$((10 * late)) +0 +$late$"
expect_line "^  carried over +$((10 * late)) +0 +$late$"

# If s0's part starts 10 s in, nothing is lost, and VEX gives the report that CSV does.
awk -F, '
NR == 1 { print > "parts.csv"; print "VEX_rev = 1.5;\n$SCHED;" > "parts.vex"; next }
{
  split($3, t, /[-T:Z]/)
  print "scan " $1 ";\n  start = 2027y0" t[3] "d" t[4] "h" t[5] "m" t[6] "s; source = " $2 ";" > "parts.vex"
  parts = ""
  for (s = 0; s < 30; s++) {
    from = s == 0 ? 10 : 0
    parts = parts " " from "-30"
    print "  station = s" s " : " from " sec : 30 sec : 0 ft : 1A : &n : 1;" > "parts.vex"
  }
  print "endscan;" > "parts.vex"
  print $1 "," $2 "," $3 "," parts "," $5 > "parts.csv"
}' schedule.csv
"$PROGRAM" parts.csv s*.log > out
shared=$((30 * pairs - days * 1440 * 29 * 10))
expect_line "^Seconds: $shared scheduled, $shared usable"
"$PROGRAM" parts.vex s*.log | cmp - out

# One delay lasts for the whole session, as s0 never gets to its first source and keeps halting. The
# work for each observation doesn't depend on how much of the delay is still to come.
awk '$2 == "turn" { print $1 " idle"; $3 = "q0" } $2 != "track"' s0.log > stuck
mv stuck s0.log
"$PROGRAM" --summary schedule.csv s*.log > out
last=$((days * 1440 - 1))
expect_line "^  s0 +$last +0 +30 +$((last - 1)) +0$"
expect_line "^  carried over +$((30 * 29 * last)) +$((29 * last)) +0$"

# In every observation s1 opens a new fault that it never clears, and s2 has wind. The work doesn't
# depend on how many faults are open, and the seconds of s1/s2 are charged once.
awk '{ print } $3 == "on" { print $1 " fault f" n++ }' s1.log > faulty
mv faulty s1.log
awk '{ print } $2 == "record" { print $1, ($3 == "on" ? "fault" : "clear"), "wind" }' s2.log > faulty
mv faulty s2.log
"$PROGRAM" --summary --faults schedule.csv s*.log > out
per_pair=$((days * 1440 * 30))
expect_line "^  fault +$((57 * per_pair)) +$((57 * days * 1440)) +0$"
expect_line "^  s1 +f0 +$((29 * per_pair))$"
expect_line "^  s2 +wind +$((28 * per_pair))$"

# The work doesn't depend on how long an observation is.
printf 'observation,source,start,seconds,stations\nall,Q,0001-01-01T00:00:00Z,300000000000,a b\n' > long.csv
for station in a b; do
  printf 'station %s\n' $station > $station.log
  printf '%s\n' '0000-01-01T00:00:00Z track Q' '0001-01-01T00:00:01Z record on' '9999-12-31T23:59:59Z note' >> $station.log
done
"$PROGRAM" long.csv a.log b.log > out
expect_line '^Seconds: 300000000000 scheduled, 299999999999 usable \(99.9%\), 1 lost'

# Nor on how long a fault is.
printf '%s\n' 'station b' '0000-01-01T00:00:00Z fault wind' '9999-12-31T23:59:59Z note' > b.log
"$PROGRAM" --faults long.csv a.log b.log > out
expect_line '^  b +wind +300000000000$'

# A word of 6 MB, in which a time seems to start again and again, is quickly searched for one.
awk 'BEGIN {
  printf "station b\n2027-01-05T17:00:00Z note "
  for (n = 0; n < 300000; n++) printf "2027-01-05T17:00:00."
  print " idle"
}' > b.log
"$PROGRAM" long.csv a.log b.log > out
expect_line '^Seconds: 300000000000 scheduled, 0 usable'
