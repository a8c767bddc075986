import ./shorthand { assignment_of, read_log }
import ./tally { Tally }

table symbol(cause: Cause) -> Str {
  :no_log        => "?"
  :fault         => "!"
  :idle          => "."
  :off_source    => "o"
  :carried_over  => "C"
  :late          => "L"
  :not_recording => "-"
}

// Draws each second of observations of `sources`, which are at 10 to 16, 20 to 26 and so on.
fn picture(sources: Str, entries: Str) -> Text {
  var follower = Follower.new(read_log(entries).states), parts = List<Text>()
  for index, source in sources.words().list() {
    from = 10 * (index + 1)
    visit = follower.attend(assignment_of(source, from, from + 6))
    parts.push(
      List.filled_by(6, i => visit.causes.at(from + i).map(c => symbol(c)) else "#").join("")
    )
  }

  parts.join(" ")
}

test "a station gets the seconds in which it tracks and records" {
  expect picture("A", "0 track A; 0 record on; 99 note") == "######"
  expect picture("A", "0 track A; 11 record on; 15 record off; 99 note") == "-####-"
  expect picture("A", "11 track A; 11 record on; 14 note") == "?###??"
}

test "a dish is late until it first arrives, and off source if it leaves" {
  expect picture("A", "0 record on; 11 turn A; 13 track A; 99 note") == ".LL###"
  expect picture("A", "0 record on; 0 track A; 11 turn A; 13 track A; 15 turn B; 99 note")
    == "#oo##o"
}

test "a dish on a source that isn't scheduled is off source, and not late" {
  expect picture("A", "0 record on; 0 turn X; 12 track X; 99 note") == "oooooo"
  expect picture("A B C", "0 record on; 0 track A; 16 track B; 26 track A; 99 note")
    == "###### ###### oooooo"
}

test "a dish that's still on its previous source is late" {
  expect picture("A B", "0 record on; 0 track A; 22 turn B; 24 track B; 99 note") == "###### LLLL##"
}

test "a fault comes before any other cause" {
  expect picture("A", "0 fault x; 11 turn A; 12 track A; 13 record on; 14 clear x; 99 note")
    == "!!!!##"
}

test "a dish that's late and stays on passes its delay to the next observation" {
  expect picture("A B", "0 record on; 0 turn A; 13 track A; 18 turn B; 25 track B; 99 note")
    == "LLL### CCLLL#"
}

test "no more carries over than the dish was late by" {
  expect picture("A B", "0 record on; 0 turn A; 11 track A; 22 turn B; 25 track B; 99 note")
    == "L##### CLLLL#"
}

test "a dish that leaves on time passes nothing on" {
  expect picture("A B", "0 record on; 0 turn A; 13 track A; 16 turn B; 22 track B; 99 note")
    == "LLL### LL####"
  expect picture("A B A", "0 record on; 0 turn A; 16 turn B; 26 turn A; 32 track A; 99 note")
    == "LLLLLL LLLLLL LL####"
}

test "a dish that caught up or stood idle for long passes nothing on" {
  late = "0 record on; 0 turn A; 13 track A"
  expect picture("A B", "{late}; 17 turn B; 18 track B; 19 turn B; 22 track B; 99 note")
    == "LLL### LL####"
  expect picture("A B", "{late}; 18 idle; 19 turn B; 22 track B; 99 note") == "LLL### CC####"
  entries = "{late}; 18 idle; 24 turn B; 32 track B; 99 note"
  expect delays([("A", 10, 16), ("B", 30, 36)], entries) == [(3, 0), (2, 0)]
}

test "one long turn carries over through every observation that it swallows" {
  expect picture("A B C", "0 record on; 0 turn A; 32 turn C; 34 track C; 99 note")
    == "LLLLLL CCCCCC CCCC##"
  expect picture("A A", "0 record on; 0 turn A; 22 track A; 99 note") == "LLLLLL CC####"
}

test "a delay that a fault hides still carries over" {
  expect picture(
    "A B",
    "0 record on; 0 turn A; 9 fault drive; 13 clear drive; 13 track A; 19 turn B; 22 track B; 99 note",
  ) == "!!!### CC####"
}

test "a chain of delays is traced to where it began" {
  entries = "0 turn A; 13 track A; 19 turn B; 23 track B; 28 turn C; 32 track C; 36 turn D; 99 note"
  var follower = Follower.new(read_log(entries).states)
  expect follower.attend(assignment_of("A", 10, 16)).carry_over is none
  expect follower.attend(assignment_of("B", 20, 26)).carry_over
    == CarryOver { seconds: 3, from: "a", began_at: "a" }
  expect follower.attend(assignment_of("C", 30, 36)).carry_over
    == CarryOver { seconds: 2, from: "b", began_at: "a" }
  expect follower.attend(assignment_of("D", 40, 46)).carry_over is none
}

// Returns the seconds that are called late, and carried over, in each observation.
fn delays(observations: [(Str, Int, Int)], entries: Str) -> List<(Int, Int)> {
  var follower = Follower.new(read_log(entries).states), found = List<(Int, Int)>()
  for (source, from, to) in observations {
    assignment = assignment_of(source, from, to)
    tally = Tally.of(follower.attend(assignment).causes, assignment.span)
    found.push((tally.lost_to(:late), tally.lost_to(:carried_over)))
  }

  found
}

test "time with no log, idle or off source isn't lateness to pass on" {
  before = each("", "0 idle; ", "0 track X; ")
  entries = "{before}150 turn A; 150 record on; 151 track A; 220 turn B; 255 track B; 999 note"
  expect delays([("A", 100, 160), ("B", 200, 260)], entries) == [(1, 0), (54, 1)]
}

test "a dish can be late by more than the whole of an observation" {
  entries = "0 turn A; 200 track A; 201 turn B; 250 track B; 999 note"
  expect delays([("A", 100, 110), ("B", 120, 300)], entries) == [(10, 0), (39, 91)]
}

test "the count of lateness stops for good once the dish arrives or aims anywhere else" {
  stop = each("130 track A; 131 turn A", "130.2 turn B; 130.4 turn A")
  entries = "0 turn A; {stop}; 201 turn B; 250 track B; 999 note"
  expect delays([("A", 100, 110), ("B", 120, 300)], entries) == [(10, 0), (100, 30)]
}

test "tracking for part of a second doesn't stop the count of lateness" {
  entries = "0 turn A; 130 track A; 130.5 turn A; 140 track A; 201 turn B; 250 track B; 999 note"
  expect delays([("A", 100, 110), ("B", 120, 300)], entries) == [(10, 0), (90, 40)]
}

test "a dish that arrived and left again isn't late past the observation's end" {
  entries = "0 turn A; 103 track A; 105 turn A; 201 turn B; 250 track B; 999 note"
  expect delays([("A", 100, 110), ("B", 120, 300)], entries) == [(3, 0), (127, 3)]
}

test "nothing carries over from an observation that the dish never aimed at" {
  observations: List<(Str, Int, Int)> = [
    ("A", 100, 160),
    ("B", 200, 240),
    ("C", 300, 480),
    ("A", 500, 560),
  ]
  expect delays(observations, "230 turn A; 230 record on; 250 track A; 999 note")
    == [(0, 0), (10, 0), (180, 0), (0, 0)]
}

test "a dish that had left by an observation's end didn't stay on it" {
  expect picture("A A", "0 record on; 0 turn A; 13 idle; 19 turn A; 22 track A; 99 note")
    == "LLL... LL####"
  expect picture("A A", "0 record on; 0 turn A; 13 turn X; 16 turn A; 22 track A; 99 note")
    == "LLLooo LL####"
  entries = "0 turn A; 10 idle; 16 turn A; 22 track A; 99 note"
  expect delays([("A", 7, 16), ("A", 20, 26)], entries) == [(3, 0), (2, 0)]
}

test "a delay is over once the dish stands idle for long or strays, even after the next start" {
  late = "0 record on; 0 turn A; 15 track A"
  expect picture("A B", "{late}; 21 idle; 22 turn B; 25 track B; 99 note") == "LLLLL# C.CCC#"
  expect picture("A B", "{late}; 20 idle; 22 turn B; 25 track B; 99 note") == "LLLLL# ..CCL#"
  entries = "0 turn A; 130 track A; 151 idle; 157 turn B; 170 track B; 999 note"
  expect delays([("A", 100, 135), ("B", 150, 200)], entries) == [(30, 0), (13, 1)]
  expect picture("A B", "{late}; 21 turn X; 22 turn B; 25 track B; 99 note") == "LLLLL# CoLLL#"
  expect picture("A B", "{late}; 18 turn X; 19 turn B; 25 track B; 99 note") == "LLLLL# LLLLL#"
}

test "a dish that reached the source of both observations has caught up" {
  leaves = each(14..20)
  entries = "0 turn A; 13 track A; {leaves} turn A; 22 track A; 99 note"
  expect delays([("A", 10, 16), ("A", 20, 26)], entries) == [(3, 0), (2, 0)]
}

test "a second that's partly idle or off source isn't lateness" {
  rest = "12.5 track A; 18 turn B; 22 track B; 99 note"
  expect picture("A B", "0 record on; {rest}") == "...### LL####"
  expect picture("A B", "0 record on; 0 track X; {rest}") == "ooo### LL####"
  expect picture("A", "0 record on; 0 track A; 12.1 idle; 14.5 track A; 99 note") == "##...#"
}

test "straying for part of a second ends a delay, even in a brief halt, but moving on doesn't" {
  late = "0 record on; 0 turn A; 13 track A"
  rest = "18.9 turn B; 22 track B; 99 note"
  strays = each("18 turn X", "18 turn X; 18.5 idle", "18 idle; 18.5 turn X")
  expect picture("A B", "{late}; {strays}; {rest}") == "LLL### LL####"
  expect picture("A B", "{late}; 18 idle; {rest}") == "LLL### CC####"
  expect picture("A B", "{late}; {rest}") == "LLL### CC####"
}

test "a gap of more than 600 s ends a delay, but the dish is still late and not off source" {
  (from, expected) = each((616, (3, 3)), (617, (6, 0)))
  expect delays([("A", 10, 16), ("B", from, from + 6)], "0 turn A; 13 track A; 999 note")
    == [(3, 0), expected]
}

test "a delay passes through an observation whose last second a fault hid" {
  entries = "0 record on; 0 turn A; 24 fault x; 27 clear x; 29 turn C; 35 track C; 99 note"
  expect picture("A B C", entries) == "LLLLLL CCCC!! CCCLL#"
}

test "a dish on an earlier source passes nothing on unless the last second was carried over" {
  rest = "track A; 32 turn C; 34 track C; 99 note"
  expect picture("A B C", "0 record on; 0 turn A; 15 {rest}") == "LLLLL# CCCCCL LLLL##"
  expect picture("A B C", "0 record on; 0 turn A; 16 {rest}") == "LLLLLL CCCCCC CCCC##"
}

test "going back to a source that the dish had got past isn't staying on" {
  expect picture("A B A", "0 record on; 0 turn A; 24 turn B; 28 turn A; 35 track A; 99 note")
    == "LLLLLL CCCCCC CCLLL#"
}

test "a brief halt adds nothing to a stay or a count of lateness, and ends neither" {
  observations: List<(Str, Int, Int)> = [("A", 100, 110), ("B", 200, 300)]
  halts = "0 turn A; 115 idle; 120 turn A"
  rest = "250 track B; 999 note"
  expect delays(observations, "{halts}; 130 turn B; {rest}") == [(10, 0), (35, 15)]
  expect delays(observations, "{halts}; 130 track A; 190 turn B; {rest}") == [(10, 0), (25, 25)]
}

test "a stay counts in full, even if a brief halt pushes it past the next observation's end" {
  entries = "0 turn A; 17 idle; 20 turn A; 99 note"
  expect delays([("A", 10, 16), ("B", 16, 22)], entries) == [(6, 0), (0, 3)]
}

test "turning to the next source ends a stay, even in a second of a brief halt" {
  entries = "0 record on; 0 turn A; 15 track A; 17 idle; 17 turn B; 18 idle; 18 turn A; 99 note"
  expect picture("A B", entries) == "LLLLL# CLLLLL"
}

test "the second before a brief halt stands in for an observation's last" {
  start = "0 record on; 0 turn A"
  expect picture("A A", "{start}; 13 idle; 16 turn A; 22 track A; 99 note") == "LLL... CC####"
  expect picture("A B", "{start}; 12 idle; 17 turn A; 99 note") == "LL.... CCCCCC"
  halts = "24 idle; 27 track A; 99 note"
  expect picture("A B C", "{start}; 14 track A; {halts}") == "LLLL## CCCC.. CCCCCC"
  expect picture("A B C", "{start}; 13 track A; {halts}") == "LLL### CCCL.. LLLLLL"
}

test "a long halt gets a dish past its earlier sources, and a brief one doesn't" {
  start = "0 record on; 0 track A; 24 idle"
  expect picture("A B C", "{start}; 29 track A; 99 note") == "###### LLLL.. LLLLLL"
  expect picture("A B C", "{start}; 30 track A; 99 note") == "###### LLLL.. oooooo"
}

test "a brief halt that covers a whole observation neither ends a delay nor makes one" {
  observations: List<(Str, Int, Int)> = [("A", 10, 16), ("B", 20, 22), ("C", 30, 36)]
  halts = "19 idle; 23 turn A; 99 note"
  expect delays(observations, "0 turn A; {halts}") == [(6, 0), (0, 0), (0, 6)]
  expect delays(observations, "0 track A; {halts}") == [(0, 0), (0, 0), (6, 0)]
  expect delays(observations, "0 track A; 17 track B; 19 idle; 23 turn B; 99 note")
    == [(0, 0), (0, 0), (6, 0)]
}
