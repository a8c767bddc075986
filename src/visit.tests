import ./samples { log_of, observation_of }

table symbol(cause: Cause) -> Str {
  :no_log        => "?"
  :fault         => "!"
  :idle          => "."
  :off_source    => "o"
  :late          => "L"
  :not_recording => "-"
}

// Draws each second of observations of `sources`, which are at 10 to 16, 20 to 26 and so on.
fn picture(sources: Str, entries: Str) -> Text {
  var follower = Follower.new(log_of("Ht", entries).states), parts = List<Text>()
  for index, source in sources.words().list() {
    from = 10 * (index + 1)
    visit = follower.attend(observation_of(source, from, from + 6))
    parts.push(
      List.filled_by(6, i => visit.causes.at(from + i).map(c => symbol(c)) else "#").join("")
    )
  }

  parts.join(" ")
}

test "a station gets the seconds in which it tracks and records" {
  expect picture("A", "0 track A; 0 record on; 99 note") == "######"
  expect picture("A", "0 track A; 11 record on; 15 record off; 99 note") == "-####-"
  expect picture("A", "11 track A; 11 record on; 14 note") == "?###??"
}

test "a dish is late until it first arrives, and off source if it leaves" {
  expect picture("A", "0 record on; 11 turn A; 13 track A; 99 note") == ".LL###"
  expect picture("A", "0 record on; 0 track A; 11 turn A; 13 track A; 15 turn B; 99 note")
    == "#oo##o"
}

test "a dish on a source that isn't scheduled is off source, and not late" {
  expect picture("A", "0 record on; 0 turn X; 12 track X; 99 note") == "oooooo"
  expect picture("A B C", "0 record on; 0 track A; 16 track B; 26 track A; 99 note")
    == "###### ###### oooooo"
}

test "a dish that's still on its previous source is late" {
  expect picture("A B", "0 record on; 0 track A; 22 turn B; 24 track B; 99 note") == "###### LLLL##"
}

test "a fault comes before any other cause" {
  expect picture("A", "0 fault x; 11 turn A; 12 track A; 13 record on; 14 clear x; 99 note")
    == "!!!!##"
}
