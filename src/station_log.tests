import ./input { Mistake, read_instant }
import ./shorthand { log_line, mistake_from, read_log, text_of_log }

// Draws the first eight seconds. A dish that's recording A without a fault is a #.
fn picture(entries: Str) -> Text {
  states = read_log(entries).states
  List.filled_by(8, second => symbol(states.at(second))).join("")
}

fn symbol(state: State) -> Str {
  if not state.is_logged { return "?" }
  if state.has_fault { return "!" }
  match state.pointing {
    :idle => "."
    :turning(_) => ">"
    :tracking(source) => if source != "A" { "o" } else if state.is_recording { "#" } else { "-" }
  }
}

fn mistake_in(text: Str) -> Text {
  mistake_from(() => { _ = read(text) })
}

test "a log covers the time from its first entry to its last" {
  expect picture("1 note; 2 turn A; 3 track A; 4 record on; 6 note bye") == "?.>-##??"
  expect picture("0.5 track A; 0.5 record on; 6.9 note") == "?#####??"
  expect picture("3 track A") == "????????"
  expect picture("") == "????????"
}

test "a second counts only if all of it was good" {
  expect picture("0 turn A; 0 record on; 1.2 track A; 5.8 record off; 8 note") == ">>###---"
  expect picture("0 track A; 0 record on; 3.5 track B; 5 track A; 8 note") == "###>o###"
}

test "an interruption spoils its second, however short it is" {
  on = "0 record on; 0 track A"
  expect picture("{on}; 3 fault x; 3 clear x; 8 note") == "###!####"
  expect picture("{on}; 3 record off; 3 record on; 8 note") == "###-####"
  expect picture("{on}; 3.1 idle; 3.2 track A; 8 note") == "###.####"
  expect picture("{on}; 3 track A; 4.5 record on; 8 note") == "########"
}

test "a dish has a fault until every one of them is cleared" {
  expect picture("0 note; 1 fault x too warm; 2 fault y; 2 fault x; 3 clear x; 5 clear y; 8 note")
    == ".!!!!..."
}

test "a fault that's logged again with a comma is the same fault" {
  expect picture("0 note; 1 fault wind; 2 fault wind, gusting; 4 clear wind; 8 note") == ".!!!...."
}

test "a fault's name has to be more than punctuation" {
  entry = "1 {each("fault", "clear")} {each(",", ";", ":", ".", ".,:;")} wind"
  expect mistake_in("station Ht\n" + log_line(entry)) == "2: the fault has no name"
}

test "a fault's name is compared exactly, apart from the punctuation at its end" {
  name = each("Wind", "wind!", "wind-", "wind…", ".wind", "wi.nd", "wind,gusting")
  expect mistake_in(text_of_log("1 fault wind; 2 clear {name}."))
    == "3: there's no open fault {name} to clear"
}

test "a source or a station keeps its punctuation" {
  expect picture("0 record on; 0 track A.; 4 track A; 8 note") == "oooo####"
  expect read("station Ht.").station == "Ht."
}

test "comments, blank lines, tabs and Windows line endings are read" {
  text = "\u{feff}# from Hobart\r\n\r\nstation\tHo\r\n  1970-01-01T00:00:00Z\tidle \r\n"
  expect read(text).station == "Ho"
}

test "each mistake in a log is refused, with its line" {
  expect mistake_in("") == "1: a log has to begin with a line like 'station Ht'"
  expect mistake_in("\n1970-01-01T00:00:00Z idle").starts_with("2: a log has to begin")
  expect mistake_in("station Ht\nstation Wz")
    == "2: 'station' isn't a time like 2027-01-05T17:00:00Z"
  expect mistake_in(text_of_log("1.5 idle; 1.4 idle"))
    == "3: the time is earlier than that of line 2"
  expect mistake_in(text_of_log("1 fault x; 2 clear y")) == "3: there's no open fault y to clear"
  event = each("", "track", "track 3C 84", "record", "fault", "Idle")
  expect mistake_in(text_of_log("1 {event}")).starts_with("2: expected turn SOURCE")
}

// Otherwise the dish would seem to be turning then, and so to have a delay to pass on.
test "nothing is known of a second that the log begins partway through" {
  expect read_log("0.5 track A; 8 note").states.at(0) == dish.unlogged
}

test "an entry can't hide behind an odd line break" {
  stamp = "1970-01-01T00:00:01Z"
  before: Text = each("# hello", "{stamp} note", "{stamp} fault x", "{stamp} clear x done")
  line_break = each("\r", "\u{b}", "\u{c}", "\u{85}", "\u{2028}", "\u{2029}")
  expect mistake_in(text_of_log("0 fault x") + "{before}{line_break}{stamp} fault y\n")
    == "3: the line has a break in it that isn't LF or CR LF"
}

test "a stray CR at either end of a line hides nothing, and is let through" {
  plain = text_of_log("0 note; 1 fault x; 8 note")
  expect read(plain.replace("\n", each("\r\r\n", "\n\r"))).states == read(plain).states
}

test "a leap second is read as the second after it" {
  log = "station Ht\n2016-12-31T23:59:50Z note\nWHEN fault x\n2017-01-01T00:00:09Z note"
  expect read(log.replace("WHEN", "2016-12-31T23:59:60Z")).states
    == read(log.replace("WHEN", "2017-01-01T00:00:00Z")).states
}

test "entries in a leap second come before those of the second after it" {
  leap = "2016-12-31T23:59:60.5Z"
  after = "2017-01-01T00:00:00.2Z"
  expect mistake_in("station Ht\n{leap} idle\n{after} idle") == "none"
  expect mistake_in("station Ht\n{after} fault x\n{leap} clear x")
    == "3: the time is earlier than that of line 2"

  log = read("station Ht\n{leap} track A\n{leap} record on\n2017-01-01T00:00:09Z note")
  midnight = read_instant(after, 1).second
  expect [midnight - 1, midnight].map(second => symbol(log.states.at(second))) == ["?", "#"]
}

test "a time that has no zone, doesn't exist or is out of range isn't guessed at" {
  stamp = each(
    "2027-01-05T17:00:00",
    "2027-02-29T17:00:00Z",
    "2027-01-05T17:00:60Z",
    "0000-01-01T00:00:00+02:00",
    "9999-12-31T23:59:59-05:00",
  )
  expect mistake_in("station Ht\n{stamp} idle").starts_with("2: '{stamp}' isn't a time")
}

test "a word too many, or an unknown one, isn't passed over" {
  expect mistake_in("station Ht Wz").starts_with("1: a log has to begin")
  start = each("", "turn A", "track A", "idle", "record", "record on", "record off")
  expect mistake_in(text_of_log("1 {start} failed")).starts_with("2: expected turn SOURCE")
}

test "a second that counts as idle still shows where the dish aimed" {
  entries = "0 track A; 3.1 turn X; 3.2 idle; 3.3 turn Y; 3.4 turn B; 8 note"
  state = read_log(entries).states.at(3)
  expect state.pointing is :idle
  expect state.also_aimed_at == ["A", "X", "Y", "B"]
}

// An event of each kind, with free words wherever they're allowed.
const sample_events: List<Text> = [
  "turn A",
  "track A",
  "idle",
  "record on",
  "record off",
  "fault x at 30°C",
  "clear x in 2027",
  "note",
  "note until 1970-01-01T00:00:09Z",
]

// One time, in each way that an entry may begin with it.
const sample_stamps: List<Text> = [
  "1970-01-01T00:00:02Z", "1970-01-01t00:00:02z", "1970-01-01T00:00:02.000000000000000000000Z",
  "1970-01-01T02:00:02+02:00", "1969-12-31T19:00:02.0-0500", "1970-01-01T02:00:02+02",
]

test "an entry that's cut anywhere, with any other written after it, is refused at its line" {
  before = text_of_log("0 fault x")
  torn = "1970-01-01T00:00:01Z {each(sample_events)} "
  next = "{each(sample_stamps)}{each(" ", "\t ")}{each(sample_events)}\n"
  expect mistake_in(before + next) == "none"
  for kept in 1..=torn.char_count() {
    expect read(before + torn.first_chars(kept) + next) fails Mistake { line: 3, .. }
  }
}

test "an entry's free words may have a time that begins no other entry" {
  stamp = "1970-01-01T00:00:02Z"
  event = each("note", "fault x", "clear x")
  words: Text = each(
    "restart at {stamp}",
    "{stamp} tracking poorly",
    "{stamp} Note",
    "{stamp} we turn",
    "at {stamp}, turn A",
    "at 00:00:02Z turn A",
    "at 1970-01-01T00:00:02 turn A",
    "at 1970-01-01 00:00:02Z turn A",
  )
  expect picture("0 fault x; 1 {event} {words}; 8 note") == picture("0 fault x; 1 {event}; 8 note")
}

test "an entry can be commented out, even a torn one" {
  comment = each("#", " # ", "# 1970-01-01T00:00:01Z note rebo") + "1970-01-01T00:00:02Z fault x"
  plain = text_of_log("0 note; 8 note")
  expect read(plain + comment).states == read(plain).states
}
