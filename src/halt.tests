import ./shorthand { read_log }
import ./seconds { latest }

// Draws the first twelve seconds, with a dot for each one of a brief halt.
fn picture(entries: Str) -> Text {
  states = read_log(entries).states
  List.filled_by(12, second => if is_brief(states, second) { "." } else { "-" }).join("")
}

test "a halt is brief if it makes at most 5 seconds in a row idle" {
  expect picture("0 turn A; 2 idle; 2 turn A; 99 note") == "--.---------"
  expect picture("0 turn A; 2 idle; 7 turn A; 99 note") == "--.....-----"
  expect picture("0 turn A; 2 idle; 8 turn A; 99 note") == "------------"
  expect picture("0 turn A; 2.9 idle; 7.1 turn A; 99 note") == "------------"
}

test "only a whole second without a halt parts two of them" {
  expect picture("0 turn A; 2 idle; 5 turn A; 6 idle; 9 turn A; 99 note") == "--...-...---"
  between = each("5 turn A; 5.9 idle", "4 fault x; 5 clear x", "5 record on")
  expect picture("0 turn A; 2 idle; {between}; 9 turn A; 99 note") == "------------"
}

test "time with no log is no part of a halt" {
  expect picture("2 note; 4 turn A; 8 idle; 10 note") == "--..----..--"
}

test "a halt can be at either end of time" {
  states =
    read_log("{earliest} idle; {earliest + 2} turn A; {latest - 2} idle; {latest} note").states
  expect stand_in(states, earliest + 1) == earliest
  expect stand_in(states, latest - 1) == latest - 3
}
