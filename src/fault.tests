import ./shorthand { read_log }
import ./station_log

// Draws the first eight seconds, each as the name of its fault.
fn picture(entries: Str) -> Text {
  faults = read_log(entries).faults
  List.filled_by(8, second => "{faults.at(second)?.name else "."}").join("")
}

test "a fault has each second that it's stamped in, or open for part of" {
  expect picture("0 note; 1 fault x too warm; 3 clear x; 8 note") == ".xx....."
  expect picture("0 note; 1.9 fault x; 3.1 clear x; 8 note") == ".xxx...."
  expect picture("0 note; 3 fault x; 3 clear x; 5.1 fault y; 5.2 clear y; 8 note") == "...x.y.."
  expect picture("0 fault x; 3 fault x; 3 clear x; 8 note") == "xxxx...."
}

test "a fault has no second that its log doesn't cover" {
  expect picture("0.5 fault x; 5.5 note") == ".xxxx..."
  expect picture("0 note; 5 fault x") == "........"
  expect picture("0 fault x; 2.5 clear x") == "xx......"
  expect station_log.read("station Ht").faults.at(0) is none
}

test "of several faults, the one that was opened first has the second" {
  expect picture("0 fault y; 1 fault x; 3.5 clear y; 6 clear x; 8 note") == "yyyyxx.."
  expect picture("0 fault y; 1 fault x; 2 clear x; 3 fault z; 5 clear y; 8 note") == "yyyyyzzz"
  expect picture("0 fault y; 0 fault x; 2 clear y; 8 note") == "yyxxxxxx"
  expect picture("0 fault x; 1 fault y; 2 fault z; 3 clear x; 5 clear y; 8 note") == "xxxyyzzz"
}

test "a fault is only new if it had been cleared" {
  expect picture("0 fault x; 1 fault y; 2 fault x; 5 clear x; 8 note") == "xxxxxyyy"
  expect picture("0 fault x; 1 fault y; 2 clear x; 2 fault x; 5 clear y; 8 note") == "xxyyyxxx"
}

test "a fault in a leap second has the second after it" {
  log = station_log.read(
    "station Ht\n2016-12-31T23:59:50Z note\n2016-12-31T23:59:60.2Z fault x\n"
      + "2016-12-31T23:59:60.7Z clear x\n2017-01-01T00:00:09Z note"
  )
  midnight = input.read_instant("2017-01-01T00:00:00Z", 1).second
  expect [-1, 0, 1].map(n => log.faults.at(midnight + n) is not none) == [false, true, false]
}

test "a fault can be logged in the last second that has a time" {
  stamp = "9999-12-31T23:59:59.5Z"
  log = station_log.read("station Ht\n{stamp} fault x\n{stamp} clear x\n{stamp} fault y")
  expect log.faults.at(input.read_instant(stamp, 1).second) is none
}
