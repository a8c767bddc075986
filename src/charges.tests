import ./shorthand { part_at, read_log }
import ./session { Session }

// The charges for a minute that Ho and Ht share, if they log these entries.
fn charged(at_ho: Str, at_ht: Str) -> List<Text> {
  logs = [read_log("-9 note; {at_ho}; 99 note", "Ho"), read_log("-9 note; {at_ht}; 99 note", "Ht")]
  observation = Observation {
    name: "a",
    source: "A",
    span: Span { from: 0, to: 60 },
    parts: [part_at("Ho", 0, 60), part_at("Ht", 0, 60)],
  }

  states = Map.of(logs, log => (copy log.station, copy log.states))
  faults = Map.of(logs, log => (copy log.station, copy log.faults))
  var both = Session.new(["Ho", "Ht"], states), charges = Charges.new()
  charges.add(faults, observation, both.rebuild(observation).pairs)
  charges.ranked().map(row => "{row.culprit.station} {row.culprit.fault} {row.seconds}")
}

test "a stretch of lost seconds is divided among the faults that followed each other in it" {
  expect charged("10 fault x; 15 clear x; 15 fault y; 30 clear y; 30 fault x; 31 clear x", "0 note")
    == ["Ho y 15", "Ho x 6"]
}

test "a second with two faults at one station is charged once" {
  expect charged("0 note", "10 fault y; 20 fault x; 30 clear y; 35 clear x")
    == ["Ht y 20", "Ht x 5"]
  expect charged("0 note", "10 fault y; 20 fault x; 25 clear x; 30 clear y") == ["Ht y 20"]
}

test "a second with a fault at both stations is charged once, to the one that was opened first" {
  expect charged("10 fault x; 30 clear x", "20 fault x; 35 clear x") == ["Ho x 20", "Ht x 5"]
  expect charged("20 fault x; 35 clear x", "10 fault x; 30 clear x") == ["Ht x 20", "Ho x 5"]
  expect charged("10.6 fault x; 30 clear x", "10.5 fault y; 30 clear y") == ["Ht y 20"]
  expect charged("-2 fault x", "-3 fault y") == ["Ht y 60"]
}

test "two stations' faults that were opened together go to the first station" {
  expect charged("10 fault y; 30 clear y", "10 fault x; 32 clear x") == ["Ho y 20", "Ht x 2"]
}

test "a fault that outlasts an older one at its station competes with its own time" {
  expect charged("10 fault x; 20 fault z; 30 clear x", "15 fault y; 45 clear y")
    == ["Ho x 20", "Ho z 15", "Ht y 15"]
}

test "a fault is no newer for being logged again just as it's cleared" {
  expect charged("18.5 fault y; 20.5 clear y", "16.5 fault x; 19 fault x; 19 clear x")
    == ["Ht x 4", "Ho y 1"]
}
