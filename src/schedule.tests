import ./shorthand { mistake_from, part_at }

pub const header = "observation,source,start,seconds,stations\n"

pub fn mistake_in(rows: Str) -> Text { mistake_in_file(header + rows) }

pub fn mistake_in_file(text: Str) -> Text {
  mistake_from(() => { _ = read(text) })
}

test "rows and stations are put in order" {
  schedule =
    read(header + "b,OJ287,1970-01-01T00:01:00Z,30,Wz Ht\na,3C84,1970-01-01T00:00:00Z,60,Ht Ho")
  expect schedule.stations == ["Ho", "Ht", "Wz"]
  expect schedule.observations == [
    Observation {
      name: "a",
      source: "3C84",
      span: Span { from: 0, to: 60 },
      parts: [part_at("Ho", 0, 60), part_at("Ht", 0, 60)],
    },
    Observation {
      name: "b",
      source: "OJ287",
      span: Span { from: 60, to: 90 },
      parts: [part_at("Ht", 60, 90), part_at("Wz", 60, 90)],
    },
  ]
}

test "observations may overlap only if they share no station" {
  first = "a,X,2027-01-05T17:00:00Z,60,Ht Wz\n"
  expect mistake_in(first + "b,Y,2027-01-05T17:00:00Z,60,Ho Kk") == "none"
  expect mistake_in(first + "b,Y,2027-01-05T17:01:00Z,60,Ho Wz") == "none"
  expect mistake_in(first + "b,Y,2027-01-05T17:00:59Z,60,Ho Wz") == "3: Wz is still in a then"
  expect mistake_in(first + "b,Y,2027-01-05T17:00:00Z,60,Ho Wz") == "3: Wz is still in a then"
  expect mistake_in(first + "b,Y,2027-01-05T16:00:00Z,3601,Ho Wz") == "2: Wz is still in b then"
}

test "each mistake in a schedule is refused, with its line" {
  start = "2027-01-05T17:00:00Z"
  expect read("") fails Mistake { line: 1, .. }
  expect read("\n\nobservation,source\n") fails Mistake { line: 3, .. }
  expect read("observation,source\n") fails Mistake {
    message: "the header has no column 'start'",
    ..,
  }

  expect mistake_in("") == "1: the schedule has no observations"
  expect mistake_in("a,X,{start},60").starts_with("2: ")
  expect mistake_in("a,X,{start},60,Ht Wz\rb,X,{start},60,Ho Kk")
    == "2: a CR isn't followed by an LF"
  expect mistake_in("a,,{start},60,Ht Wz") == "2: the source has no name"
  expect mistake_in("a,3C 84,{start},60,Ht Wz")
    == "2: the source's name has a space or a control character"
  expect mistake_in("a,X,noon,60,Ht Wz") == "2: 'noon' isn't a time like 2027-01-05T17:00:00Z"
  expect mistake_in("a,X,2027-01-05T17:00:00.5Z,60,Ht Wz")
    == "2: the start has to be a whole second"
  expect mistake_in("a,X,{start},1.5,Ht Wz") == "2: '1.5' isn't a whole number of seconds"
  expect mistake_in("a,X,{start},0,Ht Wz") == "2: an observation lasts at least a second"
  expect mistake_in("a,X,{start},9223372036854775807,Ht Wz")
    == "2: the observation ends after the year 9999"
  expect mistake_in("a,X,{start},60,Ht") == "2: an observation needs two stations"
  expect mistake_in("a,X,{start},60,Ht Wz Ht") == "2: Ht is listed twice"
  expect mistake_in("a,X,{start},60,Ht Wz\n\na,X,{start},60,Ho Kk")
    == "4: there's already an observation a"
}

test "a schedule whose totals wouldn't fit is refused" {
  stations = List.filled_by(9000, i => "s{i}").join(" ")
  expect mistake_in("a,X,0001-01-01T00:00:00Z,300000000000,{stations}")
    == "2: the schedule has too many seconds to count"
}

pub fn mistake_in_seconds(seconds: Str) -> Text {
  mistake_in("a,X,2027-01-05T17:00:00Z,{seconds},Yg Ht Ho")
}

test "an observation needs one pair, and no more" {
  expect mistake_in_seconds("10 10-20 30-40")
    == "2: no two of the observation's stations share a second"
  expect mistake_in_seconds(each("11 10-20 30-40", "10 10-31 30-40", "10 20-30 9-11")) == "none"
}

test "a station is booked from the observation's start to the end of its own part" {
  first = "a,X,2027-01-05T17:00:00Z,20-40 150 150,Ht Ho Yg\n"
  expect mistake_in(first + "b,Y,2027-01-05T17:00:40Z,60,Ht Wz") == "none"
  expect mistake_in(first + "b,Y,2027-01-05T17:00:39Z,20-60,Ht Wz") == "3: Ht is still in a then"
  expect mistake_in(first + "b,Y,2027-01-05T17:00:05Z,5,Ht Wz") == "3: Ht is still in a then"
  expect mistake_in(first + "b,Y,2027-01-05T17:00:40Z,60,Ht Yg") == "3: Yg is still in a then"
}

test "only the seconds that pairs share have to fit in the totals" {
  stations = List.filled_by(9000, i => "s{i}").join(" ")
  expect mistake_in("a,X,0001-01-01T00:00:00Z,300000000000{" 1".repeat(8999)},{stations}") == "none"
}
