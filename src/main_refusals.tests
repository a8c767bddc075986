// Runs main on files that it has to refuse. main_slips.tests has those that could pass for good
// ones.
import server/scenarios
import ./main {
  csv, example_csv, example_ho, example_ht, file, log_on_a, one_minute, refused, run_on, vex,
}

test "a file that can't be used is named, and no report is printed" with scenarios {
  expect run_on([example_ht, example_ho])
    == refused("ht.log:1: the header has no column 'observation'")
  expect run_on([example_csv, file("stray.log", "station HT\n")])
    == refused("stray.log: HT isn't in the schedule")
  expect run_on([example_csv, example_ht, example_ht])
    == refused("ht.log: there's already a log of Ht")
  expect run_on([example_csv, file("latin.log", concat(["station Ho\n# ", [0xe9]]))])
    == refused("latin.log:2: the line isn't UTF-8")
  expect run_on([example_csv, example_ht, file("bad.log", "station Ho\n\n\u{1b}[2J idle\n")])
    == refused(`bad.log:3: '\x1b[2J' isn't a time like 2027-01-05T17:00:00Z`)
}

test "clearing a fault that isn't open is refused" with scenarios {
  ht = """
    2027-01-05T17:00:10Z fault wind
    2027-01-05T17:00:20Z clear Wind
    """
  expect run_on([one_minute, log_on_a("Ho"), log_on_a("Ht", ht)])
    == refused("Ht.log:5: there's no open fault Wind to clear")
}

test "an entry that's out of order by a part of a second is refused" with scenarios {
  ht = """
    2027-01-05T17:00:20.500Z note
    2027-01-05T17:00:20.250Z idle
    """
  expect run_on([one_minute, log_on_a("Ho"), log_on_a("Ht", ht)])
    == refused("Ht.log:5: the time is earlier than that of line 4")
}

test "a log of a station that isn't scheduled is refused, even after good ones" with scenarios {
  expect run_on([one_minute, log_on_a("Ho"), log_on_a("Ht"), log_on_a("Yg")])
    == refused("Yg.log: Yg isn't in the schedule")
}

test "an observation with no pair is refused" with scenarios {
  rows = """
    001,A,2027-01-05T17:00:00Z,40 30,Ht Yg
    002,A,2027-01-05T17:01:40Z,30 30-60,Ht Yg
    """
  expect run_on([csv(rows), log_on_a("Ht"), log_on_a("Yg")])
    == refused("s.csv:3: no two of the observation's stations share a second")
}

test "a station is booked from a scan's start, even if its part starts later" with scenarios {
  scans = """
    scan 001;
      start = 2027y005d17h00m00s; mode = SX; source = A;
      station = Ht : 0 sec : 40 sec : 0 ft : 1A : &n : 1;
      station = Yg : 0 sec : 30 sec : 0 ft : 1A : &n : 1;
    endscan;
    scan 002;
      start = 2027y005d17h00m39s; mode = SX; source = A;
      station = Ht : 20 sec : 60 sec : 0 ft : 1A : &n : 1;
      station = Yg : 0 sec : 60 sec : 0 ft : 1A : &n : 1;
    endscan;
    """
  expect run_on([vex(scans), log_on_a("Ht"), log_on_a("Yg")])
    == refused("s.vex:8: Ht is still in 001 then")
}
