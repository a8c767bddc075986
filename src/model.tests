// A slow model of README.md's rules, which works out each second on its own and calls nothing of
// the program's. Its times are ticks of half a second.

// The only faults that the model knows. It finds a fault's lines by their word alone, so no source
// may have one of these names.
pub const fault_names: List<Text> = ["x", "y"]

pub data Line { tick: Int, verb: Text, word: Text }

// `parts` has each station's two numbers, which count from the scan's start.
pub data Scan {
  name: Text,
  source: Text,
  from: Int,
  to: Int,
  stations: List<Text>,
  parts: Map<Text, (Int, Int)>,
}

// A station's scans, each cut down to its own part.
pub fn own_scans(scans: [Scan], station: Str) -> List<Scan> {
  scans.filter(scan => scan.stations.has(station)).map(scan => {
    (joins, leaves) = scan.parts[station]
    Scan { ..scan, from: scan.from + joins, to: scan.from + leaves, parts: Map() }
  })
}

// `target` is the last of the second's `targets`, or is empty if the dish was idle for any of it.
data Look {
  is_logged: Bool = false,
  target: Text = "",
  targets: List<Text> = [],
  is_tracking: Bool = false,
  is_recording: Bool = false,
  has_fault: Bool = false,
}

// Returns the line on a topic that's in force as the second begins, and then those within it.
fn in_force(log: [Line], second: Int, is_on_topic: fn(Line) -> Bool) -> List<Line> {
  lines = log.filter(is_on_topic)
  opening = lines.last_where(line => line.tick <= 2 * second)
  var found: List<Line> = [opening else Line { tick: 0, verb: "", word: "" }]
  found + lines.filter(line => line.tick / 2 == second)
}

fn look(log: [Line], second: Int) -> Look {
  if not log.any(line => line.tick <= 2 * second) { return Look {} }
  if not log.any(line => line.tick >= 2 * second + 2) { return Look {} }
  moves = in_force(log, second, line => line.verb is "turn" | "track" | "idle")
  targets = moves.map(line => line.word)
  target: Text = if targets.has("") { "" } else { targets[targets.size - 1] }
  Look {
    is_logged: true,
    target,
    targets,
    is_tracking: moves.all(line => line.verb == "track" and line.word == target),
    is_recording: in_force(log, second, line => line.verb == "record")
      .all(line => line.word == "on"),
    has_fault: fault_names.any(fault => {
      in_force(log, second, line => line.word == fault).any(line => line.verb == "fault")
    }),
  }
}

// Returns the lines that opened the faults which spoil a second, in the log's order.
pub fn faults_in(log: [Line], second: Int) -> List<Line> {
  var lines = List<Line>()
  for index, line in log {
    was_open = log[..index].last_where(each => each.word == line.word)?.verb == "fault"
    if line.verb != "fault" or was_open { continue }
    rest = log[index..].filter(each => each.word == line.word)
    own = rest.first_items((rest.find_where(each => each.verb == "clear") else rest.size) + 1)
    if in_force(own, second, _ => true).any(each => each.verb == "fault") { lines.push(line) }
  }

  lines
}

// One station's looks, from second 0 until after its log has ended, and its own observations.
pub type Dish { looks: List<Look>, scans: List<Scan> }

pub fn Dish.new(log: [Line], scans: [Scan], station: Str) -> Dish {
  own = own_scans(scans, station)
  end = max(own.last()?.to else 0, (log.last()?.tick else 0) / 2) + 1
  Dish { looks: List.filled_by(end, second => look(log, second)), scans: own }
}

fn Dish.is_on(self, n: Int, second: Int) -> Bool {
  @looks[second].is_tracking and @looks[second].target == @scans[n].source
}

fn Dish.is_idle(self, second: Int) -> Bool {
  @looks.get(second) is some(now) and now.is_logged and now.target == ""
}

fn Dish.is_brief_halt(self, second: Int) -> Bool {
  if not @is_idle(second) { return false }
  nearby = seconds(second - 9, second + 9).chunks_by(each => @is_idle(each))
  nearby.any(run => run.has(second) and run.size <= 5)
}

// The scan's last second, or the one that stands in for it. The seconds before 0 have no log.
fn Dish.last_second(self, n: Int) -> Int {
  seconds(0, @scans[n].to).last_where(second => not @is_brief_halt(second)) else 0
}

// Whether the dish may still be busy with `source` when it's due at scan n.
fn Dish.owes(self, n: Int, source: Str) -> Bool {
  if n == 0 { return false }
  before = @scans[n - 1]
  last = @looks[@last_second(n - 1)].target
  source == before.source or (last != before.source and @owes(n - 1, last) and @owes(n - 1, source))
}

fn Dish.is_coming(self, n: Int, second: Int) -> Bool {
  @looks[second].target != "" and not @is_on(n, second) and not @strays(n, second)
}

fn Dish.aims(self, second: Int) -> List<Text> { @looks[second].targets.filter(each => each != "") }

fn Dish.strays(self, n: Int, second: Int) -> Bool {
  @aims(second).any(target => target != @scans[n].source and not @owes(n, target))
}

fn Dish.is_late(self, n: Int, second: Int) -> Bool {
  @is_coming(n, second) and not seconds(@scans[n].from, second).any(each => @is_on(n, each))
}

fn Dish.late_by(self, n: Int) -> Int {
  scan = @scans[n]
  var count = seconds(scan.from, scan.to).count(second => @is_late(n, second))
  if not @is_late(n, @last_second(n)) { return count }
  for second in scan.to..@looks.size {
    if @aims(second).any(target => not @owes(n + 1, target)) { break }
    if @is_brief_halt(second) { continue }
    if @looks[second].target == "" or @is_on(n, second) { break }
    count += 1
  }

  count
}

// How many seconds the dish stayed on scan n past its end.
fn Dish.stay(self, n: Int) -> Int {
  scan = @scans[n]
  last = @last_second(n)
  is_swallowed = @is_carried(n, max(last - scan.from, 0))
  if not is_swallowed and @looks[last].target != scan.source { return 0 }
  var count = 0
  for second in scan.to..@looks.size {
    targets: List<Text> = if @is_brief_halt(second) {
      @aims(second)
    } else {
      [@looks[second].target]
    }

    if not targets.all(each => each == scan.source or (is_swallowed and @owes(n + 1, each))) {
      break
    }

    if not @is_brief_halt(second) { count += 1 }
  }

  count
}

// Whether the dish was late for the scan before, and k seconds into this one it's still within both
// that delay and the time that it stayed on.
fn Dish.is_carried(self, n: Int, k: Int) -> Bool {
  if n == 0 { return false }
  before = @scans[n - 1]
  if seconds(before.to, @scans[n].from).size > 600 { return false }
  if seconds(before.from, before.to).any(second => @is_on(n - 1, second) and @is_on(n, second)) {
    return false
  }

  @late_by(n - 1) > k
    and seconds(before.to, @scans[n].from + k + 1).all(second => {
      @is_coming(n, second) or (@is_brief_halt(second) and not @strays(n, second))
    })
    and @stay(n - 1) > k
}

// The scan where the delay that the dish has in scan n began.
fn Dish.origin(self, n: Int) -> Text {
  if @is_carried(n, 0) { @origin(n - 1) } else { @scans[n].name }
}

// Returns a line for each scan of which the dish lost seconds by arriving late.
pub fn Dish.late_arrivals(self) -> List<Text> {
  var lines = List<Text>()
  for n, scan in @scans {
    late = @causes(scan).count(cause => cause == "late")
    carried = @causes(scan).count(cause => cause == "carried over")
    if carried > 0 {
      lines.push("{scan.name} {late} {carried} {@scans[n - 1].name} {@origin(n)}")
    } else if late > 0 {
      lines.push("{scan.name} {late} 0")
    }
  }

  lines
}

// Returns the cause of a station's loss in each second of its part of a scan, or "" if it had none.
pub fn Dish.causes(self, scan: Scan) -> List<Text> { @causes_by_second(scan).values() }

pub fn Dish.causes_by_second(self, scan: Scan) -> Map<Int, Text> {
  n = @scans.find_where(own => own.name == scan.name) else panic("the station is in that scan")
  Map.of(seconds(@scans[n].from, @scans[n].to), second => (second, copy @cause(n, second)))
}

fn Dish.cause(self, n: Int, second: Int) -> Str {
  now = @looks[second]
  if not now.is_logged { return "no log" }
  if now.has_fault { return "fault" }
  if now.target.is_empty() { return "idle" }
  if @is_on(n, second) {
    return if now.is_recording { "" } else { "not recording" }
  }

  if not @is_late(n, second) { return "off source" }
  if @is_carried(n, second - @scans[n].from) { "carried over" } else { "late" }
}

fn seconds(from: Int, to: Int) -> List<Int> { List.filled_by(max(to - from, 0), i => from + i) }
