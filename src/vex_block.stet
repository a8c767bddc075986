// Finds a VEX file's $SCHED block, and splits it into statements.
import unicode
import ./input { Mistake }

// `line` is where it begins. `text` has no comments or `;`, and a space for each line break.
pub data Statement { line: Int, text: Text }

pub fn is_vex(text: Str) -> Bool { first_word(text.trim_prefix("\u{feff}")) == "VEX_rev" }

const word_ends = ascii_set(" \t\r\n\u{c};=*")

fn first_word(text: Str) -> Str {
  rest = text.trim_start()
  rest[..(rest.find_in(word_ends) else rest.size)]
}

pub fn each_statement(text: Str, handle: fn(Statement) fails Mistake) {
  lines = text.lines()
  (from, to) = find_block(lines)
  check_no_scans(lines[..from], 1)
  var is_heading = true
  split_statements(lines[from..to], from + 1, statement => {
    if not is_heading {
      handle(statement)
    } else if statement.text != "$SCHED" {
      fail Mistake { line: statement.line, message: "expected ';' after $SCHED" }
    }

    is_heading = false
  })

  check_no_scans(lines[to..], to + 1)
}

// The range of lines that the block has, with its heading.
fn find_block(lines: [Str]) -> (Size, Size) {
  var found: Size? = none
  for index, text in lines {
    if first_word(text) != "$SCHED" { continue }
    if found is not none {
      fail Mistake { line: index + 1, message: "there's already a $SCHED block" }
    }

    found = index
  }

  from = found else fail Mistake { line: 1, message: "the schedule has no $SCHED block" }
  var to = from + 1
  while to < lines.size and not lines[to].trim_start().starts_with("$") { to += 1 }
  (from, to)
}

// Other blocks may hold any text but a scan, which would be missing from the report.
fn check_no_scans(lines: [Str], first_line: Int) {
  for index, text in lines {
    pieces = pieces_of(text)
    if pieces[..pieces.size - 1].any(piece => begins_scan(piece)) {
      fail Mistake {
        line: first_line + index,
        message: "the scan is outside the $SCHED block, which ends at the next '$' line",
      }
    }
  }
}

fn begins_scan(text: Str) -> Bool { not text.has('=') and unicode.words(text) is ["scan", _] }

// Splits a line at each `;` that isn't in its comment. So every piece but the last ends a
// statement.
fn pieces_of(line: Str) -> List<Str> {
  (content, _) = line.cut('*')
  content.split(';').list()
}

fn split_statements(lines: [Str], first_line: Int, handle: fn(Statement) fails Mistake) {
  var pending = "", began = first_line
  for index, text in lines {
    line = first_line + index
    input.check_no_breaks(text.trim(), line)
    pieces = pieces_of(text)
    for position, piece in pieces {
      if pending.is_empty() { began = line } else { pending.push(' ') }
      pending.add(piece.trim())
      if position + 1 < pieces.size {
        handle(Statement { line: began, text: pending.trim() })
        pending.clear()
      }
    }
  }

  if not pending.is_empty() {
    fail Mistake { line: began, message: "the statement has no ';' at its end" }
  }
}
