// An observation as a schedule's file gives it, before it's checked as a whole.
import ./input { Mistake }
import ./seconds { Second }

pub data Draft { line: Int, name: Text, source: Text, start: Second, parts: List<DraftPart> }

pub data DraftPart { station: Text, offsets: Offsets }

// Where a part starts and ends, in seconds after its observation's start.
pub data Offsets { from: Int, to: Int } where 0 <= from < to

pub fn Offsets.of(from: Int, to: Int, line: Int) -> Offsets {
  claim succeeds == (0 <= from < to)

  if from < 0 {
    fail Mistake { line, message: "a part can't start before its observation" }
  }

  if to <= from {
    fail Mistake { line, message: "a part has to end after it starts" }
  }

  Offsets { from, to }
}
