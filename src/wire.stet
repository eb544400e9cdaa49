// The messages, each of which is one line of JSON. README.md describes them.
import codec
import json { Json }
import ./inquiry
import ./report
import ./span { Span }
import ./vote { Lead, Parity }

pub const max_readings = 16
pub const max_rows = 150_000       // A full roll, of 1,000 feet, has 120,000.
pub const max_line_size = 5 << 20  // This fits the largest `recover`.

// The workstation numbers its calls. Any JSON library can read a number in this range.
pub type CallId = Int where 0 <= it < 1 << 53

// Rows of a tape, which are written in hex.
pub data Rows { bytes: List<u8> }

Rows is Shown {
  fn text(self) -> Text { codec.hex(@bytes) }
}

pub Rows is FromText {
  misfit = "must be hex, with two digits for each row"
  fn read(text: Str) -> Rows? { Rows { bytes: try codec.from_hex(text) } }
}

pub type Reading = Rows where 1 <= it.bytes.size <= max_rows, "must have 1 to 150,000 rows"

// One unbroken part of the tape. A flag says that it reached that end.
pub data Piece { rows: Reading, from_start: Bool = false, to_end: Bool = false }
  where not (from_start and to_end), "can't have both flags, as it would be a full reading"

// What the workstation sends.
pub type Incoming = recover(Recover) | reread(Reread) | decline(Decline) | finish(Finish)
pub Incoming is Json { tag = :member("type") }

pub type Rounds = Int where 0 <= it <= 32

pub data Recover {
  call: CallId,
  readings: List<Reading> = [],
  pieces: List<Piece> = [],
  lead: Lead = 2,
  rounds: Rounds = 8,
  parity: Parity? = none,
}
  where pieces.size > 0 or 2 <= readings.size <= max_readings,
    `"readings": must have 2 to 16 readings`,
    2 <= readings.size + pieces.size <= max_readings, "must have 2 to 16 readings and pieces"

pub Recover is Json { null_is_none = false }

pub data Reread { call: CallId, reading: Size, rows: Reading }
pub data Decline { call: CallId, reading: Size }
pub data Finish { call: CallId }

// What the server sends.
pub type Outgoing =
  | read_again(ReadAgain)
  | verdict(Verdict)
  | rows(Page)
  | recovered(Recovered)
  | failed(Failed)
  | rejected(Rejected)
  | goodbye(Goodbye)

pub Outgoing is Json { tag = :member("type") }

pub data ReadAgain {
  call: CallId,
  reading: Size,
  places: List<inquiry.Place>,
  from_start: Bool,
  to_end: Bool,
  max_rows: Size,
}

pub data Verdict { call: CallId, reading: Size, outcome: inquiry.Outcome }

// Some of the recovered rows. `from` is the position of the first in the recovered tape.
pub data Page { call: CallId, from: Size, rows: List<report.Row> }

// The field for an end that isn't open is left out.
pub data Recovered {
  call: CallId,
  bytes: Text,
  doubts: List<Span>,
  open_start: Bool?,
  open_end: Bool?,
}

// The call has ended with no result.
pub data Failed { call: CallId, detail: Text }

// A message was refused, and has changed nothing.
pub type RejectReason = bad_message | too_long | call_in_use | busy | no_such_call | not_asked

pub data Rejected {
  call: CallId?,
  reading: Size? = none,
  reason: RejectReason,
  detail: Text? = none,
}

pub type GoodbyeReason = not_a_message | full | idle | shutting_down
pub data Goodbye { reason: GoodbyeReason }

pub fn Outgoing.line(self) -> Text { "{json.encode(self)}\n" }

pub type Unreadable = bad_message(call: CallId, detail: Text) | not_a_message

data Addressed is Json { call: CallId }

pub fn parse(line: [u8]) -> Incoming fails Unreadable {
  json.decode_strict<Incoming>(line) catch e {
    addressed = json.decode<Addressed>(line) catch _ { fail Unreadable.not_a_message }
    fail Unreadable.bad_message(addressed.call, "{e}")
  }
}
