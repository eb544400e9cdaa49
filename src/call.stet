// Runs one call, in a task of its own. Long work goes to helper threads, so other calls carry on.
import cores
import tasks { Notify }
import ./inquiry { Answer, Inquiry, Request }
import ./joining
import ./lineup { Lineup }
import ./piece { Piece }
import ./report
import ./span { Span }
import ./switchboard { Calls }
import ./wire { CallId, Failed, Outgoing, Page, ReadAgain, Recover, Recovered, Verdict }

const limits = tasks.Limits { cpu: :total(10m), memory: 2 << 30 }
const patience = 30m
const page_size = 256

// The connection has ended, so there's nobody to tell.
data HungUp {}

type Line { call: CallId, changed: Notify }

pub fn run(request: Recover, changed: Notify) {
  claim before recover(line, _) { line.call == request.call }

  line = Line { call: request.call, changed }
  {
    last = tasks.isolated(limits, () => recover(line, request)) catch tasks.StopReport(stop) {
      Log.line("call {request.call} failed: {stop}")
      Outgoing.failed(Failed { call: request.call, detail: "{stop.reason}" }).line()
    }

    line.send(last, is_last: true)
  } catch HungUp {} {}
}

// The full readings are those of the request, with every row in order.
spec fn has_full_readings(lineup: Lineup, request: Recover) -> Bool {
  every number, reading in request.readings {
    lineup.readings.get(number) == reading.bytes and lineup.has_whole(number)
  }
}

// The pieces that joined are those of the request, and are numbered after the full readings.
spec fn has_own_pieces(lineup: Lineup, request: Recover) -> Bool {
  every at, piece in request.pieces {
    if lineup.readings.get(request.readings.size + at) is some(rows) { rows == piece.rows.bytes }
  }
}

// Any other reading is a reread that this call was given under that number.
spec fn has_own_rereads(lineup: Lineup, request: Recover, id: CallId) -> Bool {
  every number: Size {
    if number >= request.readings.size + request.pieces.size
        and lineup.readings.get(number) is some(rows) {
      any Calls.take_answers(taker) returned answers {
        taker == id and answers.get(number) is some(:reread(sent)) and sent == rows
      }
    }
  }
}

spec fn is_as_sent(lineup: Lineup, request: Recover, id: CallId) -> Bool {
  has_full_readings(lineup, request)
    and has_own_pieces(lineup, request)
    and has_own_rereads(lineup, request, id)
}

// The lineup comes from the request's readings and pieces alone, whatever its parity.
spec fn is_first_lineup(lineup: Lineup, request: Recover) -> Bool {
  identical(lineup, joining.join(readings_of(request), pieces_of(request)).lineup)
}

spec fn is_among(sent: Verdict, verdicts: [inquiry.Verdict]) -> Bool {
  any verdict in verdicts {
    verdict.reading == sent.reading and verdict.outcome == sent.outcome
  }
}

// Returns the call's last line.
fn recover(line: Line, request: Recover) -> Text {
  claim before report.rows(lineup, _) { is_as_sent(lineup, request, line.call) }
  claim before report.bytes_in_hex(lineup) { is_as_sent(lineup, request, line.call) }
  claim before report.doubts(lineup, lead, parity) {
    is_as_sent(lineup, request, line.call) and lead == request.lead and parity == request.parity
  }

  // With no rounds, parity changes neither the rows nor the bytes.
  claim before report.rows(lineup, _) { request.rounds > 0 or is_first_lineup(lineup, request) }
  claim before report.bytes_in_hex(lineup) {
    request.rounds > 0 or is_first_lineup(lineup, request)
  }

  // What's reported is sent on as it is.
  claim before Outgoing.line(message) {
    if message is :rows(page) {
      page.call == line.call and any report.rows(_, _) returned rows { rows == page.rows }
    }
  }

  claim before Outgoing.line(message) {
    if message is :recovered(last_word) {
      last_word.call == line.call
        and (any report.bytes_in_hex(_) returned bytes { bytes == last_word.bytes })
        and any report.doubts(_, _, _) returned doubts { doubts == last_word.doubts }
    }
  }

  claim before Outgoing.line(message) {
    if message is :verdict(sent) {
      sent.call == line.call
        and ((any open_inquiry(_) returned opened { is_among(sent, opened.piece_verdicts) })
          or any end_round(_, _, _) returned ended { is_among(sent, ended.1) })
    }
  }

  claim ask.calls.size <= request.rounds

  var tape = open_inquiry(request)
  spec opened_with = tape.piece_verdicts
  send_verdicts(line, tape.piece_verdicts)

  for round in 0..request.rounds {
    invariant tape.full_readings == request.readings.size
    invariant tape.lead == request.lead and tape.parity == request.parity
    invariant tape.piece_verdicts == opened_with and opened_with.size == request.pieces.size
    invariant is_as_sent(tape.lineup, request, line.call)
    invariant round > 0 or is_first_lineup(tape.lineup, request)
    invariant ask.calls.size <= round

    if Calls.progress(line.call).is_finishing { break }
    requests = next_requests(tape)
    if requests.is_empty() { break }

    ask(line, requests)
    answers = await_answers(line)
    (next, verdicts) = end_round(tape, requests, answers)
    tape = next
    send_verdicts(line, verdicts)
  }

  send_rows(line, tape.lineup)
  cores.compute(() => {
    bytes = report.bytes_in_hex(tape.lineup)
    doubts = report.doubts(tape.lineup, tape.lead, tape.parity)
    open = tape.lineup.open_ends()
    Outgoing.recovered(Recovered {
      call: line.call,
      bytes,
      doubts,
      open_start: if open.start { true } else { none },
      open_end: if open.end { true } else { none },
    }).line()
  }) else fail HungUp {}
}

fn readings_of(request: Recover) -> List<List<u8>> {
  request.readings.map(reading => reading.bytes)
}

fn pieces_of(request: Recover) -> List<Piece> {
  request.pieces.map(sent => Piece {
    rows: sent.rows.bytes,
    from_start: sent.from_start,
    to_end: sent.to_end,
  })
}

fn open_inquiry(request: Recover) -> Frozen<Inquiry> {
  (readings, pieces) = (readings_of(request), pieces_of(request))
  cores.compute(() => Frozen.of(Inquiry.open(readings, request.lead, pieces, request.parity)))
    else fail HungUp {}
}

fn next_requests(tape: Inquiry) -> List<Request> {
  claim if succeeds { tape.is_next_round(result) }

  cores.compute(() => tape.requests()) else fail HungUp {}
}

fn end_round(
  before: Inquiry,
  requests: [Request],
  answers: Map<Size, Answer>,
) -> (Frozen<Inquiry>, List<inquiry.Verdict>) {
  proved require before.is_next_round(requests)
  claim if succeeds {
    inquiry.only_adds(before.lineup, result.0.lineup, answers)
      and result.0.full_readings == before.full_readings
      and result.0.lead == before.lead
      and result.0.parity == before.parity
      and result.0.piece_verdicts == before.piece_verdicts
  }

  cores.compute(() => after_round(before, requests, answers)) else fail HungUp {}
}

// A helper thread can't edit the call's own values, so this works on a copy.
fn after_round(
  before: Inquiry,
  requests: [Request],
  answers: Map<Size, Answer>,
) -> (Frozen<Inquiry>, List<inquiry.Verdict>) {
  proved require before.is_next_round(requests)

  var after = copy before
  verdicts = after.end_round(requests, answers)
  (Frozen.of(after), verdicts)
}

fn ask(line: Line, requests: [Request]) {
  claim before Outgoing.line(message) {
    message is :read_again(sent) and sent.call == line.call and any request in requests {
      request.reading == sent.reading and request.places == sent.places
    }
  }

  for request in requests {
    if Calls.progress(line.call).is_finishing { return }
    Calls.ask(line.call, request.reading, request.max_rows())
    line.send(
      Outgoing.read_again(ReadAgain {
        call: line.call,
        reading: request.reading,
        places: request.places,
        from_start: request.from_start,
        to_end: request.to_end,
        max_rows: request.max_rows(),
      }).line()
    )
  }
}

// If the workstation goes quiet, the call finishes with the answers that it has. An answer for any
// tape restarts the wait, since one reader may have to take the tapes in turn.
fn await_answers(line: Line) -> Map<Size, Answer> {
  claim if succeeds {
    any Calls.take_answers(taker) returned answers {
      taker == line.call and identical(answers, result)
    }
  }

  loop {
    progress = Calls.progress(line.call)
    if progress.awaited == 0 or progress.is_finishing { return Calls.take_answers(line.call) }
    if not line.changed.wait_until(patience, () => Calls.progress(line.call) != progress) {
      if tasks.is_canceled() { fail HungUp {} }
      _ = Calls.finish(line.call)
    }
  }
}

fn send_verdicts(line: Line, verdicts: [inquiry.Verdict]) {
  for verdict in verdicts {
    message = Verdict { call: line.call, reading: verdict.reading, outcome: verdict.outcome }
    line.send(Outgoing.verdict(message).line())
  }
}

fn send_rows(line: Line, lineup: Lineup) {
  var from = 0
  for start in 0..lineup.columns.size by page_size {
    end = min(start + page_size, lineup.columns.size)
    rows = report.rows(lineup, Span { from: start, to: end })
    line.send(Outgoing.rows(Page { call: line.call, from, rows }).line())
    from += rows.size
  }
}

fn Line.send(self, take lines: Text, is_last: Bool = false) {
  if not @changed.wait_until(forever, () => not Calls.has_unsent(@call)) { fail HungUp {} }
  Calls.post(@call, lines, is_last)
}
