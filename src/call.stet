// Runs one call, in a task of its own. Long work goes to helper threads, so other calls carry on.
import cores
import tasks { Notify }
import ./lineup { Lineup }
import ./report
import ./span { Span }
import ./switchboard { Calls }
import ./wire { CallId, Failed, Outgoing, Page, Recover, Recovered }

const limits = tasks.Limits { cpu: :total(10m), memory: 2 << 30 }
const page_size = 256

// The connection has ended, so there's nobody to tell.
data HungUp {}

type Line { call: CallId, changed: Notify }

pub fn run(request: Recover, changed: Notify) {
  line = Line { call: request.call, changed }
  {
    last = tasks.isolated(limits, () => recover(line, request)) catch tasks.StopReport(stop) {
      Log.line("call {request.call} failed: {stop}")
      Outgoing.failed(Failed { call: request.call, reason: "{stop.reason}" }).line()
    }

    line.send(last, is_last: true)
  } catch HungUp {} {}
}

// Returns the call's last line.
fn recover(line: Line, request: Recover) -> Text {
  readings = request.readings.map(reading => reading.bytes)
  lineup = cores.compute(() => Frozen.of(Lineup.of(readings))) else fail HungUp {}
  send_rows(line, lineup.value)
  cores.compute(() => {
    Outgoing.recovered(Recovered { call: line.call, bytes: report.bytes_in_hex(lineup.value) })
      .line()
  }) else fail HungUp {}
}

fn send_rows(line: Line, lineup: Lineup) {
  var from = 0
  for start in 0..lineup.columns.size by page_size {
    end = min(start + page_size, lineup.columns.size)
    rows = report.rows(lineup, Span { from: start, to: end })
    line.send(Outgoing.rows(Page { call: line.call, from, rows }).line())
    from += rows.size
  }
}

fn Line.send(self, take lines: Text, is_last: Bool = false) {
  if not @changed.wait_until(forever, () => not Calls.has_unsent(@call)) { fail HungUp {} }
  Calls.post(@call, lines, is_last)
}
