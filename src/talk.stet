// Handles one connection: it reads each message, and sends the reply.
import net
import tasks
import server/listener
import ./lineup { Lineup }
import ./report
import ./span { Span }
import ./wire { Goodbye, GoodbyeReason, Outgoing, Page, Recovered, Rejected }

const page_size = 256

pub const options: listener.Options = listener.Options {
  shutdown_timeout: 4s,
  limits: tasks.Limits { cpu: :per_slice(10s), memory: 1 << 30 },
}

pub fn handle_connection(edit connection: listener.Connection) {
  loop {
    connection.mark_idle()
    line = connection.read_line(wire.max_line_size) catch :too_long {
      connection.skip_line()
      connection.send(Outgoing.rejected(Rejected { call: none, reason: :too_long }).line())
      continue
    }

    :recover(request) = wire.parse(line) catch e {
      // A client whose line names no call may be speaking some other protocol.
      :bad_message(call, detail) = e else return connection.send(goodbye(:not_a_message))
      connection.send(Outgoing.rejected(Rejected { call, reason: :bad_message, detail }).line())
      continue
    }

    lineup = Lineup.of(request.readings.map(reading => reading.bytes))
    send_result(edit connection, request.call, lineup)
  }
}

fn send_result(edit connection: listener.Connection, call: wire.CallId, lineup: Lineup) {
  var from = 0
  for start in 0..lineup.columns.size by page_size {
    rows =
      report.rows(lineup, Span { from: start, to: min(start + page_size, lineup.columns.size) })
    connection.send(Outgoing.rows(Page { call, from, rows }).line())
    from += rows.size
  }

  connection.send(Outgoing.recovered(Recovered { call, bytes: report.bytes_in_hex(lineup) }).line())
}

fn goodbye(reason: GoodbyeReason) -> Text { Outgoing.goodbye(Goodbye { reason }).line() }

// The listener calls this whenever a connection ends, unless handle_connection returned normally.
pub fn send_goodbye(socket: net.Conn, reason: listener.EndReason) {
  match reason {
    :full => _ = Net.write(socket, goodbye(:full))
    :idle => _ = Net.write(socket, goodbye(:idle))
    :draining => _ = Net.write(socket, goodbye(:shutting_down))
    :too_long | :stopped(_) | :closed | :aborted => {}
  }
}
