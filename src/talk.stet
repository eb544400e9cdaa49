// Handles one connection: it reads each message, and sends the reply.
import net
import tasks
import server/listener
import ./lineup { Lineup }
import ./report
import ./wire { Goodbye, GoodbyeReason, Outgoing, Recovered, Rejected }

pub const options: listener.Options = listener.Options {
  shutdown_timeout: 4s,
  limits: tasks.Limits { cpu: :per_slice(10s), memory: 1 << 30 },
}

pub fn handle_connection(edit connection: listener.Connection) {
  loop {
    connection.mark_idle()
    line = connection.read_line(wire.max_line_size) catch :too_long {
      connection.skip_line()
      connection.send(Outgoing.rejected(Rejected { call: none, reason: :too_long }).line())
      continue
    }

    // A client whose line names no call may be speaking some other protocol.
    reply = answer(line) else return connection.send(goodbye(:not_a_message))
    connection.send(reply.line())
  }
}

fn answer(line: [u8]) -> Outgoing? {
  :recover(request) = wire.parse(line) catch e {
    :bad_message(call, detail) = e else return none
    return :rejected(Rejected { call, reason: :bad_message, detail })
  }

  lineup = Lineup.of(request.readings.map(reading => reading.bytes))
  :recovered(Recovered { call: request.call, bytes: report.bytes_in_hex(lineup) })
}

fn goodbye(reason: GoodbyeReason) -> Text { Outgoing.goodbye(Goodbye { reason }).line() }

// The listener calls this whenever a connection ends, unless handle_connection returned normally.
pub fn send_goodbye(socket: net.Conn, reason: listener.EndReason) {
  match reason {
    :full => _ = Net.write(socket, goodbye(:full))
    :idle => _ = Net.write(socket, goodbye(:idle))
    :draining => _ = Net.write(socket, goodbye(:shutting_down))
    :too_long | :stopped(_) | :closed | :aborted => {}
  }
}
