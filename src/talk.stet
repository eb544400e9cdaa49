// Handles one connection: it passes each message to its call, and sends what the calls have to say.
import net
import tasks { Notify }
import server/listener { Connection }
import ./call
import ./switchboard { Calls, Switchboard }
import ./wire {
  CallId, Decline, Finish, Goodbye, GoodbyeReason, Incoming, Outgoing, RejectReason, Rejected,
  Reread,
}

// How much a workstation may send ahead while it isn't reading.
const max_read_ahead = 2 * wire.max_line_size

pub const options: listener.Options = listener.Options {
  idle_timeout: 1h,
  read_timeout: 60s,
  write_timeout: 10m,  // A workstation may not read while a volunteer is winding a tape.
  shutdown_timeout: 4s,
  files_per_connection: 0,
  memory_per_connection: 16 << 20,
}

pub fn handle_connection(edit connection: Connection) {
  changed = Notify.new()
  with Calls = Switchboard(changed) {
    tasks.cancel_when(
      () => converse(edit connection, changed),
      () => tasks.workers(
        max_tasks: tasks.unlimited,
        () => changed.wait_for_item(() => Calls.next_unstarted()),
        request => call.run(request, changed),
      ),
    )
  }
}

fn converse(edit connection: Connection, changed: Notify) {
  var is_overlong = false  // The line that's arriving has been rejected.
  loop {
    send(edit connection, Calls.take_output().join(""))
    line = connection.read_line_or(wire.max_line_size, changed, () => Calls.has_output()) catch e {
      if e is :closed { return finish_calls(edit connection, changed) }
      if e is not :too_long { fail e }

      // `skip_line` would reset the connection if the workstation stopped sending partway.
      connection.skip(wire.max_line_size)
      if not is_overlong { send(edit connection, rejection(none, :too_long)) }
      is_overlong = true
      continue
    }

    text = line else continue
    if replace(edit is_overlong, false) { continue }
    message = wire.parse(text) catch e {
      // A client whose line names no call may be speaking some other protocol.
      :bad_message(id, detail) = e else return send(edit connection, goodbye(:not_a_message))
      send(edit connection, rejection(id, :bad_message, detail))
      continue
    }

    if deliver(message) is some(rejected) {
      send(edit connection, Outgoing.rejected(rejected).line())
    }
  }
}

fn deliver(take message: Incoming) -> Rejected? {
  claim before Calls.open(request) { message is :recover(sent) and sent == request }
  claim before Calls.answer(id, reading, answer) {
    match answer {
      :reread(rows) => message is :reread(sent)
        and sent.call == id
        and sent.reading == reading
        and sent.rows.bytes == rows
      :declined => message is :decline(sent) and sent.call == id and sent.reading == reading
    }
  }

  match take message {
    :recover(request) => {
      id = request.call
      Rejected { call: id, reason: try Calls.open(request) }
    }
    :reread(Reread { call: id, reading, rows }) => Rejected {
      call: id,
      reading,
      reason: try Calls.answer(id, reading, :reread(rows.bytes)),
    }
    :decline(Decline { call: id, reading }) => Rejected {
      call: id,
      reading,
      reason: try Calls.answer(id, reading, :declined),
    }
    :finish(Finish { call: id }) => Rejected { call: id, reason: try Calls.finish(id) }
  }
}

// The workstation has stopped sending, but may still be listening for its results.
fn finish_calls(edit connection: Connection, changed: Notify) {
  Calls.finish_all()
  while not Calls.is_empty() and changed.wait_until(forever, () => Calls.has_output()) {
    send(edit connection, Calls.take_output().join(""))
  }
}

fn send(edit connection: Connection, lines: Str) {
  if not lines.is_empty() { connection.send_while_reading(lines, max_read_ahead) }
  connection.mark_idle()
}

fn rejection(id: CallId?, reason: RejectReason, take detail: Text? = none) -> Text {
  Outgoing.rejected(Rejected { call: id, reason, detail }).line()
}

fn goodbye(reason: GoodbyeReason) -> Text { Outgoing.goodbye(Goodbye { reason }).line() }

// The listener calls this whenever a connection ends, unless handle_connection returned normally.
pub fn send_goodbye(socket: net.Conn, reason: listener.EndReason) {
  match reason {
    :full => _ = Net.write(socket, goodbye(:full))
    :idle => _ = Net.write(socket, goodbye(:idle))
    :draining => _ = Net.write(socket, goodbye(:shutting_down))
    :too_long | :stopped(_) | :closed | :aborted => {}
  }
}
