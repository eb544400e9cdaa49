// These tests run the real main on a simulated network and clock.
import codec
import json
import tasks
import server/scenarios { checkpoint, send_sigterm, write_bytes }

fn with_server(scenario: fn()) {
  scenarios.run(main, settings: ["--listen", "127.0.0.1:8090"], scenario)
}

// Sends a line on the named connection, and returns the lines that arrive within a second.
fn send(connection: Str, line: Str) -> List<Text> {
  write_bytes(connection, "{line}\n", 1s).bytes().utf8_lossy().lines().map(reply => copy reply)
}

fn recover(call: Int, readings: [Str]) -> Text {
  hex = json.encode(readings.map(reading => codec.hex(reading)))
  `{"type":"recover","call":` + "{call}" + `,"readings":` + hex + "}"
}

test "the majority recovers a tape, and a tie is marked" with scenarios {
  with_server(() => {
    expect send("a", recover(1, ["TAPE", "TAPD", "PAPE"])).last()
      == `{"type":"recovered","call":1,"bytes":"54415045"}`
    expect send("a", recover(2, ["TAPE", "TAPD"])).last()
      == `{"type":"recovered","call":2,"bytes":"544150??"}`
  })
}

test "each row comes with its support" with scenarios {
  with_server(() => {
    expect send("a", recover(1, ["AB", "AC"]))[0]
      == `{"type":"rows","call":1,"from":0,"rows":[`
        + `{"byte":65,"support":[{"reading":0,"at":0},{"reading":1,"at":0}],`
        + `"dissent":[],"skipped_by":[]},`
        + `{"uncertain":{"punched_holes":66,"tied_holes":1,"tied_presence":false},`
        + `"support":[{"reading":0,"at":1},{"reading":1,"at":1}],"dissent":[],"skipped_by":[]}]}`
  })
}

test "calls on one connection, and on several, each get their own result" with scenarios {
  with_server(() => {
    replies = simulate(only: [], () => tasks.map_index(2, station => {
      calls = List.filled_by(3, call => recover(call, ["{station}{call}", "{station}{call}"]))
      send("station-{station}", calls.join("\n"))
    }))

    for station, lines in replies {
      expect lines.filter(line => line.contains("recovered")).sorted()
        == List.filled_by(3, call => {
          `{"type":"recovered","call":` + "{call}" + `,"bytes":"` + "3{station}3{call}" + `"}`
        })
    }
  })
}

test "a call's number is in use until its result is sent" with scenarios {
  with_server(() => {
    replies = send("a", recover(1, ["A", "A"]) + "\n" + recover(1, ["B", "B"]))
    expect replies.has(`{"type":"rejected","call":1,"reason":"call_in_use"}`)
    expect replies.last() == `{"type":"recovered","call":1,"bytes":"41"}`
    expect send("a", recover(1, ["B", "B"])).last() == `{"type":"recovered","call":1,"bytes":"42"}`
  })
}

test "a bad message is rejected, and the connection stays open" with scenarios {
  with_server(() => {
    for message in [
      `{"type":"recover","call":7,"readings":["41"]}`,
      `{"type":"recover","call":7,"readings":["41",""]}`,
      `{"type":"recover","call":7,"readings":["41","4"]}`,
      `{"type":"recover","call":7,"readings":["41","zz"]}`,
      `{"type":"recover","call":7,"readings":["41","41"],"colour":1}`,
      `{"type":"rewind","call":7}`,
      recover(7, List.filled_by(17, _ => "A"[..])),
    ] {
      [reply] = send("a", message) else panic("one reply is due")
      expect reply.starts_with(`{"type":"rejected","call":7,"reason":"bad_message","detail":`)
    }
  })
}

test "a line that names no call closes the connection" with scenarios {
  with_server(() => {
    reply = write_bytes("a", "hello\n", 1s)
    expect reply.bytes() == `{"type":"goodbye","reason":"not_a_message"}` + "\n"
    expect reply.is_closed()
  })
}

test "a shutdown doesn't wait for an idle workstation" with scenarios {
  with_server(() => {
    _ = send("a", recover(1, ["A", "A"]))
    since = checkpoint()
    send_sigterm()
    expect since.exit_codes() == [0]
    expect checkpoint().at - since.at < 1000
  })
}
