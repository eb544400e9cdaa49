import ./wire { Rows }

fn tape(call: CallId, reading_count: Size, rows: Size) -> Recover {
  Recover { call, readings: List.filled(reading_count, Rows { bytes: List.filled(rows, u8(0)) }) }
}

test "open calls share five million rows, and a call that ends gives its own back" {
  var board = Switchboard(Notify.new())
  for call in 1..=2 { expect board.open(tape(call, 16, 150_000)) is none }
  expect board.open(tape(3, 2, 100_001)) == :busy
  expect board.open(tape(3, 2, 100_000)) is none

  board.post(1, "done\n", is_last: true)
  expect board.open(tape(4, 2, 1)) == :busy
  expect board.take_output() == ["done\n"]
  expect board.open(tape(4, 2, 1)) is none
}

test "pieces count toward those rows" {
  var board = Switchboard(Notify.new())
  pieces = List.filled(16, wire.Piece { rows: Rows { bytes: List.filled(150_000, u8(0)) } })
  for call in 1..=2 { expect board.open(Recover { call, pieces }) is none }
  expect board.open(Recover { call: 3, pieces: pieces[..2] }) == :busy
}
