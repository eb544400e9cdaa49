#!/usr/bin/env python3
"""Plays a workstation against the built server, with full rolls on one shared connection.

It makes up tapes, reads them with faults, and answers every callback. It then recounts each row's
votes from the readings that the row points to, and compares the result with the true tape.
"""
import contextlib
import hashlib
import json
import os
import queue
import random
import socket
import subprocess
import threading
import time

MAX_ROWS = 150_000
PORT = int(os.environ["PORT"])


class Tape:
    def __init__(self, name, truth, reading_count, wear, jams=(), **options):
        self.name, self.truth, self.wear, self.options = name, truth, wear, options
        self.random = random.Random(name)
        ends = [len(truth)] * (reading_count - len(jams)) + list(jams)
        passes = [self.read(0, end) for end in ends]
        self.seen_at = [origins for _, origins in passes]  # where each of their rows really is
        self.readings = {number: rows for number, (rows, _) in enumerate(passes)}
        self.full_count, self.checks_origins = reading_count, bool(jams)
        self.counted, self.outcomes, self.rows_reread = set(range(reading_count)), {}, 0
        self.last_seen, self.spelled = {}, []

    def read(self, start, end):
        rows, origins = bytearray(), []
        for at in range(start, end):
            row = self.truth[at]
            seen = [row]
            if self.random.random() < self.wear:
                changed = [row ^ 1 << self.random.randrange(8)]
                seen = self.random.choice([[], [row, row], changed, changed])
            rows += bytes(seen)
            origins += [at] * len(seen)
        return bytes(rows), origins

    def origin(self, reading, at):
        origins = self.seen_at[reading]
        if at < len(origins):
            return origins[at]
        return len(self.truth) if reading < self.full_count else origins[-1] + 1

    def origins_of(self, sources):
        return [self.origin(**source) for source in sources if source["reading"] < len(self.seen_at)]

    def recover(self, call):
        readings = [rows.hex() for rows in self.readings.values()]
        return {"type": "recover", "call": call, "readings": readings, **self.options}

    def reread(self, request):
        # A volunteer starts and stops a few rows off.
        places = request["places"][:1] if self.full_count else request["places"]
        start = min(self.origin(place["reading"], place["from"]) for place in places)
        end = max(self.origin(place["reading"], place["to"]) for place in places)
        start, end = start + self.random.randint(-5, 2), end + self.random.randint(-2, 5)
        rows, _ = self.read(
            0 if request["from_start"] else max(start, 0),
            len(self.truth) if request["to_end"] else min(end, len(self.truth)),
        )
        self.readings[request["reading"]] = rows
        self.rows_reread += len(rows)
        return {"type": "reread", "call": request["call"], "reading": request["reading"],
                "rows": rows.hex()}

    def check_row(self, row):
        sources = row["support"] + row["dissent"]
        voters = [source["reading"] for source in sources] + row["skipped_by"]
        assert len(set(voters)) == len(voters), row
        assert set(range(self.full_count)) <= set(voters) <= self.counted, row
        for source in sources:
            assert source["at"] > self.last_seen.get(source["reading"], -1), row
            self.last_seen[source["reading"]] = source["at"]

        if self.checks_origins:
            origins = self.origins_of(sources)
            assert all(origin - min(origins) <= 8 for origin in origins), row

        seen = [self.readings[source["reading"]][source["at"]] for source in sources]
        punched, tied = seen[0], 0
        if len(set(seen)) > 1:
            leads = [2 * sum(one >> hole & 1 for one in seen) - len(seen) for hole in range(8)]
            punched = sum(1 << hole for hole in range(8) if leads[hole] > 0)
            tied = sum(1 << hole for hole in range(8) if leads[hole] == 0)
        agreeing = [one & ~tied == punched for one in seen]
        assert agreeing == [True] * len(row["support"]) + [False] * len(row["dissent"]), row

        assert len(seen) >= len(row["skipped_by"]), row
        tied_presence = len(seen) == len(row["skipped_by"])
        if tied or tied_presence:
            tie = {"punched_holes": punched, "tied_holes": tied, "tied_presence": tied_presence}
            assert "byte" not in row and row["uncertain"] == tie, row
            self.spelled.append("??")
        else:
            assert "uncertain" not in row and row["byte"] == punched, row
            self.spelled.append(f"{punched:02x}")


class PiecedTape(Tape):
    """A tape with no full reading. A part that reaches an end of it is flagged for that end."""

    def __init__(self, name, truth, parts, wear, **options):
        super().__init__(name, truth, 0, wear, **options)
        self.parts, self.checks_origins = parts, True
        for number, part in enumerate(parts):
            self.readings[number], origins = self.read(*part)
            self.seen_at.append(origins)

    def recover(self, call):
        pieces = [{"rows": self.readings[number].hex(), "from_start": start == 0,
                   "to_end": end == len(self.truth)} for number, (start, end) in enumerate(self.parts)]
        return {"type": "recover", "call": call, "pieces": pieces, **self.options}

    def check_row(self, row):
        super().check_row(row)
        for origin in self.origins_of(row["support"] + row["dissent"])[:1]:
            for number in row["skipped_by"]:
                if number < len(self.parts):
                    assert self.parts[number][0] - 8 <= origin < self.parts[number][1] + 8, row


class WeakTape(Tape):
    """A tape with weak holes, given by row, which each pass misreads one time in three."""

    def __init__(self, name, truth, weak, reading_count, wear, **options):
        self.weak, self.rows_hash = weak, hashlib.sha256()
        super().__init__(name, truth, reading_count, wear, **options)

    def read(self, start, end):
        rows, origins = super().read(start, end)
        return bytes(row ^ self.weak[at] if at in self.weak and self.random.random() < 1 / 3 else row
                     for row, at in zip(rows, origins)), origins

    def check_row(self, row):
        super().check_row(row)
        self.rows_hash.update(repr(row).encode())


def connect():
    connection = socket.create_connection(("127.0.0.1", PORT), timeout=240)
    return connection, connection.makefile("rb")


def play(tapes):
    """Recovers the tapes together, and returns their results in the order that they came."""
    connection, lines = connect()
    outbox = queue.Queue()

    def write():
        for message in iter(outbox.get, None):
            connection.sendall(json.dumps(message).encode() + b"\n")

    threading.Thread(target=write, daemon=True).start()
    for call, tape in enumerate(tapes):
        outbox.put(tape.recover(call))

    results, started = [], time.monotonic()
    while len(results) < len(tapes):
        message = json.loads(lines.readline())
        tape = tapes[message["call"]]
        if message["type"] == "read_again":
            outbox.put(tape.reread(message))
        elif message["type"] == "verdict":
            tape.outcomes[message["outcome"]] = tape.outcomes.get(message["outcome"], 0) + 1
            if message["outcome"] == "counted":
                tape.counted.add(message["reading"])
        elif message["type"] == "rows":
            assert message["from"] == len(tape.spelled)
            for row in message["rows"]:
                tape.check_row(row)
        else:
            assert message["type"] == "recovered", message
            assert message["bytes"] == "".join(tape.spelled)
            results.append((tape, message))
            print(f"{tape.name}: {time.monotonic() - started:.1f} s, {tape.rows_reread} rows reread,"
                  f" {tape.outcomes}, {len(message['doubts'])} doubts left", flush=True)

    outbox.put(None)
    connection.close()
    return results


def program_listing(size, chance):
    """Text that's full of repeated phrases, with blank leader and runs of rubouts."""
    words = "LOAD STORE ADD JUMP COMPARE SHIFT".split()
    tape = bytearray(40)
    while len(tape) < size:
        tape += f"    {chance.choice(words)} R{chance.randrange(4)},{chance.randrange(500)}\r\n".encode()
        if chance.random() < 0.01:
            tape += b"\xff" * chance.randrange(60)
    return bytes(tape[:size]) + bytes(40)


def check_recovery():
    chance = random.Random(1)
    results = play([
        Tape("the most readings", chance.randbytes(MAX_ROWS - 200), 16, 0.01),
        Tape("a full roll", chance.randbytes(120_000), 3, 0.005, lead=3),
        Tape("a listing", program_listing(20_000, chance), 3, 0.005, lead=3, rounds=12),
        Tape("two readings", chance.randbytes(5_000), 2, 0.02, lead=3, rounds=12),
        Tape("a scrap", b"HELLO", 2, 0),
    ])
    for tape, result in results:
        assert result["bytes"] == tape.truth.hex() and result["doubts"] == [], tape.name

    order = [tape.name for tape, _ in results]
    assert order.index("a scrap") < order.index("the most readings"), order


def check_jams():
    """On full rolls of repeated lines, each row is lined up with rows from the same place."""
    def lines(count, copies):
        return b"".join(b"%05d\n" % line for line in range(count)) * copies

    results = play([
        Tape("two copies", lines(12_500, 2), 3, 0, jams=[50_001], rounds=0),
        Tape("twelve worn copies", lines(2_070, 12), 3, 0.01, jams=[140_000], rounds=0),
        Tape("many worn copies", lines(100, 248), 4, 0.01, jams=[60_000, 100_003], rounds=0),
    ])
    result = next(result for tape, result in results if tape.name == "two copies")
    assert result["bytes"] == lines(12_500, 2).hex()
    assert result["doubts"] == [{"from": 50_001, "to": MAX_ROWS}], result["doubts"]


def check_pieces():
    chance = random.Random(3)
    roll = chance.randbytes(120_000)
    parts = [(start, start + 28_000) for start in range(0, 92_001, 23_000)]

    # One hole is wrong in about one row of 500, and never in the same row of the roll twice.
    thrice = PiecedTape("five parts, read thrice", roll, parts * 3, 0, lead=1, rounds=0)
    spoiled = set()
    for number, (start, end) in enumerate(thrice.parts):
        rows = bytearray(thrice.readings[number])
        for at in sorted(set(chance.sample(range(start, end), 56)) - spoiled):
            rows[at - start] ^= 1 << chance.randrange(8)
            spoiled.add(at)
        thrice.readings[number] = bytes(rows)

    longest = [(100 * number, 100 * number + MAX_ROWS - 200) for number in range(16)]
    listing = program_listing(20_000, chance)
    thirds = [(0, 8_000), (7_000, 14_000), (13_000, len(listing))]
    for tape, result in play([
        thrice,
        PiecedTape("five worn parts, read once", roll, parts, 0.005, lead=3, rounds=12),
        PiecedTape("the most pieces", chance.randbytes(longest[-1][1]), longest, 0.01, lead=3),
        PiecedTape("a listing in parts", listing, thirds * 2, 0.005, lead=3, rounds=12),
    ]):
        assert set(range(len(tape.parts))) <= tape.counted, tape.name
        assert result["bytes"] == tape.truth.hex() and result["doubts"] == [], tape.name
        assert "open_start" not in result and "open_end" not in result, tape.name


def check_slips():
    """Rereads mend the slips of a piece that's the only one to read most of a full roll."""
    chance = random.Random(5)
    roll = chance.randbytes(MAX_ROWS - 1_000)
    tape = PiecedTape("a slipping piece", roll, [(0, len(roll) - 100), (len(roll) - 400, len(roll))], 0)
    seen = tape.seen_at[0]
    for at in range(len(roll) - 2_000, 1_000, -3_001):
        count = chance.randint(1, 150)
        seen[at:at + count] = seen[at:at + count] * chance.choice([0, 2])
    tape.readings[0] = bytes(roll[at] for at in seen)
    tape.checks_origins = False  # Beside a slip, a row may match the one at its other end.
    [(_, result)] = play([tape])
    assert result["bytes"] == roll.hex() and result["doubts"] == []


def check_parity():
    """Weak holes get past the votes unlisted, but not past the tape's parity."""
    chance = random.Random(4)
    roll = bytes(chance.choices([row for row in range(256) if row.bit_count() % 2], k=MAX_ROWS))
    weak = {at: 1 << chance.randrange(8) for at in range(50, MAX_ROWS, 500) if roll[at].bit_count() > 1}

    def recover(**options):
        [(tape, result)] = play([WeakTape("weak holes", roll, weak, 3, 0, **options)])
        assert len(tape.spelled) == len(roll)
        wrong = {at for at, pair in enumerate(tape.spelled) if pair != f"{roll[at]:02x}"}
        listed = {at for span in result["doubts"] for at in range(span["from"], span["to"])}
        return tape.rows_hash.digest(), wrong, listed

    plain_rows, wrong, listed = recover(rounds=0)
    assert wrong - listed and listed - wrong
    rows, wrong, listed = recover(rounds=0, parity="odd")
    assert rows == plain_rows and listed == wrong
    _, still_wrong, listed = recover(parity="odd")
    assert listed == still_wrong and still_wrong < wrong


def check_limits():
    connection, lines = connect()

    def send_tape(size):
        message = {"type": "recover", "call": 1, "readings": ["41" * size, "41"]}
        connection.sendall(json.dumps(message).encode() + b"\n")

    send_tape(MAX_ROWS + 1)
    for size in [(5 << 20) + 1, 6 << 20, 16 << 20]:
        connection.sendall(b"x" * size + b"\n")
    send_tape(MAX_ROWS)

    # A workstation that stops sending still gets its results.
    connection.shutdown(socket.SHUT_WR)
    replies = [json.loads(line) for line in lines]
    reasons = [reply["reason"] for reply in replies if "reason" in reply]
    assert reasons == ["bad_message"] + ["too_long"] * 3, reasons
    assert replies[-1]["bytes"].count("??") == MAX_ROWS - 1


def check_hanging_up():
    """Wherever a workstation stops sending, it gets its open call's result."""
    for line in [
        b'{"type":"decline","call":1,"reading":2}\r\n',
        b'{"type":"finish","call":9}\n',
        b'{"type":"rewind","call":1}\n',
        b'{"type":"reread","call":1,"reading":2,"rows":"' + b"41" * MAX_ROWS + b'"}\n',
        b"x" * (6 << 20) + b"\n",
    ]:
        for cut in [0, 1, len(line) // 2, len(line) - 1, len(line)]:
            connection, lines = connect()
            connection.sendall(b'{"type":"recover","call":1,"readings":["4142","4143"]}\n')
            assert json.loads(lines.readline())["type"] == "read_again"
            connection.sendall(line[:cut])
            connection.shutdown(socket.SHUT_WR)
            results = [(reply["call"], reply["bytes"]) for reply in map(json.loads, lines)
                       if reply["type"] == "recovered"]
            assert results == [(1, "41??")], (line[:40], cut, results)


def check_running_out_of_memory():
    connection, lines = connect()

    def exchange(**message):
        connection.sendall(json.dumps(message).encode() + b"\n")
        return json.loads(lines.readline())

    chance = random.Random(2)
    noise = [chance.randbytes(MAX_ROWS).hex() for _ in range(16)]
    assert exchange(type="recover", call=1, readings=["41", "43"])["type"] == "read_again"
    assert exchange(type="recover", call=2, readings=noise)["type"] == "failed"
    assert exchange(type="reread", call=1, reading=2, rows="41")["outcome"] == "counted"


@contextlib.contextmanager
def running_server(**settings):
    command = [os.environ["PROGRAM"], "--listen", f"127.0.0.1:{PORT}"]
    with subprocess.Popen(command, stdout=subprocess.PIPE, env=os.environ | settings) as server:
        try:
            assert server.stdout.readline().startswith(b"listening")
            yield
        finally:
            server.terminate()
    assert server.returncode == 0


if __name__ == "__main__":
    with running_server():
        check_recovery()
        check_jams()
        check_pieces()
        check_slips()
        check_parity()
        check_limits()
        check_hanging_up()
    with running_server(STET_MEMORY="128M"):
        check_running_out_of_memory()
