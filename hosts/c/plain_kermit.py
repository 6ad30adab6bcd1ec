"""A plain Kermit for the tests to play, which shares no code with the library."""

import itertools
import os
import re
import select
from collections import namedtuple

from harness import TIME_LIMIT, ToolTest

# These differ only in how long the tool is asked to wait for a packet: 90 seconds, or 1.
OFFER, HASTY_OFFER = b"pz @-#Y1", b"p! @-#Y1"

Packet = namedtuple("Packet", "sequence kind field length")


def chars(*numbers):
    return bytes(32 + number for number in numbers)


def block_check(body, kind):
    total, crc = sum(body), 0
    for byte in body:
        for nibble in (byte & 15, byte >> 4):
            crc = (crc >> 4) ^ (((crc ^ nibble) & 15) * 0o10201)
    return {
        1: chars((total + ((total & 192) >> 6)) & 63),
        2: chars((total >> 6) & 63, total & 63),
        3: chars(crc >> 12, (crc >> 6) & 63, crc & 63),
    }[kind]


def decode(field):
    """Reads a field whose prefixes are the usual #, & and ~."""
    decoded = b""
    for count, high, quoted, bare in re.findall(rb"(?:~(.))?(&)?(?:#(.)|(.))", field):
        byte = bare[0] if bare else quoted[0] ^ 64 if 63 <= quoted[0] <= 95 else quoted[0]
        decoded += bytes([byte | (128 if high else 0)]) * (count[0] - 32 if count else 1)
    return decoded


def encode(contents):
    """Writes a field with ! for control characters and % for the eighth bit."""
    field = b""
    for byte in contents:
        low = byte & 127
        field += b"%" * (byte >> 7)
        field += b"!%c" % (low ^ 64) if low < 32 or low == 127 else b"!" * (low in b"!%") + bytes([low])
    return field


class KermitTest(ToolTest):
    """Plays the plain Kermit, at the far end of the tool's port."""

    check = 1

    def start_tool(self, options, command, arguments, **popen):
        """Returns the tool's process. Unless the options say otherwise, it waits 90 seconds for a packet."""
        process, self.port = self.start(["-t", "90", *options], command, arguments, **popen)
        self.unread, self.is_hasty = b"", False
        return process

    def hang_up(self):
        """Closes the port, so that a finished receiver doesn't wait for a repeat."""
        with open(os.devnull) as nothing:
            os.dup2(nothing.fileno(), self.port)

    def packet(self, sequence, kind, field=b""):
        body = chars(len(field) + 2 + self.check, sequence % 64) + kind + field
        return b"\x01" + body + block_check(body, self.check) + b"\r"

    def put(self, sequence, kind, field=b""):
        os.write(self.port, self.packet(sequence, kind, field))

    def get(self):
        """Returns the tool's next packet, and fails on anything else."""
        while b"\r" not in self.unread:
            self.assertTrue(select.select([self.port], [], [], TIME_LIMIT)[0])
            self.unread += os.read(self.port, 65536)
        line, self.unread = self.unread.split(b"\r", 1)
        self.assertRegex(line, rb"\A\x01[ -~]+\Z")
        body, check = line[1:-self.check], line[-self.check:]
        self.assertEqual(check, block_check(body, self.check))
        if body[0] == 32:
            self.assertEqual(body[5:6], block_check(body[:5], 1))
            self.assertEqual(body[3:5], chars(*divmod(len(body) - 6 + self.check, 95)))
        else:
            self.assertEqual(body[0] - 32, len(line) - 2)
        return Packet(body[1] - 32, body[2:3], body[6 if body[0] == 32 else 3:], len(line) - 2)

    def assert_silent(self):
        self.assertEqual((self.unread, select.select([self.port], [], [], 0.1)[0]), (b"", []))

    def exchange(self, line):
        """Writes these bytes, and returns the tool's next packet."""
        os.write(self.port, line)
        return self.get()

    # ---- When the tool receives ----

    def send(self, sequence, kind, field=b"", answers=b"Y"):
        """Sends a packet once for each letter of `answers`, and expects those. Returns the last one's field."""
        for letter in answers:
            answer, expected = self.exchange(self.packet(sequence, kind, field)), bytes([letter])
            while self.is_hasty and (answer.kind, expected) == (b"N", b"Y"):
                answer = self.get()  # On a busy machine, the tool may have timed out first.
            self.assertEqual(answer[:2], (sequence % 64, expected))
        if kind == b"S":
            self.is_hasty = field[1:2] != chars(90)
        return answer.field

    def send_each(self, first, packets, answers=b"Y"):
        """Sends each kind and field in turn, numbered from `first`."""
        for sequence, (kind, field) in enumerate(packets, first):
            self.send(sequence, kind, field, answers)

    def send_damaged(self, sequence):
        """Sends data that fails its check, and expects a NAK."""
        damaged = self.packet(sequence, b"D", b"two").replace(b"two", b"twp")
        self.assertEqual(self.exchange(damaged)[:2], (sequence, b"N"))

    def start_receiver(self, options=(), packets=(), offer=OFFER, **popen):
        """Returns the tool's process, once it has acknowledged the offer and each of these packets."""
        receiver = self.start_tool(options, "receive", ["inbox"], **popen)
        self.send_each(0, [(b"S", offer), *packets])
        return receiver

    def result_after_hanging_up(self, receiver):
        self.hang_up()
        return self.result(receiver)

    def send_files(self, options, files, obeys_x=True):
        """Sends a batch of names, each with its data and ending. Returns the tool's result, and what got an X."""
        receiver = self.start_receiver(options)
        sequences, declined = itertools.count(1), []

        def is_declined(kind, field=b""):
            answer = self.send(next(sequences), kind, field)
            self.assertIn(answer, [b"", b"X"])
            declined.extend([kind + field] if answer else [])
            return bool(answer)

        for name, data, ending in files:
            is_declined(b"F", name)
            if data and is_declined(b"D", data) and obeys_x:
                ending = b"D"
            is_declined(b"Z", ending)
        is_declined(b"B")
        return self.result_after_hanging_up(receiver), declined

    # ---- When the tool sends ----

    def acknowledge(self, field=b""):
        """Answers the tool's next packet with an ACK, and returns that packet."""
        packet = self.get()
        self.put(packet.sequence, b"Y", field)
        return packet

    def halt_at_the_end_of_the_batch(self, **popen):
        """Takes a file from the tool, and answers the batch's end with an error. Returns the tool's result."""
        self.write({"A": b"one"})
        sender = self.start_tool([], "send", ["A"], **popen)
        self.assertEqual([self.acknowledge(field).sequence for field in (OFFER, b"", b"", b"")], [0, 1, 2, 3])
        self.assertEqual(self.get()[:2], (4, b"B"))
        self.put(4, b"E", b"halted")
        return self.result(sender)
