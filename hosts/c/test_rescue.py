"""Runs the built tool at one or both ends of a line."""

import contextlib
import errno
import os
import random
import resource
import select
import signal
import termios
import time
from pathlib import Path

from harness import RESCUE, TIME_LIMIT, ToolTest


def obey_xoff(far, near):
    """Turns on software flow control, which is how a serial port starts."""
    mode = termios.tcgetattr(near)
    mode[0] |= termios.IXON
    termios.tcsetattr(near, termios.TCSANOW, mode)


class BothEnds(ToolTest):
    def transfer(self, names, options=(), line=lambda data: data, prepare=lambda far, near: None, **receiver_popen):
        """Passes what each end writes through `line`, and returns the sender's and receiver's results."""
        receiver, right = self.start(options, "receive", ["inbox"], prepare, **receiver_popen)
        sender, left = self.start(options, "send", names, prepare)
        deadline = time.monotonic() + TIME_LIMIT
        while (sender.poll() is None or receiver.poll() is None) and time.monotonic() < deadline:
            for end in select.select([left, right], [], [], 0.05)[0]:
                os.write(right if end == left else left, line(os.read(end, 65536)))
        return self.result(sender), self.result(receiver)

    def test_a_noisy_line_with_parity_that_swallows_control_characters(self):
        rng = random.Random(1)

        def line(data):
            kept = [byte & 127 for byte in data if byte in (2, 13) or 32 <= byte & 127 < 127]
            return bytes(byte | (byte.bit_count() & 1) << 7 for byte in kept if rng.randrange(1500))

        files = {"CORE.BIN": rng.randbytes(12_000), "EMPTY": b"", "ENDS.TXT": b"a\rb\nc\r\n\r\0\x1a"}
        self.write(files)
        report = "complete CORE.BIN\ncomplete EMPTY\ncomplete ENDS.TXT\n"
        sender, receiver = self.transfer(files, ["-7", "-m", "2"], line)
        self.assertEqual(sender[:2], (0, report))
        self.assertEqual(receiver, (0, report, ""))
        self.assertEqual(self.received(), files)

    def test_an_answer_left_in_the_port_by_an_earlier_transfer_is_not_believed(self):
        def leave_answer(far, near):
            os.write(far, b"\x011 Y~! @-#&3~#@!*R3\r")  # It asks for an eighth-bit prefix.
            select.select([near], [], [], TIME_LIMIT)

        files = {"A": b"caf\xe9"}
        self.write(files)
        self.assertEqual(self.transfer(files, ["-8"], prepare=leave_answer), ((0, "complete A\n", ""),) * 2)
        self.assertEqual(self.received(), files)

    def test_an_offer_whose_damage_passes_its_check_stops_both_ends(self):
        self.write({"A": b"a\tb"})
        # The two prefixes change places, which leaves the sum as it was.
        sender, receiver = self.transfer(["A"], ["-t", "90"], lambda data: data.replace(b"@-#&3", b"@-&#3"))
        message = "stopped: the terms differ, so start both ends again\n"
        self.assertEqual(sender, (1, "", "stopped: the other end " + message))
        self.assertEqual(receiver, (1, "", message))
        self.assertEqual(self.received(), {})

    def test_blank_lines_between_packets_are_not_errors(self):
        files = {"A": random.Random(5).randbytes(5000)}
        self.write(files)
        results = self.transfer(files, line=lambda data: data.replace(b"\r", b"\r\n\r\n"))
        self.assertEqual(results, ((0, "complete A\n", ""),) * 2)
        self.assertEqual(self.received(), files)

    def test_nothing_between_packets_costs_a_retry(self):
        rng = random.Random(6)

        def chatter():
            size = rng.choice([0, 1, 5, 100, 3000])
            return bytes(rng.choice([13, 10, rng.randrange(2, 256)]) for _ in range(size))

        def line(data):
            return b"".join(chatter() + b"\x01" if byte == 1 else bytes([byte]) for byte in data)

        files = {"A": rng.randbytes(10_000), "B": b""}
        self.write(files)
        results = self.transfer(files, ["-r", "0", "-t", "90"], line)
        self.assertEqual(results, ((0, "complete A\ncomplete B\n", ""),) * 2)
        self.assertEqual(self.received(), files)

    def test_a_stray_xoff_does_not_hang_the_transfer(self):
        def line(data):
            return data + b"\x13" if data.startswith(b"\x01%\"Y") else data  # After the name's ACK.

        files = {"A": b"a"}
        self.write(files)
        self.assertEqual(self.transfer(files, line=line, prepare=obey_xoff), ((0, "complete A\n", ""),) * 2)
        self.assertEqual(self.received(), files)

    def test_a_batch_gets_through_stray_xoffs_in_either_direction(self):
        rng = random.Random(8)
        chosen, count = set(rng.sample(range(12), 6)), 0

        def line(data):
            nonlocal count
            at = rng.randrange(len(data))
            count += 1
            return data[:at] + b"\x13" + data[at:] if count - 1 in chosen else data

        files = {"A": rng.randbytes(1000)}
        self.write(files)
        self.assertEqual(self.transfer(files, line=line, prepare=obey_xoff), ((0, "complete A\n", ""),) * 2)
        self.assertEqual(self.received(), files)

    def test_a_large_file_in_the_longest_packets(self):
        files = {"DISK.IMG": random.Random(2).randbytes(20_000_000) + bytes(20_000_000)}
        self.write(files)
        self.assertEqual(self.transfer(files, ["-8", "-l", "9024"]), ((0, "complete DISK.IMG\n", ""),) * 2)
        self.assertTrue(self.received() == files)

    def test_a_cut_line_leaves_a_partial_file(self):
        carried = 0

        def line(data):
            nonlocal carried
            carried += len(data)
            return data if carried < 3000 else b""

        contents = random.Random(3).randbytes(10_000)
        self.write({"A": contents})
        sender, receiver = self.transfer(["A"], ["-r", "2"], line)
        self.assertEqual(sender, (1, "interrupted A\n", "stopped: too many retries\n"))
        self.assertEqual(receiver, (1, "interrupted A.partial\n", "stopped: too many retries\n"))
        [(name, part)] = self.received().items()
        self.assertEqual(name, "A.partial")
        self.assertTrue(part and contents.startswith(part))

    def test_a_full_disk_interrupts_the_file_at_both_ends(self):
        def limit_files():
            signal.signal(signal.SIGXFSZ, signal.SIG_IGN)
            resource.setrlimit(resource.RLIMIT_FSIZE, (999, 999))

        self.write({"A": random.Random(4).randbytes(1000)})
        sender, receiver = self.transfer(["A"], preexec_fn=limit_files)
        self.assertEqual(sender, (1, "interrupted A\n", "stopped: the other end stopped: canceled\n"))
        self.assertEqual(receiver[:2], (1, "interrupted A.partial\n"))

    def test_files_that_cannot_be_sent_do_not_stop_the_batch(self):
        (self.folder / "FOLDER").mkdir()
        self.write({"NO" * 15: b"long", "B": b"b"})
        sender, receiver = self.transfer(["MISSING", "FOLDER", "NO" * 15, "B"], ["-l", "20"])
        self.assertEqual(sender[:2], (1, "interrupted FOLDER\ncomplete B\n"))
        self.assertIn("the name doesn't fit in a packet", sender[2])
        self.assertEqual(receiver, (1, "interrupted FOLDER.partial\ncomplete B\n", ""))

    def test_nothing_is_overwritten(self):
        self.fill_inbox({"A": b"old"})
        self.write({"A": b"new"})
        self.transfer(["A"])
        self.assertEqual(self.received(), {"A": b"old", "A.1": b"new"})

    def test_a_partial_file_is_not_overwritten_either(self):
        earlier = {"A": b"old", "A.1.partial": b"ol"}
        self.fill_inbox(earlier)
        self.write({"A": b"new"})
        self.transfer(["A"])
        self.assertEqual(self.received(), {**earlier, "A.1": b"new"})

    def test_a_file_that_appears_during_the_transfer_is_not_overwritten(self):
        def line(data):
            if (self.inbox / "A.partial").exists() and not (self.inbox / "A").exists():
                self.fill_inbox({"A": b"notes"})
            return data

        self.write({"A": b"new"})
        _, receiver = self.transfer(["A"], line=line)
        self.assertEqual(self.received(), {"A": b"notes", "A.1": b"new"})
        self.assertEqual(receiver, (0, "complete A.1\n", ""))

    def test_nothing_in_the_folder_is_replaced_whatever_it_is_and_whenever_it_came(self):
        rng = random.Random(9)
        makers = [lambda path: path.write_bytes(b"old"), lambda path: path.symlink_to("gone"), Path.mkdir]
        files = {f"N{number}": b"N%d" % number for number in range(10, 50)}  # Each holds its own name.
        others = {}

        def put_something_in_the_way(name):
            path = self.inbox / (name + rng.choice(["", "", ".1", ".partial", ".1.partial"]))
            if not os.path.lexists(path):
                rng.choice(makers)(path)
                others[path] = path.lstat()[:2]  # Its kind and its inode.

        def line(data):
            if data[3:4] in (b"F", b"D"):  # The receiver is waiting for this packet.
                put_something_in_the_way(data[4:7].decode())
            return data

        self.write(files)
        _, (code, output, errors) = self.transfer(files, ["-r", "0", "-t", "90"], line)
        self.assertEqual((code, errors), (0, ""))
        self.assertEqual({path: path.lstat()[:2] for path in others}, others)
        saved = [self.inbox / report.removeprefix("complete ") for report in output.splitlines()]
        self.assertEqual([path.read_bytes() for path in saved], list(files.values()))
        self.assertEqual(set(self.inbox.iterdir()), {*others, *saved})

    def test_a_batch_that_is_run_again_skips_what_is_there_and_the_sender_ignores_the_option(self):
        earlier = {"A": b"old", "EMPTY": b"old too"}
        self.fill_inbox(earlier)
        files = {"A": random.Random(10).randbytes(100_000), "EMPTY": b"", "B": bytes(range(256))}
        self.write(files)
        sender, receiver = self.transfer(files, ["-s"])
        self.assertEqual(sender, (1, "interrupted A\ncomplete EMPTY\ncomplete B\n", ""))
        self.assertEqual(receiver, (0, "skipped A\nskipped EMPTY\ncomplete B\n", ""))
        self.assertEqual(self.received(), {**earlier, "B": files["B"]})

    def test_a_name_is_made_safe_and_cut_to_199_bytes(self):
        files = {"-a-b": b"1", ".a.b": b"2", "a b\x1b$": b"3", "N" * 250: b"4"}
        self.write(files)
        self.transfer([f"./{name}" for name in files], ["-l", "1000"])
        self.assertEqual(self.received(), {"_a-b": b"1", "_a.b": b"2", "a_b__": b"3", "N" * 199: b"4"})


class CommandLine(ToolTest):
    def test_a_bad_setting_is_refused(self):
        for options in (["-l", "19"], ["-l", "9025"], ["-m", "13"], ["-t", "x"], ["-7", "-8"]):
            process, _ = self.start(options, "receive", ["inbox"])
            self.assertEqual(self.result(process)[0], 2)

    def test_an_unknown_choice_of_copies_prints_the_usage(self):
        process, _ = self.start(["-c", "sometimes"], "receive", ["inbox"])
        code, output, errors = self.result(process)
        self.assertEqual((code, output), (2, ""))
        self.assertRegex(errors, r"\Ausage: rescue")

    def test_a_port_that_is_missing_or_a_plain_file_is_named_with_the_reason(self):
        self.write({"plain": b""})
        for port, code in (("missing", errno.ENOENT), ("plain", errno.ENOTTY)):
            process = self.launch([RESCUE, "receive", port, "inbox"])
            self.assertEqual(self.result(process), (1, "", f"{port}: {os.strerror(code)}\n"))
        self.assertEqual(sorted(os.listdir(self.folder)), ["inbox", "plain"])
        self.assertEqual((self.received(), (self.folder / "plain").read_bytes()), ({}, b""))

    def test_a_missing_folder_is_named_with_the_reason(self):
        process, far = self.start([], "receive", ["missing"])
        self.assertEqual(self.result(process), (1, "", f"missing: {os.strerror(errno.ENOENT)}\n"))
        self.assertEqual((os.listdir(self.folder), self.received()), (["inbox"], {}))
        self.assertFalse(select.select([far], [], [], 0.1)[0], "the tool sent something")


class EchoingLine(ToolTest):
    def test_a_file_arrives_though_the_receiver_hears_its_own_bytes_among_the_senders(self):
        contents = random.Random(11).randbytes(100)
        self.write({"A": contents})
        for name, options in (("A", []), ("A.1", ["-p"]), ("A.2", ["-c", "always"])):
            with self.subTest(options=options):
                receiver, right = self.start(["-t", "3", *options], "receive", ["inbox"])
                sender, left = self.start(["-t", "3", *options], "send", ["A"])
                deadline = time.monotonic() + TIME_LIMIT
                while (sender.poll() is None or receiver.poll() is None) and time.monotonic() < deadline:
                    time.sleep(1 / 120)
                    for end in select.select([left, right], [], [], 0)[0]:
                        byte = os.read(end, 1)
                        for hearer in {right, left} if end == right else {right}:
                            os.write(hearer, byte)
                self.assertEqual(self.result(sender), (0, "complete A\n", ""))
                self.assertEqual(self.result(receiver)[:2], (0, f"complete {name}\n"))
                self.assertEqual(self.received()[name], contents)


class PortModes(ToolTest):
    def input_flags_left(self, flags):
        """Returns what's left of these input flags once the tool has set up its port."""
        def set_flags(far, near):
            termios.tcsetattr(near, termios.TCSANOW, [flags, *termios.tcgetattr(near)[1:]])

        _, far = self.start([], "send", ["A"], set_flags)
        select.select([far], [], [], TIME_LIMIT)
        return termios.tcgetattr(far)[0]

    def test_parity_is_still_checked(self):
        self.assertEqual(self.input_flags_left(termios.INPCK), termios.INPCK)

    def test_parity_checks_and_flow_control_are_kept_and_nothing_that_changes_a_good_byte(self):
        kept = "INPCK IGNPAR IXON IXOFF IXANY".split()
        for name in kept + "ISTRIP PARMRK INLCR IGNCR ICRNL BRKINT".split():
            with self.subTest(name):
                flag = getattr(termios, name)
                self.assertEqual(self.input_flags_left(flag), flag if name in kept else 0)


class OneEnd(ToolTest):
    """The far end is gone, so the tool has to give up by itself, within a few seconds."""

    def assert_gives_up(self, process, message="too many retries", meanwhile=lambda: time.sleep(0.1)):
        deadline = time.monotonic() + 30
        while process.poll() is None and time.monotonic() < deadline:
            meanwhile()
        self.assertIsNotNone(process.poll(), "it's still waiting")
        self.assertEqual(self.result(process), (1, "", f"stopped: {message}\n"))

    def test_stray_bytes_do_not_hold_off_the_timeout(self):
        def hiss():
            os.write(far, b"\xff")
            time.sleep(0.4)

        process, far = self.start(["-r", "1"], "receive", ["inbox"])
        self.assert_gives_up(process, meanwhile=hiss)

    def test_no_noise_holds_off_the_timeout_at_either_end(self):
        rng = random.Random(7)
        noise = [byte for byte in range(256) if byte not in (1, 13)]

        def hiss():
            os.write(far, bytes([rng.choice(noise)]))
            time.sleep(pause)

        # After a mark, quick noise can't be told from a long packet.
        for command in ("send", "receive"):
            for start, pause in ((b"", 0.01), (b"", 0.7), (b"\x01~!Dcut short", 0.7)):
                with self.subTest(command=command, start=start, pause=pause):
                    process, far = self.start(["-r", "1"], command, ["inbox"])
                    select.select([far], [], [], TIME_LIMIT)
                    os.write(far, start)
                    self.assert_gives_up(process, meanwhile=hiss)

    def test_either_end_gives_up_whatever_holds_its_output(self):
        def send_xoff(far, near):
            obey_xoff(far, near)
            os.write(far, b"\x13")

        def fill(far, near):
            os.set_blocking(near, False)
            for _ in range(3):  # The terminal makes more room as it moves the bytes along.
                with contextlib.suppress(BlockingIOError):
                    while True:
                        os.write(near, b"x")
                time.sleep(0.2)

        for command in ("send", "receive"):
            for prepare, message in ((send_xoff, "too many retries"), (fill, "the port was lost")):
                with self.subTest(command=command, prepare=prepare.__name__):
                    process, _ = self.start(["-r", "1"], command, ["inbox"], prepare)
                    self.assert_gives_up(process, message)
