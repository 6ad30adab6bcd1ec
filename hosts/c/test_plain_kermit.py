"""Runs the built tool against a plain Kermit, which shares no code with the library."""

import itertools
import os
import random
import re
import select
import shutil
import time

from harness import TIME_LIMIT, ToolTest

CONTENTS = bytes(range(256)) * 8 + b" " * 300 + b"#&~!%`\r\n\n\r" + b"\x8d" * 5
WARNING = ("warning: eighth bits may be lost. Turn on the old Kermit's eighth-bit prefix, "
           "or use -8 if the line carries all eight bits.\n")
ADVICE = "note: asking for packets twice. If the old Kermit gives up, raise its retry limit.\n"
REPLACED = "replaced by another file during the transfer"


def chars(*numbers):
    return bytes(32 + number for number in numbers)


def block_check(body, kind):
    total, crc = sum(body), 0
    for byte in body:
        for nibble in (byte & 15, byte >> 4):
            crc = (crc >> 4) ^ (((crc ^ nibble) & 15) * 0o10201)
    return {
        1: chars((total + ((total & 192) >> 6)) & 63),
        2: chars((total >> 6) & 63, total & 63),
        3: chars(crc >> 12, (crc >> 6) & 63, crc & 63),
    }[kind]


def decode(field):
    """Reads a field whose prefixes are the usual #, & and ~."""
    decoded = b""
    for count, high, quoted, bare in re.findall(rb"(?:~(.))?(&)?(?:#(.)|(.))", field):
        byte = bare[0] if bare else quoted[0] ^ 64 if 63 <= quoted[0] <= 95 else quoted[0]
        decoded += bytes([byte | (128 if high else 0)]) * (count[0] - 32 if count else 1)
    return decoded


def encode(contents):
    """Writes a field with ! for control characters and % for the eighth bit."""
    field = b""
    for byte in contents:
        low = byte & 127
        field += b"%" * (byte >> 7)
        field += b"!%c" % (low ^ 64) if low < 32 or low == 127 else b"!" * (low in b"!%") + bytes([low])
    return field


class KermitTest(ToolTest):
    """Plays the plain Kermit."""

    check, unread = 1, b""

    def packet(self, sequence, kind, field=b""):
        body = chars(len(field) + 2 + self.check, sequence % 64) + kind + field
        return b"\x01" + body + block_check(body, self.check) + b"\r"

    def put(self, sequence, kind, field=b""):
        os.write(self.port, self.packet(sequence, kind, field))

    def hang_up(self):
        """Closes the port, so that a finished receiver doesn't wait for a repeat."""
        with open(os.devnull) as nothing:
            os.dup2(nothing.fileno(), self.port)

    def get(self):
        """Returns the next packet's sequence number, kind, field and length."""
        while b"\r" not in self.unread:
            self.assertTrue(select.select([self.port], [], [], TIME_LIMIT)[0])
            self.unread += os.read(self.port, 65536)
        line, self.unread = self.unread.split(b"\r", 1)
        self.assertRegex(line, rb"\A\x01[ -~]+\Z")
        body, check = line[1:-self.check], line[-self.check:]
        self.assertEqual(check, block_check(body, self.check))
        if body[0] == 32:
            self.assertEqual(body[5:6], block_check(body[:5], 1))
            self.assertEqual(body[3:5], chars(*divmod(len(body) - 6 + self.check, 95)))
        else:
            self.assertEqual(body[0] - 32, len(line) - 2)
        return body[1] - 32, body[2:3], body[6 if body[0] == 32 else 3:], len(line) - 2

    def deliver(self, sequence, kind, field=b""):
        """Sends a packet until it's acknowledged."""
        self.put(sequence, kind, field)
        while (answer := self.get()[:2]) != (sequence, b"Y"):
            self.assertNotEqual(answer[1], b"E")
            if answer[1] == b"N":
                self.put(sequence, kind, field)

    def finish_a_batch(self, options):
        """Returns the tool's process, once it has acknowledged the batch's end, which is packet 1."""
        receiver, self.port = self.start(options, "receive", ["inbox"])
        self.deliver(0, b"S", b"p! @-#Y1")
        self.deliver(1, b"B")
        return receiver


class PlainKermit(KermitTest):
    def test_it_receives_long_packets_from_the_tool(self):
        self.write({"A": CONTENTS})
        sender, self.port = self.start(["-t", "90", "-l", "1000"], "send", ["A"])
        self.assertEqual(self.get()[:2], (0, b"S"))
        self.put(0, b"Y", b"~z @-#Y3~\"!" + chars(2, 10))
        self.check = 3

        packets = []
        while not packets or packets[-1][1] != b"B":
            packets.append(self.get())
            self.put(packets[-1][0], b"Y")

        sequences, kinds, fields, lengths = zip(*packets)
        self.assertEqual(list(sequences), list(range(1, len(packets) + 1)))
        self.assertRegex(b"".join(kinds), rb"\AFD+ZB\Z")
        self.assertEqual(b"".join(map(decode, fields)), b"A" + CONTENTS)
        self.assertEqual(max(lengths), 200)
        self.assertEqual(self.result(sender), (0, "complete A\n", ""))

    def test_its_long_packets_are_accepted_only_on_request(self):
        for options, answer in (([], b"~z @-#&3~!0"), (["-l", "1000"], b"~z @-#&3~#0!*R")):
            _, self.port = self.start(["-t", "90", *options], "receive", ["inbox"])
            self.put(0, b"S", b"~% @-#Y3~\"!*R")
            self.assertEqual(self.get()[:3], (0, b"Y", answer))

    def test_it_is_offered_no_additions_on_request(self):
        _, self.port = self.start(["-t", "10", "-p"], "send", ["A"])
        self.assertEqual(self.get()[:3], (0, b"S", b"~* @-#&3~ "))

    def test_it_is_answered_with_no_additions_on_request_even_if_it_offers_them(self):
        for offer in (b"p! @-#Y1", b"p! @-#Y1 !P"):
            _, self.port = self.start(["-t", "90", "-p"], "receive", ["inbox"])
            self.put(0, b"S", offer)
            self.assertEqual(self.get()[:3], (0, b"Y", b"~z @-#&1  "))

    def answer_to_slow(self, packet):
        """Opens a transfer, and then sends a packet that takes longer than the timeout to arrive."""
        _, self.port = self.start(["-t", "90"], "receive", ["inbox"])
        self.put(0, b"S", b"~# @-#")  # A timeout of 3 seconds.
        self.assertEqual(self.get()[:2], (0, b"Y"))
        for byte in packet:
            self.assertFalse(select.select([self.port], [], [], 0.1)[0], "the tool cut in")  # As at 110 baud.
            os.write(self.port, bytes([byte]))
        return self.get()[:2]

    def test_its_packet_may_take_longer_than_the_timeout_on_a_slow_line(self):
        self.assertEqual(self.answer_to_slow(self.packet(1, b"F", b"N" * 40)), (1, b"Y"))

    def test_its_slow_packet_is_heard_out_even_if_the_mark_is_lost(self):
        self.assertEqual(self.answer_to_slow(self.packet(1, b"F", b"N" * 40)[1:]), (0, b"N"))

    def test_its_repeat_of_the_last_packet_is_answered_though_the_timeouts_differ(self):
        receiver, self.port = self.start(["-t", "90"], "receive", ["inbox"])
        self.put(0, b"S", b"~\" @-#")  # The tool is asked to wait only 2 seconds.
        self.get()
        self.put(1, b"B")
        self.assertEqual(self.get()[:2], (1, b"Y"))  # Say that the line loses this.
        time.sleep(5)
        self.assertIsNone(receiver.poll(), "the tool has left")
        self.put(1, b"B")
        self.assertEqual(self.get()[:2], (1, b"Y"))

    def test_it_sends_each_packet_twice_with_its_own_prefixes_and_an_unsafe_name(self):
        receiver, self.port = self.start(["-t", "90", "-l", "1000"], "receive", ["inbox"])
        self.put(0, b"S", b"~\" @-!%2")
        self.assertEqual(self.get()[:3], (0, b"Y", b"~z @-#Y2 #0!*R"))
        self.check = 2

        pieces = [(b"D", encode(CONTENTS[at:at + 30])) for at in range(0, len(CONTENTS), 30)]
        packets = [(b"F", b"../DK0:A.MAC"), *pieces, (b"Z", b""), (b"B", b"")]
        for sequence, (kind, field) in enumerate(packets, 1):
            for _ in range(2):
                self.put(sequence, kind, field)
                while (answer := self.get())[1] == b"N":  # On a busy machine, the tool may time out.
                    pass
                self.assertEqual(answer[:3], (sequence % 64, b"Y", b""))

        self.hang_up()
        self.assertEqual(self.result(receiver), (0, "complete _._DK0_A.MAC\n", ""))
        self.assertEqual(self.received(), {"_._DK0_A.MAC": CONTENTS})

    def send_to_tool(self, offer, packets, options=()):
        """Sends each packet once the last has been answered, and returns the tool's process."""
        receiver, self.port = self.start(["-t", "90", *options], "receive", ["inbox"])
        for sequence, (kind, field) in enumerate([(b"S", offer), *packets]):
            self.put(sequence, kind, field)
            while self.get()[1] == b"N":  # On a busy machine, the tool may time out.
                pass
        return receiver

    def test_its_data_after_a_complete_file_stops_the_tool(self):
        receiver = self.send_to_tool(b"p! @-#Y1", [(b"F", b"A"), (b"D", b"one"), (b"Z", b""), (b"D", b"two")])
        self.assertEqual(self.result(receiver), (1, "complete A\n", "stopped: unexpected packet\n"))
        self.assertEqual(self.received(), {"A": b"one"})

    def test_its_error_at_the_end_of_the_batch_is_reported_though_every_file_is_complete(self):
        self.write({"A": b"one"})
        sender, self.port = self.start(["-t", "90"], "send", ["A"])
        for sequence, field in enumerate([b"pz @-#Y1", b"", b"", b""]):
            self.get()
            self.put(sequence, b"Y", field)
        self.assertEqual(self.get()[:2], (4, b"B"))
        self.put(4, b"E", b"halted")
        self.assertEqual(self.result(sender), (0, "complete A\n", "stopped: the other end stopped: halted\n"))

    def assert_menu(self, options, offer, field, stored, errors):
        """Sends two files, the first with this data field, and checks all that the tool does."""
        packets = [(b"F", b"MENU.TXT"), (b"D", field), (b"Z", b""), (b"F", b"B.TXT"), (b"D", b"plain"), (b"Z", b"")]
        receiver = self.send_to_tool(offer, [*packets, (b"B", b"")], options)
        self.hang_up()
        self.assertEqual(self.result(receiver), (0, "complete MENU.TXT\ncomplete B.TXT\n", errors))
        self.assertEqual(self.received(), {"MENU.TXT": stored, "B.TXT": b"plain"})
        self.start_afresh()

    def test_its_eighth_bits_are_not_lost_without_a_warning(self):
        stripped = bytes(byte & 127 for byte in self.packet(2, b"D", b"caf\xc3\xa9"))
        self.assertEqual(stripped, self.packet(2, b"D", b"cafC)"))
        for offer in (b"p! @-#N1", b"p! @-#"):
            self.assert_menu([], offer, b"cafC)", b"cafC)", WARNING)

    def test_its_eighth_bits_need_no_warning_with_a_prefix_or_an_eight_bit_line(self):
        self.assert_menu([], b"p! @-#Y1", b"caf&C&)", b"caf\xc3\xa9", "")
        self.assert_menu(["-8"], b"p! @-#N1", b"caf\xc3\xa9", b"caf\xc3\xa9", "")

    def test_there_is_a_warning_just_when_a_prefix_was_asked_for_and_not_agreed(self):
        prefixes = bytes([*range(33, 63), *range(96, 127)])
        for options, control, choice in itertools.product(([], ["-7"], ["-8"]), b"#&", range(32, 127)):
            asked = choice if choice in prefixes else None if options == ["-8"] else ord("&")
            is_agreed = choice in prefixes + b"Y" and asked not in (control, ord("#"))
            offer = b"pz @-%c%c1" % (control, choice)
            with self.subTest(options=options, offer=offer):
                receiver = self.send_to_tool(offer, [(b"F", b"A"), (b"Z", b""), (b"B", b"")], options)
                self.hang_up()
                self.assertEqual(self.result(receiver), (0, "complete A\n", WARNING if asked and not is_agreed else ""))
            self.start_afresh()

    def converse(self, options, script):
        """Sends each packet of a script and checks its answer, and returns the tool's result."""
        receiver, self.port = self.start(["-t", "90", *options], "receive", ["inbox"])
        for packet, sequence, answer in script:
            os.write(self.port, packet)
            self.assertEqual(self.get()[:2], (sequence, answer))
        self.hang_up()
        return self.result(receiver)

    def answered(self, answers, sequence, kind, field=b""):
        """Returns a script that sends one packet for each letter of `answers`."""
        return [(self.packet(sequence, kind, field), sequence, bytes([answer])) for answer in answers]

    def damaged(self, sequence):
        return [(self.packet(sequence, b"D", b"two").replace(b"two", b"twp"), sequence, b"N")]

    def noisy_start(self):
        offer = b"pz @-#Y1"  # Its long timeout keeps the tool from cutting in on a busy machine.
        return (self.answered(b"Y", 0, b"S", offer) + self.answered(b"Y", 1, b"F", b"A")
                + self.answered(b"Y", 2, b"D", b"one") + self.damaged(3))

    def test_its_packets_are_compared_after_damage_and_the_user_is_told(self):
        script = (self.noisy_start() + self.answered(b"N", 3, b"D", b"uvo") + self.answered(b"NYY", 3, b"D", b"two")
                  + self.answered(b"NY", 4, b"Z") + self.answered(b"NY", 5, b"B"))
        for options, name in (([], "A"), (["-c", "auto"], "A.1")):
            warning = f"warning: {name}: damaged packets 2, taken on one copy 2\n"
            self.assertEqual(self.converse(options, script), (0, f"complete {name}\n", ADVICE + warning))
            self.assertEqual(self.received()[name], b"onetwo")

    def test_its_damage_is_only_reported_with_never(self):
        script = (self.noisy_start() + self.answered(b"Y", 3, b"D", b"uvo") + self.answered(b"YYY", 3, b"D", b"two")
                  + self.answered(b"YY", 4, b"Z") + self.answered(b"YY", 5, b"B"))
        warning = "warning: A: damaged packets 1, taken on one copy 4\n"
        self.assertEqual(self.converse(["-c", "never"], script), (0, "complete A\n", warning))
        self.assertEqual(self.received(), {"A": b"oneuvo"})

    def test_its_interrupted_file_gets_no_warning(self):
        script = self.noisy_start() + self.answered(b"NY", 3, b"Z", b"D") + self.answered(b"NY", 4, b"B")
        self.assertEqual(self.converse([], script), (1, "interrupted A.partial\n", ADVICE))

    def test_its_packets_all_need_two_copies_with_always_even_without_the_additions(self):
        script = (self.answered(b"NY", 0, b"S", b"pz @-#Y1") + self.answered(b"NY", 1, b"F", b"A") + self.damaged(2)
                  + self.answered(b"NY", 2, b"D", b"one") + self.answered(b"NY", 3, b"Z") + self.answered(b"NY", 4, b"B"))
        for options in ([], ["-p"]):
            self.assertEqual(self.converse([*options, "-c", "always"], script), (0, "complete A\n", ADVICE))
            self.assertEqual(self.received(), {"A": b"one"})
            self.start_afresh()

    def send_files(self, options, files, obeys_x=True):
        """Sends a batch of names, each with its data and ending. Returns the tool's result, and what got an X."""
        receiver = self.send_to_tool(b"pz @-#Y1", [], options)
        sequences, declined = itertools.count(1), []

        def is_declined(kind, field=b""):
            sequence = next(sequences)
            self.put(sequence, kind, field)
            answer = self.get()[:3]
            self.assertIn(answer, [(sequence, b"Y", b""), (sequence, b"Y", b"X")])
            declined.extend([kind + field] if answer[2] else [])
            return bool(answer[2])

        for name, data, ending in files:
            is_declined(b"F", name)
            if data and is_declined(b"D", data) and obeys_x:
                ending = b"D"
            is_declined(b"Z", ending)
        is_declined(b"B")
        self.hang_up()
        return self.result(receiver), declined

    def test_its_file_is_skipped_on_request_if_its_safe_name_is_taken(self):
        earlier, batch = {"A_1": b"old", "B.partial": b"part"}, [(b"A;1", b"new", b""), (b"B", b"b", b"")]
        self.fill_inbox(earlier)
        self.assertEqual(self.send_files(["-s"], batch), ((0, "skipped A_1\ncomplete B\n", ""), [b"Dnew"]))
        self.assertEqual(self.received(), {**earlier, "B": b"b"})

        self.start_afresh()
        self.fill_inbox(earlier)
        self.assertEqual(self.send_files([], batch), ((0, "complete A_1.1\ncomplete B\n", ""), []))
        self.assertEqual(self.received(), {**earlier, "A_1.1": b"new", "B": b"b"})

    def test_its_line_goes_dead_in_a_skipped_file(self):
        earlier = {"A_1": b"old", "B.partial": b"part"}
        self.fill_inbox(earlier)
        receiver = self.send_to_tool(b"p! @-#Y1", [(b"F", b"A;1")], ["-s", "-r", "3"])
        self.put(2, b"D", b"new")
        while (answer := self.get())[1] == b"N":  # On a busy machine, the tool may time out.
            pass
        self.assertEqual(answer[:3], (2, b"Y", b"X"))
        self.assertEqual(self.result(receiver), (1, "skipped A_1\n", "stopped: too many retries\n"))
        self.assertEqual(self.received(), earlier)

    def test_its_skipped_file_with_a_plain_ending_leaves_an_interrupted_one_alone(self):
        for data, declined in ((b"", []), (b"new", [b"Dnew", b"Z"])):
            self.fill_inbox({"A": b"old"})
            batch = [(b"B", b"b", b"D"), (b"A", data, b""), (b"C", b"c", b"")]
            self.assertEqual(self.send_files(["-s"], batch, obeys_x=False),
                             ((1, "interrupted B.partial\nskipped A\ncomplete C\n", ""), declined))
            self.assertEqual(self.received(), {"A": b"old", "B.partial": b"b", "C": b"c"})
            self.start_afresh()

    def test_its_name_is_taken_by_a_folder_or_a_broken_link_but_not_an_earlier_file_of_the_batch(self):
        (self.inbox / "FOLDER").mkdir()
        (self.inbox / "LINK").symlink_to("gone")
        batch = [(name, name, b"") for name in (b"FOLDER", b"LINK", b"A;1", b"A:1")]
        report = "skipped FOLDER\nskipped LINK\ncomplete A_1\ncomplete A_1.1\n"
        self.assertEqual(self.send_files(["-s"], batch)[0], (0, report, ""))
        self.assertEqual(sorted(os.listdir(self.inbox)), ["A_1", "A_1.1", "FOLDER", "LINK"])
        self.assertEqual((self.inbox / "A_1").read_bytes(), b"A;1")

    def assert_rescues(self, options, files, report, folder):
        """Sends a batch of names and contents, and checks what the tool prints and leaves in the folder."""
        result, _ = self.send_files(options, [(name, contents, b"") for name, contents in files])
        self.assertEqual((result, self.received()), ((0, report, ""), folder))

    def test_its_files_with_one_safe_name_all_arrive_and_a_rerun_skips_only_the_first(self):
        batch, folder = [(b"A+B", b"first"), (b"A$B", b"second")], {"A_B": b"first", "A_B.1": b"second"}
        self.assert_rescues(["-s"], batch, "complete A_B\ncomplete A_B.1\n", folder)
        self.assert_rescues(["-s"], batch, "skipped A_B\ncomplete A_B.2\n", {**folder, "A_B.2": b"second"})

        self.start_afresh()
        self.fill_inbox({"A_B": b"first"})
        self.assert_rescues(["-s"], [*batch, (b"A_B.1", b"third")], "skipped A_B\ncomplete A_B.1\ncomplete A_B.1.1\n",
                            {**folder, "A_B.1.1": b"third"})

    def test_its_complete_file_is_not_numbered_for_a_leftover_partial_one(self):
        batch = [(b"LS", b"ls"), (b"LS.1", b"manual")]
        folder = {"LS.partial": b"l", "LS": b"ls", "LS.1": b"manual"}
        for options in ([], ["-s"]):
            self.start_afresh()
            self.fill_inbox({"LS.partial": b"l"})
            self.assert_rescues(options, batch, "complete LS\ncomplete LS.1\n", folder)
            self.assert_rescues(["-s"], batch, "skipped LS\nskipped LS.1\n", folder)

    def test_its_interrupted_file_is_numbered_for_a_leftover_partial_one(self):
        self.fill_inbox({"LS.partial": b"l"})
        receiver = self.send_to_tool(b"pz @-#Y1", [(b"F", b"LS"), (b"D", b"ls")], ["-s"])
        self.hang_up()
        self.assertEqual(self.result(receiver)[:2], (1, "interrupted LS.1.partial\n"))
        self.assertEqual(self.received(), {"LS.partial": b"l", "LS.1.partial": b"ls"})

    def test_whatever_its_names_only_the_first_file_for_a_name_that_was_already_there_is_skipped(self):
        rng = random.Random(12)
        names = [stem + number + end for stem in ("A_B", "C") for number in ("", ".1", ".2", ".1.1")
                 for end in ("", "", ".partial")]

        for run in range(200):
            self.start_afresh()
            folder = {name: b"old" for name in rng.sample(names, rng.choice([0, 0, 2, 6]))}
            self.fill_inbox(folder)
            options = rng.choice([[], ["-s"], ["-s"]])
            skippable, batch, report = set(folder) if options else set(), [], ""
            for count, name in enumerate(rng.choices(names, k=10)):
                contents, ending = b"%d" % count, rng.choice([b"", b"", b"D"])
                batch.append((name.replace("_", rng.choice("_+$")).encode(), contents, ending))
                free = [each for each in [name, *(f"{name}.{n}" for n in range(1, 20))] if each not in folder]
                if name in skippable:
                    skippable.remove(name)
                    report += f"skipped {name}\n"
                    continue
                saved = next(f"{each}.partial" for each in free if f"{each}.partial" not in folder) if ending else free[0]
                folder[saved] = contents
                report += f"{'interrupted' if ending else 'complete'} {saved}\n"

            result, _ = self.send_files(options, batch)
            self.assertEqual((result, self.received()), ((int("interrupted" in report), report, ""), folder), run)

    def test_its_skipped_file_gets_no_warning(self):
        self.fill_inbox({"A": b"old"})
        script = (self.answered(b"Y", 0, b"S", b"pz @-#Y1") + self.answered(b"Y", 1, b"F", b"A") + self.damaged(2)
                  + self.answered(b"NY", 2, b"Z") + self.answered(b"NY", 3, b"B"))
        self.assertEqual(self.converse(["-s"], script), (0, "skipped A\n", ADVICE))
        self.assertEqual(self.received(), {"A": b"old"})


class BatchAfterBatch(KermitTest):
    def test_a_finished_tool_leaves_in_time_for_the_next_batch(self):
        first = self.finish_a_batch(["-t", "10"])
        ended = time.monotonic()
        for offered in (0, 10):
            time.sleep(max(0, ended + offered - time.monotonic()))
            self.put(0, b"S", b"p! @-#Y1")
        self.assertEqual(first.wait(ended + 12 - time.monotonic()), 0)

        second = self.launch(first.args)
        time.sleep(ended + 20 - time.monotonic())
        for sequence, (kind, field) in enumerate([(b"S", b"p! @-#Y1"), (b"F", b"B"), (b"D", b"b"), (b"Z", b""), (b"B", b"")]):
            self.deliver(sequence, kind, field)
        self.assertLess(time.monotonic() - ended, 35)
        self.hang_up()
        self.assertEqual((self.result(second), self.received()), ((0, "complete B\n", ""), {"B": b"b"}))

    def test_a_finished_tool_answers_a_repeat_after_ten_seconds(self):
        self.finish_a_batch(["-t", "10"])
        time.sleep(10)
        self.put(1, b"B")
        self.assertEqual(self.get()[:2], (1, b"Y"))


class FinishedTool(KermitTest):
    def test_its_wait_runs_from_the_last_repeat_even_a_damaged_one_whatever_else_comes(self):
        rng = random.Random(13)
        repeat, echo = self.packet(1, b"B"), self.packet(1, b"Y")

        def chatter(seconds):
            end = time.monotonic() + seconds
            while time.monotonic() < end and receiver.poll() is None:
                offer = self.packet(0, b"S", b"p! @-#Y3~"[:rng.randrange(10)])
                os.write(self.port, rng.choice([offer, offer[:-2] + b"~\r", echo, self.packet(0, b"N"), b"$ \r\n"]))
                time.sleep(rng.uniform(0.01, 0.2))

        for first_repeat in (repeat, repeat[:-2] + b"~\r"):
            receiver = self.finish_a_batch(["-t", "4", "-r", "3"])  # It waits 5 seconds.
            for packet in (first_repeat, repeat):
                chatter(3)
                self.assertIsNone(receiver.poll(), "the tool has left")
                os.write(self.port, packet)
                if packet == repeat:
                    self.assertEqual(self.get()[:2], (1, b"Y"))
            chatter(7)
            self.assertEqual(receiver.poll(), 0)


class MeddledWith(KermitTest):
    """Something else changes A.partial while it's being received."""

    def begin_file(self, data):
        receiver, self.port = self.start(["-t", "90"], "receive", ["inbox"])
        for sequence, (kind, field) in enumerate([(b"S", b"pz @-#Y1"), (b"F", b"A"), (b"D", data)]):
            self.deliver(sequence, kind, field)
        return receiver

    def assert_ending_is_refused(self, receiver, reason):
        self.deliver(3, b"D", b"two")
        self.put(4, b"Z")
        self.assertEqual(self.get()[1], b"E")
        self.assertEqual(self.result(receiver), (1, "interrupted A.partial\n", f"A.partial: {reason}\nstopped: canceled\n"))

    def test_a_copy_in_its_place_is_not_the_complete_file(self):
        receiver = self.begin_file(b"one")
        os.replace(shutil.copy(self.inbox / "A.partial", self.folder), self.inbox / "A.partial")
        self.assert_ending_is_refused(receiver, REPLACED)
        self.assertEqual(self.received(), {"A.partial": b"one"})

    def test_another_run_that_takes_its_name_is_unharmed(self):
        first, first_port = self.begin_file(b"one"), self.port
        (self.inbox / "A.partial").rename(self.folder / "moved")
        second = self.begin_file(b"other")
        self.port, second_port = first_port, self.port
        self.assert_ending_is_refused(first, REPLACED)

        self.port = second_port
        self.deliver(3, b"Z")
        self.deliver(4, b"B")
        self.hang_up()
        self.assertEqual((self.result(second), self.received()), ((0, "complete A\n", ""), {"A": b"other"}))

    def test_whatever_is_done_to_its_name_it_is_complete_just_if_the_name_is_its_own_again(self):
        rng = random.Random(14)
        replacements = {
            "nothing": lambda: None,
            "a copy": lambda: shutil.copy2(moved, partial),
            "the same bytes as the whole file": lambda: partial.write_bytes(b"onetwo"),
            "a symbolic link to it": lambda: partial.symlink_to(moved),
            "a folder": lambda: partial.mkdir(),
            "a pipe": lambda: os.mkfifo(partial),
            "itself": lambda: os.link(moved, partial),
        }

        for _ in range(60):
            self.start_afresh()
            partial, moved = self.inbox / "A.partial", self.folder / "moved"
            receiver = self.begin_file(b"one")
            partial.rename(moved)
            replacement = rng.choice(list(replacements))
            replacements[replacement]()
            if rng.randrange(2):
                self.fill_inbox({"A": b"notes"})
            before = {path.name: path.lstat()[:2] for path in self.inbox.iterdir()}  # Kinds and inodes.

            if replacement == "itself":
                for sequence, (kind, field) in enumerate([(b"D", b"two"), (b"Z", b""), (b"B", b"")], 3):
                    self.deliver(sequence, kind, field)
                self.hang_up()
                name = "A.1" if "A" in before else "A"
                self.assertEqual((self.result(receiver), self.received()[name]), ((0, f"complete {name}\n", ""), b"onetwo"))
            else:
                self.assert_ending_is_refused(receiver, "No such file or directory" if replacement == "nothing" else REPLACED)
                self.assertEqual({path.name: path.lstat()[:2] for path in self.inbox.iterdir()}, before, replacement)


class ClosedStreams(KermitTest):
    """The tool is started without some of its standard streams. `get` fails on anything but a packet."""

    def start_without(self, streams, command, arguments):
        self.unread = b""
        process, self.port = self.start(["-t", "90"], command, arguments,
                                        preexec_fn=lambda: [os.close(stream) for stream in streams])
        return process

    def receive_without(self, streams):
        receiver = self.start_without(streams, "receive", ["inbox"])
        for sequence, (kind, field) in enumerate([(b"S", b"pz @-#Y1"), (b"F", b"A"), (b"D", b"one")]):
            self.deliver(sequence, kind, field)
        os.write(self.port, self.packet(3, b"D", b"two").replace(b"two", b"twp"))
        self.assertEqual(self.get()[:2], (3, b"N"))
        for sequence, (kind, field) in enumerate([(b"D", b"two"), (b"Z", b""), (b"B", b"")], 3):
            self.deliver(sequence, kind, field)
        self.assertEqual(self.unread, b"")
        self.hang_up()
        self.assertEqual(self.received(), {"A": b"onetwo"})
        return self.result(receiver)

    def send_without(self, streams):
        self.write({"A": b"one"})
        sender = self.start_without(streams, "send", ["A"])
        for sequence, field in enumerate([b"pz @-#Y1", b"", b"", b""]):
            self.get()
            self.put(sequence, b"Y", field)
        self.assertEqual(self.get()[:2], (4, b"B"))
        self.put(4, b"E", b"halted")
        result = self.result(sender)
        self.assertEqual((self.unread, select.select([self.port], [], [], 0.1)[0]), (b"", []))
        return result

    def test_no_message_goes_into_the_file_or_down_the_line(self):
        for run in (self.receive_without, self.send_without):
            with self.subTest(run.__name__):
                self.assertEqual(run([1, 2]), (0, "", ""))

    def test_closing_any_streams_changes_nothing_but_their_own_messages(self):
        messages = {
            "receive_without": ADVICE + "warning: A: damaged packets 1, taken on one copy 2\n",
            "send_without": "stopped: the other end stopped: halted\n",
        }

        for (run, errors), *are_closed in itertools.product(messages.items(), *[(False, True)] * 3):
            streams = list(itertools.compress(range(3), are_closed))
            with self.subTest(run, streams=streams):
                self.start_afresh()
                expected = (0, "" if 1 in streams else "complete A\n", "" if 2 in streams else errors)
                self.assertEqual(getattr(self, run)(streams), expected)
