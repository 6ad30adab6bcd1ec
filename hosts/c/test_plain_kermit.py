"""Runs the built tool against a plain Kermit, which is the "it" of a test's name unless its class says otherwise."""

import itertools
import os
import random
import select
import shutil
import time

from plain_kermit import HASTY_OFFER, OFFER, KermitTest, chars, decode, encode

CONTENTS = bytes(range(256)) * 8 + b" " * 300 + b"#&~!%`\r\n\n\r" + b"\x8d" * 5
WARNING = ("warning: eighth bits may be lost. Turn on the old Kermit's eighth-bit prefix, "
           "or use -8 if the line carries all eight bits.\n")
ADVICE = "note: asking for packets twice. If the old Kermit gives up, raise its retry limit.\n"
REPLACED = "replaced by another file during the transfer"
HALTED = "stopped: the other end stopped: halted\n"

# Packets 1 and 2 of a batch, and the two that end a batch that's in a file.
START_OF_A = [(b"F", b"A"), (b"D", b"one")]
ENDINGS = [(b"Z", b""), (b"B", b"")]


class Terms(KermitTest):
    """What the tool offers and answers, and that it then keeps to the terms."""

    def test_it_receives_long_packets_from_the_tool(self):
        self.write({"A": CONTENTS})
        sender = self.start_tool(["-l", "1000"], "send", ["A"])
        self.assertEqual(self.acknowledge(b"~z @-#Y3~\"!" + chars(2, 10))[:2], (0, b"S"))
        self.check = 3

        packets = []
        while not packets or packets[-1].kind != b"B":
            packets.append(self.acknowledge())

        sequences, kinds, fields, lengths = zip(*packets)
        self.assertEqual(list(sequences), list(range(1, len(packets) + 1)))
        self.assertRegex(b"".join(kinds), rb"\AFD+ZB\Z")
        self.assertEqual(b"".join(map(decode, fields)), b"A" + CONTENTS)
        self.assertEqual(max(lengths), 200)
        self.assertEqual(self.result(sender), (0, "complete A\n", ""))

    def test_its_long_packets_are_accepted_only_on_request(self):
        for options, answer in (([], b"~z @-#&3~!0"), (["-l", "1000"], b"~z @-#&3~#0!*R")):
            self.start_tool(options, "receive", ["inbox"])
            self.assertEqual(self.send(0, b"S", b"~% @-#Y3~\"!*R"), answer)

    def test_it_is_offered_no_additions_on_request(self):
        self.start_tool(["-t", "10", "-p"], "send", ["A"])
        self.assertEqual(self.get()[:3], (0, b"S", b"~* @-#&3~ "))

    def test_it_is_answered_with_no_additions_on_request_even_if_it_offers_them(self):
        for offer in (HASTY_OFFER, HASTY_OFFER + b" !P"):
            self.start_tool(["-p"], "receive", ["inbox"])
            self.assertEqual(self.send(0, b"S", offer), b"~z @-#&1  ")

    def test_it_sends_each_packet_twice_with_its_own_prefixes_and_an_unsafe_name(self):
        receiver = self.start_tool(["-l", "1000"], "receive", ["inbox"])
        self.assertEqual(self.send(0, b"S", b"~\" @-!%2"), b"~z @-#Y2 #0!*R")
        self.check = 2

        pieces = [(b"D", encode(CONTENTS[at:at + 30])) for at in range(0, len(CONTENTS), 30)]
        packets = [(b"F", b"../DK0:A.MAC"), *pieces, *ENDINGS]
        for sequence, (kind, field) in enumerate(packets, 1):
            for _ in range(2):
                self.assertEqual(self.send(sequence, kind, field), b"")

        self.assertEqual(self.result_after_hanging_up(receiver), (0, "complete _._DK0_A.MAC\n", ""))
        self.assertEqual(self.received(), {"_._DK0_A.MAC": CONTENTS})


class SlowLine(KermitTest):
    def answer_to_slow(self, packet):
        """Opens a transfer, and then sends a packet that takes longer than the timeout to arrive."""
        self.start_receiver(offer=b"~# @-#")  # A timeout of 3 seconds.
        for byte in packet:
            self.assertFalse(select.select([self.port], [], [], 0.1)[0], "the tool cut in")  # As at 110 baud.
            os.write(self.port, bytes([byte]))
        return self.get()[:2]

    def test_its_packet_may_take_longer_than_the_timeout_on_a_slow_line(self):
        self.assertEqual(self.answer_to_slow(self.packet(1, b"F", b"N" * 40)), (1, b"Y"))

    def test_its_slow_packet_is_heard_out_even_if_the_mark_is_lost(self):
        self.assertEqual(self.answer_to_slow(self.packet(1, b"F", b"N" * 40)[1:]), (0, b"N"))


class Stops(KermitTest):
    def test_its_data_after_a_complete_file_stops_the_tool(self):
        receiver = self.start_receiver([], [*START_OF_A, (b"Z", b"")])
        self.send(4, b"D", b"two", answers=b"E")
        self.assertEqual(self.result(receiver), (1, "complete A\n", "stopped: unexpected packet\n"))
        self.assertEqual(self.received(), {"A": b"one"})

    def test_its_error_at_the_end_of_the_batch_is_reported_though_every_file_is_complete(self):
        self.assertEqual(self.halt_at_the_end_of_the_batch(), (0, "complete A\n", HALTED))

    def test_it_declines_the_rest_of_the_batch(self):
        self.write({"A": b"one", "B": b"b"})
        sender = self.start_tool([], "send", ["A", "B"])
        sent = [self.acknowledge(field)[:3] for field in (OFFER, b"", b"Z", b"", b"")]
        self.assertEqual(sent[1:], [(1, b"F", b"A"), (2, b"D", b"one"), (3, b"Z", b"D"), (4, b"B", b"")])
        message = "stopped: the receiver declined the rest of the batch\n"
        self.assertEqual(self.result(sender), (1, "interrupted A\n", message))
        self.assert_silent()

    def test_it_has_no_prefix_for_an_eighth_bit_that_the_tool_has_to_send(self):
        self.write({"A": b"caf\xe9", "B": b"b"})
        sender = self.start_tool([], "send", ["A", "B"])
        self.acknowledge(b"pz @-#N1")
        self.assertEqual(self.acknowledge()[:3], (1, b"F", b"A"))
        self.assertEqual(self.get()[:2], (2, b"E"))
        message = "stopped: can't send 8-bit data without an eighth-bit prefix\n"
        self.assertEqual(self.result(sender), (1, "interrupted A\n", message))
        self.assert_silent()


class EighthBits(KermitTest):
    def assert_menu(self, options, offer, field, stored, errors):
        """Sends two files, the first with this data field, and checks all that the tool does."""
        packets = [(b"F", b"MENU.TXT"), (b"D", field), (b"Z", b""), (b"F", b"B.TXT"), (b"D", b"plain")]
        receiver = self.start_receiver(options, [*packets, *ENDINGS], offer)
        self.assertEqual(self.result_after_hanging_up(receiver), (0, "complete MENU.TXT\ncomplete B.TXT\n", errors))
        self.assertEqual(self.received(), {"MENU.TXT": stored, "B.TXT": b"plain"})
        self.start_afresh()

    def test_its_eighth_bits_are_not_lost_without_a_warning(self):
        stripped = bytes(byte & 127 for byte in self.packet(2, b"D", b"caf\xc3\xa9"))
        self.assertEqual(stripped, self.packet(2, b"D", b"cafC)"))
        for offer in (b"p! @-#N1", b"p! @-#"):
            self.assert_menu([], offer, b"cafC)", b"cafC)", WARNING)

    def test_its_eighth_bits_need_no_warning_with_a_prefix_or_an_eight_bit_line(self):
        self.assert_menu([], HASTY_OFFER, b"caf&C&)", b"caf\xc3\xa9", "")
        self.assert_menu(["-8"], b"p! @-#N1", b"caf\xc3\xa9", b"caf\xc3\xa9", "")

    def test_there_is_a_warning_just_when_a_prefix_was_asked_for_and_not_agreed(self):
        prefixes = bytes([*range(33, 63), *range(96, 127)])
        for options, control, choice in itertools.product(([], ["-7"], ["-8"]), b"#&", range(32, 127)):
            asked = choice if choice in prefixes else None if options == ["-8"] else ord("&")
            is_agreed = choice in prefixes + b"Y" and asked not in (control, ord("#"))
            offer = b"pz @-%c%c1" % (control, choice)
            with self.subTest(options=options, offer=offer):
                receiver = self.start_receiver(options, [(b"F", b"A"), *ENDINGS], offer)
                errors = WARNING if asked and not is_agreed else ""
                self.assertEqual(self.result_after_hanging_up(receiver), (0, "complete A\n", errors))
            self.start_afresh()


class TwoCopies(KermitTest):
    def test_its_packets_are_compared_after_damage_and_the_user_is_told(self):
        for options, name in (([], "A"), (["-c", "auto"], "A.1")):
            receiver = self.start_receiver(options, START_OF_A)
            self.send_damaged(3)
            self.send(3, b"D", b"uvo", answers=b"N")
            self.send(3, b"D", b"two", answers=b"NYY")
            self.send_each(4, ENDINGS, answers=b"NY")
            warning = f"warning: {name}: damaged packets 2, taken on one copy 2\n"
            self.assertEqual(self.result_after_hanging_up(receiver), (0, f"complete {name}\n", ADVICE + warning))
            self.assertEqual(self.received()[name], b"onetwo")

    def test_its_damage_is_only_reported_with_never(self):
        receiver = self.start_receiver(["-c", "never"], START_OF_A)
        self.send_damaged(3)
        self.send(3, b"D", b"uvo")
        self.send(3, b"D", b"two", answers=b"YYY")
        self.send_each(4, ENDINGS, answers=b"YY")
        warning = "warning: A: damaged packets 1, taken on one copy 4\n"
        self.assertEqual(self.result_after_hanging_up(receiver), (0, "complete A\n", warning))
        self.assertEqual(self.received(), {"A": b"oneuvo"})

    def test_its_line_that_is_longer_than_any_packet_is_one_damaged_packet(self):
        receiver = self.start_receiver(["-c", "never"], [(b"F", b"A")])
        self.assertEqual(self.exchange(b"\x01" + b"x" * 12_000 + b"\r")[:2], (2, b"N"))
        self.send_each(2, [(b"D", b"one"), *ENDINGS])
        warning = "warning: A: damaged packets 1, taken on one copy 3\n"
        self.assertEqual(self.result_after_hanging_up(receiver), (0, "complete A\n", warning))
        self.assertEqual(self.received(), {"A": b"one"})

    def test_its_interrupted_file_gets_no_warning(self):
        receiver = self.start_receiver([], START_OF_A)
        self.send_damaged(3)
        self.send_each(3, [(b"Z", b"D"), (b"B", b"")], answers=b"NY")
        self.assertEqual(self.result_after_hanging_up(receiver), (1, "interrupted A.partial\n", ADVICE))

    def test_its_packets_all_need_two_copies_with_always_even_without_the_additions(self):
        for options in ([], ["-p"]):
            receiver = self.start_tool([*options, "-c", "always"], "receive", ["inbox"])
            self.send_each(0, [(b"S", OFFER), (b"F", b"A")], answers=b"NY")
            self.send_damaged(2)
            self.send_each(2, [(b"D", b"one"), *ENDINGS], answers=b"NY")
            self.assertEqual(self.result_after_hanging_up(receiver), (0, "complete A\n", ADVICE))
            self.assertEqual(self.received(), {"A": b"one"})
            self.start_afresh()


class Skipping(KermitTest):
    def test_its_file_is_skipped_on_request_if_its_safe_name_is_taken(self):
        earlier, batch = {"A_1": b"old", "B.partial": b"part"}, [(b"A;1", b"new", b""), (b"B", b"b", b"")]
        self.fill_inbox(earlier)
        self.assertEqual(self.send_files(["-s"], batch), ((0, "skipped A_1\ncomplete B\n", ""), [b"Dnew"]))
        self.assertEqual(self.received(), {**earlier, "B": b"b"})

        self.start_afresh()
        self.fill_inbox(earlier)
        self.assertEqual(self.send_files([], batch), ((0, "complete A_1.1\ncomplete B\n", ""), []))
        self.assertEqual(self.received(), {**earlier, "A_1.1": b"new", "B": b"b"})

    def test_its_line_goes_dead_in_a_skipped_file(self):
        earlier = {"A_1": b"old", "B.partial": b"part"}
        self.fill_inbox(earlier)
        receiver = self.start_receiver(["-s", "-r", "3"], [(b"F", b"A;1")], HASTY_OFFER)
        self.assertEqual(self.send(2, b"D", b"new"), b"X")
        self.assertEqual(self.result(receiver), (1, "skipped A_1\n", "stopped: too many retries\n"))
        self.assertEqual(self.received(), earlier)

    def test_its_skipped_file_with_a_plain_ending_leaves_an_interrupted_one_alone(self):
        for data, declined in ((b"", []), (b"new", [b"Dnew", b"Z"])):
            self.fill_inbox({"A": b"old"})
            batch = [(b"B", b"b", b"D"), (b"A", data, b""), (b"C", b"c", b"")]
            self.assertEqual(self.send_files(["-s"], batch, obeys_x=False),
                             ((1, "interrupted B.partial\nskipped A\ncomplete C\n", ""), declined))
            self.assertEqual(self.received(), {"A": b"old", "B.partial": b"b", "C": b"c"})
            self.start_afresh()

    def test_its_name_is_taken_by_a_folder_or_a_broken_link_but_not_an_earlier_file_of_the_batch(self):
        (self.inbox / "FOLDER").mkdir()
        (self.inbox / "LINK").symlink_to("gone")
        batch = [(name, name, b"") for name in (b"FOLDER", b"LINK", b"A;1", b"A:1")]
        report = "skipped FOLDER\nskipped LINK\ncomplete A_1\ncomplete A_1.1\n"
        self.assertEqual(self.send_files(["-s"], batch)[0], (0, report, ""))
        self.assertEqual(sorted(os.listdir(self.inbox)), ["A_1", "A_1.1", "FOLDER", "LINK"])
        self.assertEqual((self.inbox / "A_1").read_bytes(), b"A;1")

    def test_its_skipped_file_gets_no_warning(self):
        self.fill_inbox({"A": b"old"})
        receiver = self.start_receiver(["-s"], [(b"F", b"A")])
        self.send_damaged(2)
        self.send_each(2, ENDINGS, answers=b"NY")
        self.assertEqual(self.result_after_hanging_up(receiver), (0, "skipped A\n", ADVICE))
        self.assertEqual(self.received(), {"A": b"old"})


class Names(KermitTest):
    """Which name each file gets, with and without -s."""

    def assert_rescues(self, options, files, report, folder):
        """Sends a batch of names and contents, and checks what the tool prints and leaves in the folder."""
        result, _ = self.send_files(options, [(name, contents, b"") for name, contents in files])
        self.assertEqual((result, self.received()), ((0, report, ""), folder))

    def test_its_empty_name_and_the_name_of_the_parent_folder_are_made_safe(self):
        packets = [(b"F", b""), (b"D", b""), (b"D", b"one"), (b"Z", b""), (b"F", b".."), *ENDINGS]
        receiver = self.start_receiver([], packets)
        self.assertEqual(self.result_after_hanging_up(receiver), (0, "complete _\ncomplete _.\n", ""))
        self.assertEqual(self.received(), {"_": b"one", "_.": b""})

    def test_its_files_with_one_safe_name_all_arrive_and_a_rerun_skips_only_the_first(self):
        batch, folder = [(b"A+B", b"first"), (b"A$B", b"second")], {"A_B": b"first", "A_B.1": b"second"}
        self.assert_rescues(["-s"], batch, "complete A_B\ncomplete A_B.1\n", folder)
        self.assert_rescues(["-s"], batch, "skipped A_B\ncomplete A_B.2\n", {**folder, "A_B.2": b"second"})

        self.start_afresh()
        self.fill_inbox({"A_B": b"first"})
        self.assert_rescues(["-s"], [*batch, (b"A_B.1", b"third")], "skipped A_B\ncomplete A_B.1\ncomplete A_B.1.1\n",
                            {**folder, "A_B.1.1": b"third"})

    def test_its_complete_file_is_not_numbered_for_a_leftover_partial_one(self):
        batch = [(b"LS", b"ls"), (b"LS.1", b"manual")]
        folder = {"LS.partial": b"l", "LS": b"ls", "LS.1": b"manual"}
        for options in ([], ["-s"]):
            self.start_afresh()
            self.fill_inbox({"LS.partial": b"l"})
            self.assert_rescues(options, batch, "complete LS\ncomplete LS.1\n", folder)
            self.assert_rescues(["-s"], batch, "skipped LS\nskipped LS.1\n", folder)

    def test_its_interrupted_file_is_numbered_for_a_leftover_partial_one(self):
        self.fill_inbox({"LS.partial": b"l"})
        receiver = self.start_receiver(["-s"], [(b"F", b"LS"), (b"D", b"ls")])
        self.assertEqual(self.result_after_hanging_up(receiver)[:2], (1, "interrupted LS.1.partial\n"))
        self.assertEqual(self.received(), {"LS.partial": b"l", "LS.1.partial": b"ls"})

    def test_whatever_its_names_only_the_first_file_for_a_name_that_was_already_there_is_skipped(self):
        rng = random.Random(12)
        names = [stem + number + end for stem in ("A_B", "C") for number in ("", ".1", ".2", ".1.1")
                 for end in ("", "", ".partial")]

        for run in range(200):
            self.start_afresh()
            folder = {name: b"old" for name in rng.sample(names, rng.choice([0, 0, 2, 6]))}
            self.fill_inbox(folder)
            options = rng.choice([[], ["-s"], ["-s"]])
            skippable, batch, report = set(folder) if options else set(), [], ""
            for count, name in enumerate(rng.choices(names, k=10)):
                contents, ending = b"%d" % count, rng.choice([b"", b"", b"D"])
                batch.append((name.replace("_", rng.choice("_+$")).encode(), contents, ending))
                free = [each for each in [name, *(f"{name}.{n}" for n in range(1, 20))] if each not in folder]
                if name in skippable:
                    skippable.remove(name)
                    report += f"skipped {name}\n"
                    continue
                saved = next(f"{each}.partial" for each in free if f"{each}.partial" not in folder) if ending else free[0]
                folder[saved] = contents
                report += f"{'interrupted' if ending else 'complete'} {saved}\n"

            result, _ = self.send_files(options, batch)
            self.assertEqual((result, self.received()), ((int("interrupted" in report), report, ""), folder), run)


class FinishedReceiver(KermitTest):
    """The tool has acknowledged the batch's end, and waits in case that ACK was lost."""

    def test_its_repeat_of_the_last_packet_is_answered_though_the_timeouts_differ(self):
        # The tool is asked to wait only 2 seconds. Say that the line loses its ACK of the batch's end.
        receiver = self.start_receiver([], [(b"B", b"")], offer=b"~\" @-#")
        time.sleep(5)
        self.assertIsNone(receiver.poll(), "the tool has left")
        self.assertEqual(self.exchange(self.packet(1, b"B"))[:2], (1, b"Y"))

    def test_a_finished_tool_answers_a_repeat_after_ten_seconds(self):
        self.start_receiver(["-t", "10"], [(b"B", b"")], HASTY_OFFER)
        time.sleep(10)
        self.assertEqual(self.exchange(self.packet(1, b"B"))[:2], (1, b"Y"))

    def test_a_finished_tool_leaves_at_once_after_as_many_repeats_as_it_has_retries(self):
        receiver = self.start_receiver(["-r", "2"])
        self.send(1, b"B", answers=b"YYY")
        self.assertEqual(receiver.wait(10), 0)  # A timeout would take 91 seconds.

    def test_a_finished_tool_leaves_in_time_for_the_next_batch(self):
        first = self.start_receiver(["-t", "10"], [(b"B", b"")], HASTY_OFFER)
        ended = time.monotonic()
        for offered in (0, 10):
            time.sleep(max(0, ended + offered - time.monotonic()))
            self.put(0, b"S", HASTY_OFFER)
        self.assertEqual(first.wait(ended + 12 - time.monotonic()), 0)

        second = self.launch(first.args)
        time.sleep(ended + 20 - time.monotonic())
        self.send_each(0, [(b"S", HASTY_OFFER), (b"F", b"B"), (b"D", b"b"), *ENDINGS])
        self.assertLess(time.monotonic() - ended, 35)
        self.assertEqual(self.result_after_hanging_up(second), (0, "complete B\n", ""))
        self.assertEqual(self.received(), {"B": b"b"})

    def test_the_wait_runs_from_the_last_repeat_even_a_damaged_one_whatever_else_comes(self):
        rng = random.Random(13)
        repeat, echo = self.packet(1, b"B"), self.packet(1, b"Y")

        def chatter(seconds):
            end = time.monotonic() + seconds
            while time.monotonic() < end and receiver.poll() is None:
                offer = self.packet(0, b"S", b"p! @-#Y3~"[:rng.randrange(10)])
                os.write(self.port, rng.choice([offer, offer[:-2] + b"~\r", echo, self.packet(0, b"N"), b"$ \r\n"]))
                time.sleep(rng.uniform(0.01, 0.2))

        for first_repeat in (repeat, repeat[:-2] + b"~\r"):
            receiver = self.start_receiver(["-t", "4", "-r", "3"], [(b"B", b"")], HASTY_OFFER)  # It waits 5 seconds.
            for packet in (first_repeat, repeat):
                chatter(3)
                self.assertIsNone(receiver.poll(), "the tool has left")
                os.write(self.port, packet)
                if packet == repeat:
                    self.assertEqual(self.get()[:2], (1, b"Y"))
            chatter(7)
            self.assertEqual(receiver.poll(), 0)


class MeddledWith(KermitTest):
    """Something else changes A.partial, which is "it" here, while it's being received."""

    def assert_ending_is_refused(self, receiver, reason):
        self.send(3, b"D", b"two")
        self.assertEqual(self.exchange(self.packet(4, b"Z")).kind, b"E")
        self.assertEqual(self.result(receiver), (1, "interrupted A.partial\n", f"A.partial: {reason}\nstopped: canceled\n"))

    def test_a_copy_in_its_place_is_not_the_complete_file(self):
        receiver = self.start_receiver([], START_OF_A)
        os.replace(shutil.copy(self.inbox / "A.partial", self.folder), self.inbox / "A.partial")
        self.assert_ending_is_refused(receiver, REPLACED)
        self.assertEqual(self.received(), {"A.partial": b"one"})

    def test_another_run_that_takes_its_name_is_unharmed(self):
        first, first_port = self.start_receiver([], START_OF_A), self.port
        (self.inbox / "A.partial").rename(self.folder / "moved")
        second = self.start_receiver([], [(b"F", b"A"), (b"D", b"other")])
        self.port, second_port = first_port, self.port
        self.assert_ending_is_refused(first, REPLACED)

        self.port = second_port
        self.send_each(3, ENDINGS)
        self.assertEqual(self.result_after_hanging_up(second), (0, "complete A\n", ""))
        self.assertEqual(self.received(), {"A": b"other"})

    def test_whatever_is_done_to_its_name_it_is_complete_just_if_the_name_is_its_own_again(self):
        rng = random.Random(14)
        replacements = {
            "nothing": lambda: None,
            "a copy": lambda: shutil.copy2(moved, partial),
            "the same bytes as the whole file": lambda: partial.write_bytes(b"onetwo"),
            "a symbolic link to it": lambda: partial.symlink_to(moved),
            "a folder": lambda: partial.mkdir(),
            "a pipe": lambda: os.mkfifo(partial),
            "itself": lambda: os.link(moved, partial),
        }

        for _ in range(60):
            self.start_afresh()
            partial, moved = self.inbox / "A.partial", self.folder / "moved"
            receiver = self.start_receiver([], START_OF_A)
            partial.rename(moved)
            replacement = rng.choice(list(replacements))
            replacements[replacement]()
            if rng.randrange(2):
                self.fill_inbox({"A": b"notes"})
            before = {path.name: path.lstat()[:2] for path in self.inbox.iterdir()}  # Kinds and inodes.

            if replacement == "itself":
                self.send_each(3, [(b"D", b"two"), *ENDINGS])
                name = "A.1" if "A" in before else "A"
                self.assertEqual(self.result_after_hanging_up(receiver), (0, f"complete {name}\n", ""))
                self.assertEqual(self.received()[name], b"onetwo")
            else:
                self.assert_ending_is_refused(receiver, "No such file or directory" if replacement == "nothing" else REPLACED)
                self.assertEqual({path.name: path.lstat()[:2] for path in self.inbox.iterdir()}, before, replacement)


class ClosedStreams(KermitTest):
    """The tool is started without some of its standard streams. `get` fails on anything but a packet."""

    def receive_without(self, streams):
        receiver = self.start_receiver([], START_OF_A, preexec_fn=lambda: [os.close(stream) for stream in streams])
        self.send_damaged(3)
        self.send_each(3, [(b"D", b"two"), *ENDINGS], answers=b"NY")
        self.assertEqual(self.unread, b"")
        self.assertEqual(self.received(), {"A": b"onetwo"})
        return self.result_after_hanging_up(receiver)

    def send_without(self, streams):
        result = self.halt_at_the_end_of_the_batch(preexec_fn=lambda: [os.close(stream) for stream in streams])
        self.assert_silent()
        return result

    def test_no_message_goes_into_the_file_or_down_the_line(self):
        for run in (self.receive_without, self.send_without):
            with self.subTest(run.__name__):
                self.assertEqual(run([1, 2]), (0, "", ""))

    def test_closing_any_streams_changes_nothing_but_their_own_messages(self):
        messages = {
            "receive_without": ADVICE + "warning: A: damaged packets 1, taken on one copy 2\n",
            "send_without": HALTED,
        }

        for (run, errors), *are_closed in itertools.product(messages.items(), *[(False, True)] * 3):
            streams = list(itertools.compress(range(3), are_closed))
            with self.subTest(run, streams=streams):
                self.start_afresh()
                expected = (0, "" if 1 in streams else "complete A\n", "" if 2 in streams else errors)
                self.assertEqual(getattr(self, run)(streams), expected)
