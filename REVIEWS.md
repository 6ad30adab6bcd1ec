# Reviews

The five bugs below have since been mended, and so have the two points about `-s`.

## 2027-01-08, at afb61a1

Tried, with callers that aren't committed:
- `rescue` over pseudo-terminals, against a separate plain Kermit: 90 noisy batches with `-s`, under each check,
  with other prefixes and lengths down to 10, empty files, and files that hold Kermit packets. All arrived whole,
  and the C sanitizers found nothing. Also unsafe and repeated names, links, a folder among the files, an
  echoing line, two receivers in one folder, and two senders or two receivers facing each other.
- The library's two ends from C: over 100,000 batches with drawn settings and skips, on lines that drop, flip,
  repeat and echo. No file was wrong on a clean line or under the CRC. Under a weak check, `always` completed
  wrong files only on a line that delivered one damaged packet twice. 50 MB takes about a second, whether
  it's supplied whole or in pieces.

### Bugs

**1. If the answer to the offer is lost, a file can be wrong and complete, with no damaged packet.**
- Input: run `rescue receive PORT FOLDER`. The sender is a plain Kermit that takes a NAK of the next packet for
  an ACK, as src/sender.stet says that Kermit may. It offers `p! @-#Y1`, and the line swallows the mark of the
  answer. The sender waits longer than `rescue` does, so the next thing that it reads is `rescue`'s NAK 1. It
  takes that for an empty answer, and so uses no eighth-bit or repeat prefix. It sends the name `A.C`, the
  data `x = a&b;`, a plain ending and the batch's end, all undamaged.
- Right: A.C holds `x = a&b;`, or the transfer stops (NOTES.md's rules 1 and 4). A swallowed control character
  is the spec's own fault, and none of README.md's warnings covered this.
- Seen: `complete A.C`, exit 0 and no warning. A.C holds `x = a`, the byte 0xE2, and `;`. With the offer
  `~% @-#Y1~`, `~mask` is also stored as 77 `a`s and `sk`. That happens with `-c always`, `-p` and `-8` too.
- It didn't happen under the CRC, or when the sender repeated its offer after that NAK. The sender here was
  written for the review. Some Kermits may exempt the offer from that rule, and there was no real one to try.

**2. If NAME.partial is replaced during a transfer, the replacement is reported as the complete file.**
- Input: run `rescue receive`, and send the name `A` and the data `one`. Replace A.partial as many editors do
  when they save, with `sed -i '' A.partial`. Then send `two`, a plain ending and the batch's end.
- Right: A holds `onetwo`, or the file isn't reported complete, and the exit status is 1 (rules 1 and 5).
- Seen: `complete A`, exit 0 and no warning. A holds `one`, and `two` is nowhere, though it was acknowledged.
- Likewise, if A.partial is moved away and a second `rescue` begins its own `A` in that folder, the first prints
  `complete A` and exits with 0, and A holds the second one's unfinished data.

**3. With standard error and one other standard stream closed, `rescue` writes a message into the file.**
- Input: run `rescue receive PORT FOLDER >&- 2>&-`, or with `<&- 2>&-`. The offer is `~z @-#Y1~`. Send the name
  `A`, the data `one`, a damaged packet, and then `two`, a plain ending and the batch's end, each until it's
  acknowledged.
- Right: A holds `onetwo` (rule 1).
- Seen: exit 0, and A holds `onenote: asking for packets twice. If the old Kermit gives up, raise its retry
  limit.`, a newline, and `two`. Few people will start it this way.

### For the owner to decide

README.md or NOTES.md names each of these, and each was seen.

- **`-s` can leave out a file that was never rescued, and exit with 0.** The folder has LS.partial from a run
  that stopped, and the batch is `LS` and then `LS.1`. It saves LS under the name LS.1, and then skips the real
  LS.1 as taken. Even in an empty folder, `A#B` is skipped after `A$B`. Should a name that this run itself took
  count?
- **Damage to a plain Kermit's offer can spoil a whole batch, even under the CRC.** When `~! @-#Y3~` arrived as
  `~# @-!Y3~`, a tab was stored as `#I` and a line ending as `#M#J`, with exit 0 and no warning.
- **`auto` misses damage that comes before it has caught any.** Under the six-bit check, `two` arriving as `uvo`
  was stored, with exit 0 and no warning. Of about 27,000 noisy batches under `auto` and a weak check, five had a
  wrong file, and in two of those the counts gave no warning. Should `always` be the default?
- **A line that strips eighth bits spoils a file from a sender with no prefix.** `café` was stored as `cafC)`.
  There's a warning, but the file is `complete` and the exit status is 0, so a later `-s` would skip it.
- **`rescue` can't set the terminator,** though the library can. When the line turned each CR into LF, it
  received nothing, and said only `too many retries`.

## 2027-01-08, at 27afa47

The code is as it was for the review above, so its three bugs are still open. This one looked at timing, at
sending, and at what happens between runs. Tried, with callers that aren't committed:
- `rescue send` to a separate plain receiver: 400 batches with drawn answers (cut short, padded, other terminators,
  lengths from 10 to 9024), lost and doubled ACKs, X and Z. Every packet kept to the terms, and every file and
  outcome was right.
- Lines slowed to between 11 and 960 characters a second, with noise or echo. Either end killed and restarted at
  each of a batch's first 130 packets. Batches back to back. No file was wrong.
- README.md's build commands, and the library from C: eight threads, null and empty arguments, and cancels, in
  which valgrind found no leak or race. 5 MB supplied one byte at a time takes under three seconds.

### Bugs

Neither gives a wrong file.

**1. On a clean line that echoes, nothing can be received under the CRC or the twelve-bit check.**
- Input: run `rescue receive` and `rescue send`, with no options, on a line of 120 characters a second that has no
  noise. The receiver hears each byte that it sends, as on a half-duplex loop. So if both ends talk at once, it
  hears their bytes mixed.
- Right: the file arrives. The ends take turns, so on a clean line they need never talk at once. README.md lists
  echo among what a line may do, and NOTES.md's damage is a packet that fails its check, which none here does.
- Seen: the receiver answers the echo of its own answer to the offer with NAK 1, on top of the sender's next
  packet. Every retry then collides with another NAK. Within 2 seconds both ends stop with `too many retries`,
  and no file is opened. It's the same at 30 and 960 characters a second, with `-p`, on a shared wire, and with a
  plain Kermit that offers check 2 or 3. `rescue` has no option to choose the check.
- To see the first step alone, send the offer `~% @-#Y3`, and then send the answer back. It gets NAK 1 at once.
- The file does arrive under the six-bit check, or if just that first echo is removed, or if the line passes
  whole packets in no time, so that they can't collide.

**2. A finished `rescue receive` swallows the next batch's offers, for over three minutes.**
- Input: run `rescue receive PORT FOLDER` twice in a row, as a loop over several disks would. At the other end,
  run `rescue send PORT A; rescue send PORT B`. The files have one byte each, and the line is clean.
- Right: the first receiver leaves after about 11 seconds, since "a finished receiver waits for a repeat one
  second longer than either end's timeout" (NOTES.md), and no repeat comes. B then arrives on its next offer.
- Seen: the first receiver stays for 190 seconds, and answers and prints nothing. B arrives after 200 seconds,
  on its sender's last retry.
- With a plain Kermit that retries ten times, ten seconds apart, the second batch never arrives. All eleven
  offers go unanswered, and it gives up. Only then does the first receiver exit, with 0. The second one waits
  210 seconds, and stops with `too many retries`.

### For the owner to decide

Each was seen. README.md or kermit.h names the first two, and the rest may be what you want.

- **Reruns with `-s` may never get any further.** The batch is A, B and C, and the line lasts for about a file
  and a half. The first run leaves A and B.partial. Every later run receives all of B again, as B.1, B.2 and B.3,
  and dies in C. Nothing in README.md says to move B.partial away and rename B.1. Should a numbered copy count?
- **`-t` stops applying once the other end names a timeout,** though the usage says only "how long to wait for a
  packet". With `-t 90` and an offer that asks for 2 seconds, a pause in mid-file, as for a change of disk, ended
  the transfer after 42 seconds. Only `-r` makes it wait longer.
- **`rescue send` doesn't notice that a file changes while it's sent.** A file of 100 kB that was overwritten in
  place arrived as 16,384 old bytes and then new ones. One that was emptied arrived as 16,384 bytes. Both ends
  printed `complete` and exited with 0. `cp` is no better, but here a file can take an hour. Should it warn?
- **NAKs from the other end hold off a receiver's timeout.** With one every 5 seconds, as from a Kermit that was
  also told to receive, `rescue -r 2 receive` was still waiting, silently, after 150 seconds, rather than 30.
- **`rescue` leaves its port raw,** with no echo or line editing, even if it exits because the folder is missing.
  That matters if the port is the terminal that you're logged in on.
