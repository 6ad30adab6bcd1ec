# Reviews

## 2027-01-08, at afb61a1

Tried, with callers that aren't committed:
- `rescue` over pseudo-terminals, against a separate plain Kermit: 90 noisy batches with `-s`, under each check,
  with other prefixes and lengths down to 10, empty files, and files that hold Kermit packets. All arrived whole,
  and the C sanitizers found nothing. Also unsafe and repeated names, links, a folder among the files, an
  echoing line, two receivers in one folder, and two senders or two receivers facing each other.
- The library's two ends from C: over 100,000 batches with drawn settings and skips, on lines that drop, flip,
  repeat and echo. No file was wrong on a clean line or under the CRC. Under a weak check, `always` completed
  wrong files only on a line that delivered one damaged packet twice. 50 MB takes about a second, whether
  it's supplied whole or in pieces.

### Bugs

**1. If the answer to the offer is lost, a file can be wrong and complete, with no damaged packet.**
- Input: run `rescue receive PORT FOLDER`. The sender is a plain Kermit that takes a NAK of the next packet for
  an ACK, as src/sender.stet says that Kermit may. It offers `p! @-#Y1`, and the line swallows the mark of the
  answer. The sender waits longer than `rescue` does, so the next thing that it reads is `rescue`'s NAK 1. It
  takes that for an empty answer, and so uses no eighth-bit or repeat prefix. It sends the name `A.C`, the
  data `x = a&b;`, a plain ending and the batch's end, all undamaged.
- Right: A.C holds `x = a&b;`, or the transfer stops (NOTES.md's rules 1 and 4). A swallowed control character
  is the spec's own fault, and none of README.md's warnings covered this.
- Seen: `complete A.C`, exit 0 and no warning. A.C holds `x = a`, the byte 0xE2, and `;`. With the offer
  `~% @-#Y1~`, `~mask` is also stored as 77 `a`s and `sk`. That happens with `-c always`, `-p` and `-8` too.
- It didn't happen under the CRC, or when the sender repeated its offer after that NAK. The sender here was
  written for the review. Some Kermits may exempt the offer from that rule, and there was no real one to try.

**2. If NAME.partial is replaced during a transfer, the replacement is reported as the complete file.**
- Input: run `rescue receive`, and send the name `A` and the data `one`. Replace A.partial as many editors do
  when they save, with `sed -i '' A.partial`. Then send `two`, a plain ending and the batch's end.
- Right: A holds `onetwo`, or the file isn't reported complete, and the exit status is 1 (rules 1 and 5).
- Seen: `complete A`, exit 0 and no warning. A holds `one`, and `two` is nowhere, though it was acknowledged.
- Likewise, if A.partial is moved away and a second `rescue` begins its own `A` in that folder, the first prints
  `complete A` and exits with 0, and A holds the second one's unfinished data.

**3. With standard error and one other standard stream closed, `rescue` writes a message into the file.**
- Input: run `rescue receive PORT FOLDER >&- 2>&-`, or with `<&- 2>&-`. The offer is `~z @-#Y1~`. Send the name
  `A`, the data `one`, a damaged packet, and then `two`, a plain ending and the batch's end, each until it's
  acknowledged.
- Right: A holds `onetwo` (rule 1).
- Seen: exit 0, and A holds `onenote: asking for packets twice. If the old Kermit gives up, raise its retry
  limit.`, a newline, and `two`. Few people will start it this way.

### For the owner to decide

README.md or NOTES.md names each of these, and each was seen.

- **`-s` can leave out a file that was never rescued, and exit with 0.** The folder has LS.partial from a run
  that stopped, and the batch is `LS` and then `LS.1`. It saves LS under the name LS.1, and then skips the real
  LS.1 as taken. Even in an empty folder, `A#B` is skipped after `A$B`. Should a name that this run itself took
  count?
- **Damage to a plain Kermit's offer can spoil a whole batch, even under the CRC.** When `~! @-#Y3~` arrived as
  `~# @-!Y3~`, a tab was stored as `#I` and a line ending as `#M#J`, with exit 0 and no warning.
- **`auto` misses damage that comes before it has caught any.** Under the six-bit check, `two` arriving as `uvo`
  was stored, with exit 0 and no warning. Of about 27,000 noisy batches under `auto` and a weak check, five had a
  wrong file, and in two of those the counts gave no warning. Should `always` be the default?
- **A line that strips eighth bits spoils a file from a sender with no prefix.** `café` was stored as `cafC)`.
  There's a warning, but the file is `complete` and the exit status is 0, so a later `-s` would skip it.
- **`rescue` can't set the terminator,** though the library can. When the line turned each CR into LF, it
  received nothing, and said only `too many retries`.
