# Notes

## Rules that must always hold
1. **Exact bytes.** A file arrives with every byte as it was, including its old line endings.
2. **Nothing for the line to swallow.** Between its start mark and its terminator, a packet holds no
   control character, and no eighth bit if the line can't carry one.
3. **Stored once.** A repeated packet is acknowledged again, and stored only once, however many copies come.
4. **Only what was accepted.** Neither end uses a feature or a packet length that the other didn't
   accept. That includes confirming.
5. **No false success.** An interrupted file is never reported complete, at either end.
6. **No false finish.** A transfer that stopped is never reported finished.
7. **Errors shrink packets.** Packets get shorter when errors rise.
8. **A dead line ends the transfer.** So do copies that never agree.
9. **Same terms.** Two ends that both offer to confirm their terms never store a byte under terms that
   differ, after one changed byte or two flipped bits in an opening packet, or a restart whose offer is lost.
10. **Two copies.** While two copies are needed, nothing is agreed, opened, stored, completed or finished
    on one copy alone.
11. **Skipped means skipped.** Nothing more of a file is stored once it's skipped.
12. **Only that file.** Skipping a file changes no other file, in the batch or in the folder.
13. **A lost answer spoils nothing.** Losing our answer to the offer never makes a file wrong.
14. **Nothing left out.** Into an empty folder that tells `a` from `A`, `-s` skips nothing.
15. **The file that was stored.** A file that `rescue` reports complete is the one that it stored, with none of
    its own messages in it.

## Other rules

### The opening
- The library has Kermit's control, eighth-bit and repeat prefixes, its three checks, padding, and long packets of
  up to 9024. It declines sliding windows and attribute packets. A receiver takes the sender's check if it's no
  stronger than `best_check`, and otherwise both use the six-bit one.
- Until the other end's offer is accepted, packets are at most 20 long, and have this end's own padding and
  terminator. So a terminator other than CR has to be set at both ends. An offer of packets shorter than 10 stops
  the transfer.
- Shorter retries and confirmation are the library's own additions, offered by bits 32 and 16 of a second
  capability character. `rescue -p` turns off both, at either end. A receiver offers confirmation even to a plain
  Kermit, and declines shorter retries under a weak check unless `two_copies` is `never`.
- The confirmation is packet 1, of kind P. It compares the prefixes, check, lengths, shorter retries and whether
  the eighth bit is carried. An end stops with `mismatched_terms` if those differ, even by damage, or if only one
  end takes confirming to be agreed. It also does if the other offers to confirm with a length below 20, or with
  its control prefix as its eighth-bit prefix.
- Until the first name, a receiver answers each offer afresh. It stops with `changed_offer` if an earlier answer
  would give the sender other terms. Unless the ends confirm, it also does at the first name if the latest offer
  is still short of a copy, and has another control, eighth-bit or repeat prefix.
- Until it has taken packet 1, a receiver asks again with NAK 0, under the agreed check, but for the held
  copies that README.md lists under **A lost answer spoils nothing.**

### Errors and copies
- An end puts up with `max_retries` errors in a row, and that includes waiting for the other to start.
- Data starts at 64 characters a packet, and grows by a quarter after four clean packets.
- The sender never takes a NAK for an ACK. If the ACK of a file's ending never arrives, it reports the file
  interrupted. If that of the batch's end doesn't, it stops with `too_many_retries`, and its files stay complete.
- **Echoes change nothing.** An undamaged echo of the receiver's own packet gets no reply, uses no retry and isn't
  damage, whichever check it was written with.
- **True counts.** Damage is a packet that's reported damaged, fails its check, can't be unescaped, or differs
  from the held copy. A timeout or a packet out of order isn't. The counts are for the file that's open or that
  last ended, so damage to a name is in no file's. `auto` goes only by damage that follows the answer to the offer.
- While two copies are needed, a receiver holds the first copy of any new packet, even a different offer or one
  that would stop the transfer. Its NAK neither uses a retry nor restores any. Only one copy is held, and only a new
  packet that differs replaces it, which is one error. The other end's error packet needs just one copy, even if
  damage made it. So does a repeat of the packet or the offer that was last taken. A receiver that has finished or
  stopped needs none.
- A finished receiver waits for a repeat one second longer than either end's timeout. A repeat or a damaged packet
  starts that wait again, up to `-r` times, but not one that's marked as an offer, an ACK or a NAK, and those get
  no answer.

### Files
- **A risk to eighth bits is known.** By default the line isn't trusted with the eighth bit. If the other end has
  no prefix for it, a byte above 127 stops the sender. A receiver goes on, and `rescue` warns once, at the first file.
- The sender refuses a name that's empty, doesn't fit in one packet, or has an eighth bit that can't be carried.
- A receiver may decline a file or the rest of the batch, with Kermit's X or Z, and the sender then reports that
  file interrupted. This library's receiver never sends Z. It answers each new data packet of a skipped file with
  just X, though that packet needs its copies and is counted like any other. After that a plain ending also gets X,
  and interrupts the file. A skipped file of which no data was declined is complete on a plain ending.

### `rescue`
- It keeps a received name's first 199 bytes, and turns whatever isn't a letter, a digit or an inner `.` or `-`
  into `_`, as it does an empty name. A partial file gets the first number that's free both with and without
  `.partial`, and a complete one the first that's free when it ends.
- It looks for a moved or replaced `.partial` only at a plain ending. It then sends an error packet, reports the
  file interrupted and stops, and leaves the replacement alone.
- `-s` skips a file if anything in the folder has its safe name, before numbering, when the file opens. That
  includes a folder and a broken link, but not NAME.partial, a name that this run gave to a file, or the safe name
  of an earlier file of the batch. It creates nothing for that file, and prints nothing more about it.
  `rescue send` ignores `-s`.
- `rescue receive` exits with 1 after any stop. `rescue send` exits with 0 just if every file was complete, even
  after a stop. Notes, warnings and reasons for stopping go to standard error, and a warning doesn't change the exit
  status. Nor does a closed standard stream, whose messages go nowhere.
- It ignores whatever comes before a mark, so a packet whose mark is lost costs a timeout. It waits up to a fifth
  of a second longer for each character of what may be a packet.
- It turns stty's `istrip` off. The library never strips parity, which is the job of the port or of `-7`.
- If the port sends nothing for `-t` seconds, it overrides any XOFF. If that happens more than `-r` times in a row,
  it stops and says that the port was lost.
