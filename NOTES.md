# Notes

## Rules that must always hold
1. **Exact bytes.** A file arrives with every byte as it was, including its old line endings.
2. **Nothing for the line to swallow.** Between its start mark and its terminator, a packet holds no
   control character, and no eighth bit if the line can't carry one.
3. **Stored once.** A repeated packet is acknowledged again, and stored only once, however many copies come.
4. **Only what was accepted.** Neither end uses a feature or a packet length that the other didn't
   accept. That includes confirming.
5. **No false success.** An interrupted file is never reported complete, at either end.
6. **Errors shrink packets.** Packets get shorter when errors rise, and a dead line ends the transfer.
7. **No false finish.** A transfer that stopped is never reported finished.
8. **Same terms.** Two ends that both offer to confirm their terms never store a byte under terms that
   differ, after one changed byte or two flipped bits in an opening packet, or a restart whose offer is lost.
9. **Two copies.** While two copies are needed, nothing is agreed, opened, stored, completed or finished
   on one copy alone. Copies that never agree end the transfer, as a dead line does.
10. **Skipped means skipped.** Nothing more of a file is stored once it's skipped.
11. **Only that file.** Skipping a file changes no other file, in the batch or in the folder.
12. **A lost answer spoils nothing.** Losing our answer to the offer never makes a file wrong.
13. **Nothing left out.** Into an empty folder that tells `a` from `A`, `-s` skips nothing.
14. **The file that was stored.** A file that `rescue` reports complete is the one that it stored, with none of
    its own messages in it.

## Other rules
- Until the other end's offer is accepted, packets are at most 20 long, and have this end's own padding
  and terminator. So a terminator other than CR has to be set at both ends.
- An offer of packets shorter than 10 stops the transfer.
- Until the first name, a receiver answers each offer afresh. If an earlier answer would give the sender
  other terms, as after a restart with other features, it stops with `changed_offer`.
- Until it has taken packet 1, a receiver asks again with NAK 0, under the agreed check, since Kermit would take
  NAK 1 for an empty answer. Only a held copy of a name, a confirmation or the batch's end gets NAK 1.
- While two copies are needed, under `auto` as under `always`, a different offer needs its own two. If the
  latest offer came only once, and has another control, eighth-bit or repeat prefix, the first name stops the
  receiver with `changed_offer`, unless the ends confirm. Any other lone offer, or an unusable one, is only held.
- Bits 32 and 16 of a second capability character offer shorter retries and confirmation.
- The confirmation is packet 1, of kind P. It also compares whether the eighth bit is carried, but not
  padding, terminators or timeouts. Damage to it that passes a weak check stops the transfer, unless two
  copies are needed.
- An end also stops with `mismatched_terms` if only one of the two takes confirming to be agreed, or if the
  other offers to confirm with a length below 20, or with its control prefix as its eighth-bit prefix.
- A receiver takes the sender's check if it's no stronger than `best_check`. Otherwise both use the
  six-bit one.
- Damage is a packet that's reported damaged, fails its check, can't be unescaped, or differs from the held
  copy. A timeout or a packet out of order isn't damage. None of those but a differing copy moves the held one.
- An undamaged echo of the receiver's own packet gets no reply, uses no retry and isn't damage, whichever check
  it was written with.
- A first copy is held and gets a NAK, of its number except as above, which neither uses up a retry nor restores
  any. A copy that differs replaces it, and is one error. Only one is held, so that goes for an offer and a name too.
- A packet that would stop the transfer also needs its two copies, apart from the other end's error.
- A repeat of the packet last taken is acknowledged at once, and so is a late copy of the offer last taken.
- A receiver that has finished or stopped says that it doesn't need two copies.
- Damage to a file's name comes before the file is open, so it's in no file's count.
- By default the line isn't trusted with the eighth bit. If the other end has no prefix for it, a byte
  above 127 stops the sender, and a name that has one is refused. A receiver goes on, with a warning.
- The library never strips parity. That's the port's job, or `rescue -7`'s. `rescue` turns stty's
  `istrip` off.
- A name that's empty or doesn't fit in one packet is refused, and never cut short.
- Data starts at 64 characters a packet, halves at each error, and grows by a quarter after four clean
  packets.
- An end puts up with `max_retries` errors in a row, and that includes waiting for the other to start.
- The sender never takes a NAK for an ACK. If the ACK of a file's ending never arrives, it reports the
  file interrupted, even though the receiver may have all of it.
- A finished receiver waits for a repeat one second longer than either end's timeout. A repeat or a damaged
  packet starts that wait again, but not one that's marked as an offer, an ACK or a NAK, and those get no answer.
- If the ACK of the batch's end never arrives, the sender stops with `too_many_retries`. The files that
  it reported complete are still complete.
- `rescue send`'s exit status is about the files, so it's 0 after such a stop. `rescue receive` exits with 1
  after any stop.
- A receiver offers confirmation even to a plain Kermit, since damage can make this library's offer look
  plain. `rescue -p` turns off both additions, at either end, and doesn't affect `-c`.
- A receiver may decline a file or the rest of the batch, with Kermit's X or Z, and the sender then
  reports that file interrupted. This library's own receiver sends X for a skipped file, and never Z.
- Each new data packet of a skipped file is acknowledged with just `X`, and no receipt. It's otherwise taken
  like any other, so it may need two copies, and it's in the file's counts.
- Once data has been declined, a plain ending interrupts the file, and its ACK has `X`. A skipped file of which
  no data was declined, such as an empty one, is complete on a plain ending.
- `rescue` ignores whatever comes before a mark, so a packet whose mark is lost costs a timeout. It waits
  up to a fifth of a second longer for each character of what may be a packet.
- A message of `rescue`'s for a standard stream that's closed goes nowhere, and doesn't change its exit status.
- If the port sends nothing for `-t` seconds, `rescue` overrides any XOFF. If that happens more than
  `-r` times in a row, it stops and says that the port was lost.
- `rescue` keeps a received name's first 199 bytes, and turns whatever isn't a letter, a digit or an
  inner `.` or `-` into `_`.
- A complete file takes the first of NAME, NAME.1, NAME.2 and so on that's free when it ends. Until then, and if
  it's interrupted, it has the first of those that was free both with and without `.partial`, and `.partial` added.
- `rescue` looks for a moved or replaced `.partial` only at a plain ending, which then gets an error packet.
- `rescue -s receive` skips a file if anything in the folder has its safe name, before numbering, when the
  file opens. That includes a folder and a broken link, but not a name that this run gave to a file, complete or
  interrupted. Nor does it skip a file whose safe name an earlier file of the batch had. It prints
  `skipped NAME` at once, and nothing more about that file, however it ends.
