# Notes

## Open questions
- SPEC.md says "Kermit-style". This library takes that to mean Kermit's own packets, one at a time,
  so that the other end can be the Kermit that an old machine already has. Is that what's wanted?

## Rules that must always hold
1. **Exact bytes.** A file arrives with every byte as it was, including its old line endings.
2. **Nothing for the line to swallow.** Between its start mark and its terminator, a packet holds no
   control character, and no eighth bit if the line can't carry one.
3. **Stored once.** A repeated packet is acknowledged again, and stored only once.
4. **Only what was accepted.** Neither end uses a feature or a packet length that the other didn't
   accept.
5. **No false success.** An interrupted file is never reported complete, at either end.
6. **Errors shrink packets.** Packets get shorter when errors rise, and a dead line ends the transfer.
