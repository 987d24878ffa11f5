# Reviews

## 2027-01-07: an independent review
Read the spec, the code and the claims, and tried each gap that README.md and NOTES.md name.

**Tried on the built server:** odd datagrams, numbers and times; odd names, roles and tokens, and a callers file through a pipe; site files with repeated, misspelled or missing parts; data that's cut short, damaged or in use; 5,000 windows, 20,000 buildings and a sun row for every minute of the year; and floods of requests. **In simulation:** a clock that's set back, and a slow, full or failing disk. `stet test --for 5m` passes, after mending one test that took a repeated reply for a new one. No fault was found in the geometry, or in who controls a blind.

### Bugs, all fixed
1. **A caller could leave orders that nobody could ever withdraw.** `lock 1-east`, with numbers that rose by 10^13, reached the largest number in 22 seconds. Listing the name with a new token should then have let the operator clear it, but every `withdraw *` got `stale`, and the wind alarm was shut out for good.
2. **Locking a blind could move it.** A poll showed `height=100`, and a lock just afterward gave `height=62`, if the clock had been set back 30 seconds over a row of the sun table. And if a row began while a lock was being saved, polls showed 100, then 62, and then 100 and locked. It should stay at 100 in both.
3. **A refused withdrawal could end a newer lock.** `11800000000000 … withdraw east` got `too_far_ahead`. After `1800000000500 … lock east`, a late copy of it was carried out, against rule 6.
4. **A token whose role doesn't exist could act as its name.** With `cleo 4 A` and `cleo 40 B` in the callers file, the server started, and B could withdraw Cleo's locks.

### For the owner to decide
The spec doesn't settle these, so the review left them unchanged. The owner has since decided them, and NOTES.md and README.md have today's rules.
- **A new or renamed window misses a standing `alarm *`.** After a restart in a storm, it polled as `height=22 control=auto`. Resending the alarm with its old number said `ok blinds=9`, and didn't raise it. A renamed window loses its lock too. The alternative is to apply standing orders on `*` to new windows at startup. Until then, have the wind sensor repeat its alarm with new numbers.
- **A locked blind stays down in a storm,** as the spec says, and a lock never expires. So one that's forgotten can cost a blind. The only sign is `locked=N` in the alarm's reply.
- **A former cleaner's order ends their own lock.** After Cleo became staff, her `move` ended the lock and the blind moved at once. A schedule's `move *` would end all of that name's locks. The alternative is to refuse the order until they withdraw.
- **With a full or failing disk, the wind alarm gets `try_again`,** and no blind goes up. The alternative is to obey an alarm that isn't saved, which a restart would forget.
- **Any listed caller can delay the alarm.** A burst of 200 `withdraw *` from role 0 held it up for 0.3 s on 5,000 blinds, and for about 4 s when each had 100 orders. The alternative is a limit on each caller's pace.
- **Some mistakes in the callers file don't stop the server.** A token under 16 bytes is logged as easy to guess, and then never answered. A name that begins with `key:`, or the token B above, gets `bad_token`. So try each token once, above all the wind sensor's. The alternative is a reader of our own for that file, in place of the library's.
