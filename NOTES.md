# Notes

## Open questions about the spec
None.

## Rules that must always hold
1. A blind that's locked for a window cleaner never moves, whoever else asks and wherever the sun goes.
2. The highest order that's standing and awake controls a blind, and withdrawing it hands control to exactly the next highest such order.
3. Nobody can withdraw or replace my order, or place one above their own priority.
4. Automatic control leaves a shaded window open.
5. Automatic control keeps direct sun off the desks, and lowers a blind no further than that takes.
6. A datagram that arrives late or twice never undoes what I asked for after it.
7. An order that was confirmed still stands after a crash or a power cut.
8. No caller can leave an order that can never be withdrawn.
9. While `alarm *` stands, every blind in the site file is up, unless it's locked or that alarm was withdrawn from it.
10. A lock ends only when its own caller withdraws it.
11. A server that starts recognizes every caller in its callers file, within the limits that README.md gives.
12. An order never controls a blind from its end on, or outside its daily hours. Control is then with exactly the next highest that's standing and awake. While the blind's lock is being saved, rule 13 comes first.
13. Time alone never ends a lock or an alarm, or moves a blind that one holds or whose lock is being saved.
14. No resent datagram, crash or restart changes when a confirmed order ends.
15. While a staff move controls a blind, the blind is never below its limit, and is no higher than the move or the limit needs. The limit is its window's `lowest`, or the automatic height if that's lower.
16. A limit never changes the height that a standing move asked for.
17. A lock that arrives with a bad number changes nothing that a poll shows.
18. No confirmed move can keep the wind alarm from being carried out.
19. The server always restarts on data that it wrote with the same site and memory, within the limit on callers that README.md gives.

## Other rules that a user would notice
- A lock outranks the wind alarm, even in a storm, so a locked blind that's down stays down.
- Staff outrank schedules.
- Motors take no time, so a blind is at its new position at once.
- An alarm that can't be saved gets `try_again`, like any write.
- Memory goes by an estimate with some to spare, so a move can be refused while some is still free. Any other reason to refuse it comes first.
- With little memory, fewer writes are saved at once, and the rest wait in the order that they came.
- A caller's pace isn't limited, so any listed caller can delay the wind alarm.
- A write's number can be at most 1,000 above its caller's last or 10^13, whichever is higher.
- Removing a caller from the callers file doesn't end their orders. To clear them, list that name again with a new token, and send `withdraw *`. The name keeps its numbering, and a `stale` reply says which number to go above.
- A name has one role, or the server won't start.
- If the operator changes a caller's role, their standing orders keep their old priority.
- While a cleaner's lock is being saved, time stands still for its blind's polls, so that it doesn't jump back when the lock is confirmed. For that moment it stops following the sun, and a poll can name an order that has just ended or fallen asleep. `orders` and `full` go by the clock.
- A lock's number is judged as it arrives, against its caller's last write that has been saved. A bad one is refused at once. One that's good then counts as being saved until its answer, even if a write that was sent just before it makes it stale.
- A blind's limit stands still with the sun while its lock is being saved, since rule 13 comes before rule 15.
- A lock holds a blind where its limit had raised it to, and keeps that height if the limit or `lowest` then changes. Its reply has no `asked`.
- `for` counts from when a write gets its turn to be saved, so time spent waiting behind other writes isn't taken off it.
- `in_the_past` goes by TIME as it was sent, before it's rounded up.
- With several cleaners on one blind, it stays locked until the last of them withdraws.
- Staff and cleaners can't order `*`. One person shouldn't move everyone's blinds, or shut the wind alarm out of the whole facade.
- An order on `*` is taken by every blind or by none.
- A window that's out of the site file never makes `alarm *` fail. It takes the alarm even if it has 100 wind orders already. If the alarm's own caller has locked it, it keeps that lock in place of the alarm.
- A window that leaves the site file keeps its orders, in case it returns. Meanwhile only `withdraw *` can clear them.
- A write that's refused doesn't use up its number. So a late copy of it can still be carried out, until a write with that number or a higher one is accepted.
- Sun that misses the desks is let in, so a window with no desks stays open. Desks don't shade each other, and nor do walls, frames or clouds.
- A lowered blind's tilt is the least whole degree that stops direct sun, taking the slats to be as wide as they are far apart. With the sun straight in front, that's 90 less twice the elevation, rounded up, and never below 0.
- The reach is measured straight in from the glass, and ends at the room's back wall.
