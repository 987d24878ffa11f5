# Notes

## Rules that must always hold
1. A blind that's locked for a window cleaner never moves, whoever else asks and whatever the sun, the time or its limit does. The lock ends only when its own caller withdraws it.
2. Nor does the sun, the time or its limit move a blind while its lock is being saved, which comes before rules 3, 6 and 7. But a lock that arrives with a bad number changes nothing that a poll shows.
3. The highest order that's standing and awake controls a blind. When it's withdrawn, ends or falls asleep, control goes to exactly the next highest such order.
4. Nobody can withdraw or replace another caller's order, or place one above their own priority.
5. While `alarm *` stands, every blind in the site file is up, unless it's locked or that alarm was withdrawn from it. Time alone never ends an alarm, or moves a blind that one holds.
6. Automatic control leaves a shaded window open. It keeps direct sun off the desks, and lowers a blind no further than that takes.
7. While a staff move controls a blind, the blind is never below its limit, and is no higher than the move or the limit needs. The limit never changes the height that the move asked for.
8. A datagram that arrives late or twice never undoes what its caller asked for after it, or changes when an order ends.
9. A confirmed order survives a crash, a power cut or a restart, with the same end.
10. No caller can leave an order that can never be withdrawn.
11. No confirmed move can keep the wind alarm from being carried out.
12. A server that starts recognizes every caller in its callers file, within the limits that README.md gives.
13. The server always restarts on data that it wrote with the same site and memory, within the limit on callers that README.md gives.

## Other rules that a user would notice
- Motors take no time, so a blind is at its new position at once.
- With several cleaners on one blind, it stays locked until the last of them withdraws.
- A lock is being saved from when it arrives until its answer, and time stands still for its blind's polls meanwhile. So a poll can name an order that has just ended or fallen asleep, though `orders` and `full` go by the clock. The lock's number is judged on arrival, against its caller's last saved write. A bad one is refused at once, and a good one stops time even if a write that was sent just before makes it stale.
- An order on `*` is taken by every blind or by none.
- A write that's refused doesn't use up its number. So a late copy of it can still be carried out, until a write with that number or a higher one is accepted.
- `for` counts from when a write gets its turn to be saved, so time spent waiting behind other writes isn't taken off it.
- `in_the_past` goes by TIME as it was sent, before it's rounded up.
- Memory goes by an estimate with some to spare, so a move can be refused while some is still free. Any other reason to refuse it comes first.
- With little memory, fewer writes are saved at once, and the rest wait in the order that they came.
- A window that leaves the site file keeps its orders, in case it returns, and meanwhile only `withdraw *` can clear them. It never makes `alarm *` fail, and takes the alarm even if it has 100 wind orders already. If the alarm's own caller has locked it, it keeps that lock in place of the alarm.
- Sun that misses the desks is let in, so a window with no desks stays open. Desks don't shade each other, and nor do walls, frames or clouds.
- A lowered blind's tilt is the least whole degree that stops direct sun, taking the slats to be as wide as they are far apart. With the sun straight in front, that's 90 less twice the elevation, rounded up, and never below 0.
- The reach is measured straight in from the glass, and ends at the room's back wall.
