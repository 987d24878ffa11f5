# Reviews

## 2027-01-07: an independent review
Read the spec, the code and the claims, and tried each gap that README.md and NOTES.md name.

**Tried on the built server:** odd datagrams, numbers and times; odd names, roles and tokens, and a callers file through a pipe; site files with repeated, misspelled or missing parts; data that's cut short, damaged or in use; 5,000 windows, 20,000 buildings and a sun row for every minute of the year; and floods of requests. **In simulation:** a clock that's set back, and a slow, full or failing disk. `stet test --for 5m` passes, after mending one test that took a repeated reply for a new one. No fault was found in the geometry, or in who controls a blind.

### Bugs, all fixed
1. **A caller could leave orders that nobody could ever withdraw.** `lock 1-east`, with numbers that rose by 10^13, reached the largest number in 22 seconds. Listing the name with a new token should then have let the operator clear it, but every `withdraw *` got `stale`, and the wind alarm was shut out for good.
2. **Locking a blind could move it.** A poll showed `height=100`, and a lock just afterward gave `height=62`, if the clock had been set back 30 seconds over a row of the sun table. And if a row began while a lock was being saved, polls showed 100, then 62, and then 100 and locked. It should stay at 100 in both.
3. **A refused withdrawal could end a newer lock.** `11800000000000 … withdraw east` got `too_far_ahead`. After `1800000000500 … lock east`, a late copy of it was carried out, against rule 6.
4. **A token whose role doesn't exist could act as its name.** With `cleo 4 A` and `cleo 40 B` in the callers file, the server started, and B could withdraw Cleo's locks.

### For the owner to decide
The spec doesn't settle these, so the review left them unchanged. The owner has since decided them, and NOTES.md and README.md have today's rules.
- **A new or renamed window misses a standing `alarm *`.** After a restart in a storm, it polled as `height=22 control=auto`. Resending the alarm with its old number said `ok blinds=9`, and didn't raise it. A renamed window loses its lock too. The alternative is to apply standing orders on `*` to new windows at startup. Until then, have the wind sensor repeat its alarm with new numbers.
- **A locked blind stays down in a storm,** as the spec says, and a lock never expires. So one that's forgotten can cost a blind. The only sign is `locked=N` in the alarm's reply.
- **A former cleaner's order ends their own lock.** After Cleo became staff, her `move` ended the lock and the blind moved at once. A schedule's `move *` would end all of that name's locks. The alternative is to refuse the order until they withdraw.
- **With a full or failing disk, the wind alarm gets `try_again`,** and no blind goes up. The alternative is to obey an alarm that isn't saved, which a restart would forget.
- **Any listed caller can delay the alarm.** A burst of 200 `withdraw *` from role 0 held it up for 0.3 s on 5,000 blinds, and for about 4 s when each had 100 orders. The alternative is a limit on each caller's pace.
- **Some mistakes in the callers file don't stop the server.** A token under 16 bytes is logged as easy to guess, and then never answered. A name that begins with `key:`, or the token B above, gets `bad_token`. So try each token once, above all the wind sensor's. The alternative is a reader of our own for that file, in place of the library's.

## 2027-01-07: a second review, after timed moves and `lowest`
**Tried on the built server:** 16,000 random writes against a separate model, with timings, limits, kills, and changing roles and windows, and all agreed; the edges of times, timings and numbers; odd callers files and site files; data that's cut short, linked, or replaced while in use; 1,000 desks with 20,000 buildings; 5,000 blinds with 200 orders each; and repeated locks among other callers' writes. A clock that's set back was tried only by the project's own test.

### Bugs, since fixed
1. **Locks that are refused as `stale` keep an ended order in control, and stop the sun for their blind.** It takes a busy server, and lasted as long as the traffic did.
   - **Input:** the site has 5,000 copies of the example's `3-west`, named `w0` to `w4999`, with `"lowest": 60`. Twenty schedules each send `move * 70 0`. Cleo sends `1 lock w0` and `2 withdraw w0`, and Ann sends `move w0 80 90 for 2`. Then, for 30 s, six of the schedules repeat their move with a new number as soon as it's confirmed, while Cleo's old `1 lock w0` is sent again every 0.2 s. That datagram's answer is `err stale last=2`.
   - **Right answer:** from Ann's end on, `poll w0` gives `height=70 slats=0 control=schedule`, by rule 12. Its exception is for a lock that's being saved, and this one never can be. README.md said that a stale write "changes nothing, so it can't move an end".
   - **What it did:** at 22:07:12, 26 s after the end, the poll still gave `height=80 slats=90 control=staff by=ann until=2027-01-07T22:06:46Z`, while `orders w0` showed that her order was gone. It came right once the traffic stopped.
   - **The same with a limit,** against rule 15: under Ann's `move w0 0 90`, a new sun row lowered the limit to 16, and the blind stayed at 60 for 7 s, with sun on the desk.
   - The order ended on time without the stale locks, and with only two schedules busy, or none.

### For the owner to decide
The owner has since decided these, and NOTES.md and README.md have today's rules.
- **A forgotten staff move leaves a limited blind open all night.** With a `lowest` of 60, Ann's standing move to height 0 outranks the schedule's `move * 0 90 daily 19:00 07:00`. A poll for 23:00 gave `height=60 … asked=0`, though both asked for 0. That follows the rules, but the facade doesn't "still shut at night" there. `staff_seconds` helps only for moves with no timing.
- **A former wind caller's lock uses up their alarm.** Mast sent `alarm *`, became a cleaner, and locked and withdrew from `1-east`. It fell to Ann's height of 0 while the alarm still held the others. The alternative is to have that withdrawal end only the lock.
- **Replacing the data folder under a running server can lose a confirmed lock.** Just after a write, the folder was swapped for a copy. A lock sent at once got `ok`, nothing was logged, and it was gone after a restart. With a wait of 0.3 s or more it got `try_again`. So stop the server before moving its data.
- **A very crowded facade is slow to restart after a crash,** and no alarm is heard meanwhile. With 100 schedules and 100 alarms on each of 5,000 blinds it took 22 s, or 69 s with names of 255 bytes, against 0.4 s after a clean stop. With the 100 schedules alone it took 1 s.
- **Three gaps that README.md names are as it says.** A locked window that was renamed lost its lock with no warning, and `alarm *` took control of it. A wind caller listed by the hash of a short token was never answered. An ended order stood again when the clock was set back.

## 2027-01-07: a third review, where the second didn't look
**Tried on the built server:** memory limits from 32 to 512 MB; a limit on file size that's then lifted; 60 kills and stops while nine callers locked, moved and alarmed at once, which lost none of 34,000 confirmed writes and moved no locked blind; 2,000 writes on `*` in a row, watching memory and disk; each data file missing or empty, a copy made while running, and a data folder that holds other files; data from two earlier versions, and going back to them; a process that's suspended past an order's end; IPv6, a port in use and callers who vanish; leap seconds and times before 1970; hashes, repeated tokens and invisible characters in the callers file; the slats at each whole elevation up to 59; and an open-plan floor facing a city, through the year. The code hasn't changed since the second review, so its bug is still open.

### Bugs, since fixed
1. **With little memory, staff orders shut out the wind alarm, even after they've ended.** It takes a very crowded facade in a small container.
   - **Input:** set `STET_MEMORY=64M`, on 5,000 copies of the example's `3-west`, named `w0` to `w4999`. Timer sends `1 move * 0 90`. Staff callers then take turns to send `move wN 10 0 until T` for every blind, with one T about five minutes ahead, until one gets `try_again`. That was the 64th. After T, `orders w0` gives `count=1`. Mast then sends `1 alarm *`.
   - **Right answer:** `ok blinds=5000 locked=0`, with every blind up. README.md says that an ended order is gone, as if withdrawn, so only Timer's is left. Even an alarm that can't be saved should get `try_again`, by NOTES.md.
   - **What it did:** none of 30 tries in a minute got any reply, and `poll w0` still gave `height=0 slats=90 control=schedule by=timer`. It was the same after a restart, though Ann's `move w3 0 0` then got `ok`. Restarted with no memory limit, it took the alarm at once.
   - **With orders that still stand, it begins before any write is refused.** With untimed moves, and an `alarm *` and `withdraw *` after every fifth caller, the alarm went unanswered from 10 orders on each blind at 32 MB, 20 at 64 MB and 45 at 128 MB. A restart cured the last two. At 256 MB it worked with all 100. The log says `task stopped: Memory`.
2. **The slats can tilt one degree more than they need to.** This is slight, and lets no sun in.
   - **Input:** in the example's site, change the azimuth for `02-01` at `12:00` to 180, straight in front, and leave its elevation at 25. Ask `sun 3-west 2027-02-10T12:00:00Z`.
   - **Right answer:** `slats=40`. NOTES.md says that they tilt just enough to stop direct sun, which is 90 degrees less twice the elevation.
   - **What it did:** `slats=41`. With the sun straight in front, 29 of the whole elevations from 1 to 44 gave one degree too many.

### For the owner to decide
The owner has since decided these, and NOTES.md and README.md have today's rules.
- **A renamed caller's withdrawal says `ok`, and ends nothing.** Mast sent `alarm *`, and was then listed as `roof` with the same token. Its `withdraw *` gave `ok blinds=9 locked=0`, the usual reply, while polls still gave `control=wind by=mast`. Changing `cleo` to `Cleo` likewise left her lock, which kept that blind down under an alarm. That follows NOTES.md on removed callers, but README.md warns only against renaming a window.
- **Three kinds of damage to the callers file still start a server that won't hear the wind sensor.** Mast got `bad_token` when the file was cut off 17 bytes into its token, when a no-break space followed the token, and when the example's lines ended in CR alone, which leaves no callers at all. Only the second was logged. The alternative is to refuse a file that has no callers, no final line break or such a space.
- **A date with no sunset row keeps its blinds down all night,** as README.md warns, and nothing is logged. Without the example's `17:00` row for `02-01`, `3-west` polled as `height=1 slats=70 control=auto` for 23:00 and 06:30. The alternative is a warning at startup.
