# Office Sun Blinds
A UDP server that plays a facade of motorized blinds. It works out how far the sun reaches into each room, past the shadows of nearby buildings, and lowers each blind just enough to keep it off the desks. Schedules, staff, the wind alarm and window cleaners can overrule that with orders, which are saved to disk.

## Running it
    stet build
    tmp/main --listen 127.0.0.1:7000 --site example/site.json --callers example/callers

Orders are kept in the folder `data`, or the one that `--data` names. After the first run, set `DATA_THERE=1`, so that the server refuses to start if that folder is missing, rather than forget its locks. The example is a south facade in London. Try it from bash, in another terminal:

    exec 3<> /dev/udp/127.0.0.1/7000
    ask() { echo "$*" >&3; timeout 2 head -n 1 <&3; }

    ask 0 demo-token-for-lobby sun 3-west 2027-02-10T12:00:00Z  # 0 ok reach=5990 height=16 slats=40
    ask 0 demo-token-for-lobby sun 1-west 2027-02-10T12:00:00Z  # 0 ok reach=0 height=100 slats=0
    ask 1 demo-token-for-ann move 2-east 40 30  # 1 ok height=40 slats=30 control=staff by=ann
    ask 1 demo-token-for-cleo lock 2-east       # 1 ok height=40 slats=30 control=cleaner by=cleo
    ask 1 demo-token-for-mast alarm '*'         # 1 ok blinds=9 locked=1
    ask 0 demo-token-for-lobby poll 2-east      # 0 ok height=40 slats=30 control=cleaner by=cleo
    ask 2 demo-token-for-cleo withdraw 2-east   # 2 ok height=100 slats=0 control=wind by=mast
    ask 2 demo-token-for-mast withdraw '*'      # 2 ok blinds=9 locked=0
    ask 0 demo-token-for-lobby poll 2-east      # 0 ok height=40 slats=30 control=staff by=ann

- **Stop the server before moving or replacing its data,** or a confirmed order can be lost.
- **A crowded facade restarts slowly after a crash,** and no alarm is heard meanwhile. With 200 orders on each of 5,000 blinds, that can take from 20 seconds to over a minute.

## The protocol
A request is one datagram of up to 1,024 bytes of UTF-8, `NUMBER TOKEN COMMAND …`, with a number below 2^63. The reply is `NUMBER ok …` or `NUMBER err REASON`. A datagram that doesn't begin with a number and a token of at least 16 bytes gets no reply. Nor does one that's too long or isn't UTF-8, and no part of it is carried out.

| Command | Who may | What it does |
|-|-|-|
| `poll BLIND` | anyone listed | Gives the blind's position, and who controls it |
| `poll BLIND TIME` | anyone listed | Gives what a poll would say at a future RFC 3339 time, sun included, if nobody wrote meanwhile |
| `orders BLIND [N]` | anyone listed | Counts the standing orders, asleep or awake, and gives the Nth highest, or the highest if N is left out |
| `sun BLIND [TIME]` | anyone listed | Gives the sun's reach in mm with the blind up, and the automatic position, now or at an RFC 3339 time |
| `lock BLIND` | cleaner (role 4) | Holds the blind where it is |
| `alarm BLIND` | wind (role 3) | Raises the blind |
| `move BLIND HEIGHT SLATS [TIMING]` | staff (role 2), schedule (role 1) | Sets its position |
| `withdraw BLIND` | anyone listed | Takes back the caller's own order, if there is one |

HEIGHT is the percent of the window that's uncovered, and SLATS is from 0 degrees (level) to 90 (shut). BLIND can be `*` for the whole facade in a poll with no TIME, a withdrawal, an alarm or a schedule's move. The last four commands are *writes*, and their reply is that of a poll just afterward.

| A reply about | Goes on, after `NUMBER ok` |
|-|-|
| A blind that an order controls | `height=40 slats=30 control=staff by=ann`, where `control` is `schedule`, `staff`, `wind` or `cleaner` |
| A blind that a timed order controls | The same, and then `until=2099-02-10T12:00:00Z` (always UTC) or `daily=19:00-07:00` |
| A blind whose limit has raised a staff move | The same with the raised height, and last of all `asked=20`, the height that the move asked for |
| A blind under automatic control | `height=62 slats=0 control=auto`, with no `by` |
| A blind's orders | `count=3`, and then that order in a poll's words, with its own position and no `asked`. If N is above the count, just the count |
| The whole facade | `blinds=9 locked=1` |
| The sun | `reach=3000 height=62 slats=0` |

The higher role controls a blind, and among equals the latest order. A caller has one order on a blind, so a new one replaces it, timing and all. With none standing and awake, control is automatic.

| TIMING | The order |
|-|-|
| `for SECONDS` | Ends that long after it's accepted, from 1 to 31536000 |
| `until TIME` | Ends at that RFC 3339 time |
| `daily FROM TO` | Is awake from FROM up to, but not including, TO, which may be past midnight. They're two different times, as HH:MM in UTC. Only a schedule may |
| None | Stands until it's withdrawn or replaced, unless it's from staff and the site file has `staff_seconds` |

**From its end on, an order is gone,** as if withdrawn, even if the server was down. Ends are rounded up to a whole second, and can't be after the year 9999. Sending the write again never extends or revives it. A daily order stands until it's withdrawn or replaced. Asleep, it controls nothing, but keeps its rank and counts toward `full`. No order that ends, wakes or falls asleep moves a blind that's locked, or whose lock is being saved.
- **Time is the server's clock.** If that's set back, an ended order may stand again until its end.
- **Daily hours don't follow summer time.** Place the order again when the clocks change.

**Staff can't have a blind below its limit,** if the site file gives its window a `lowest`. The limit is `lowest`, or the automatic height at that moment if that's lower, so that nobody is left with sun on their desk. A lower `move` is still accepted, and stands, ranks and ends as usual. While it's in control, the blind is at the height asked for or the limit, whichever is higher, with the slats as asked. So with a `lowest` of 60, `move 3-west 0 90` gives a height of 16 at noon in February, and 60 at dusk, without another write.
- The limit covers every move that was placed as staff, whatever its caller's role is now. If `lowest` is added, changed or taken out, standing moves follow that from the restart on.
- Schedules aren't limited. But **a standing staff move outranks the night schedule, so it keeps a limited blind open all night,** even if it asked for 0. Give such moves an end, as `staff_seconds` does for those that have none.
- A lock holds a blind where its limit had raised it to, and its reply has no `asked`. A limit never moves a blind that's locked, and stands still while a lock is being saved.

**Only a withdrawal ends a lock.** If a cleaner's role is changed, their `move` or `alarm` for a blind that they've locked gets `not_allowed`, and so does one on `*` while that window is in the site file. Likewise, while a former wind caller's `alarm *` stands, their `move` can't replace a wind order of theirs. Either can still withdraw, and then order as their new role allows. **Withdrawing a lock also ends that caller's former alarm on that blind,** since the lock took its place, so the blind may come down in the wind.

**`alarm *` stands until its caller's `withdraw *`.** Meanwhile it also covers any window that's added to the site file, is renamed or returns, as an ordinary wind order. If the caller withdraws from one blind, it stays withdrawn there. An alarm that was saved by a version without this rule covers only the blinds that it did then, until it's placed again with a new number. A schedule's `move *` covers only the windows that are there when it's placed.

**Each of a caller's writes needs a higher number than their last,** so that a late datagram can't undo a newer one. Count from 1, or use the time in milliseconds. Send one write at a time, and if no reply comes, send the same datagram again, which is safe. `poll`, `orders` and `sun` take any number.

| Reason | Meaning |
|-|-|
| `bad_token`, `bad_request`, `no_such_blind` | That part of the request is wrong |
| `not_allowed` | The caller's role can't give that order, or they have to withdraw their lock or alarm first |
| `stale last=N` | The number isn't above N, which is that of the caller's last write |
| `too_far_ahead last=N` | The number is more than 1,000 above both N and 10^13 |
| `full` | A blind already has 100 standing orders of that priority, and none is the caller's |
| `in_the_past` | The TIME of a move or a poll isn't in the future, and nothing else refuses it |
| `try_again` | Saving failed, or memory has no room for the order. The write may or may not stand, so send it again |

Tokens travel in the clear, so keep the server on a network that you trust.

## The files
Both are read at startup. **The callers file** has a line for each caller, with a name, a role and a random token of at least 16 bytes. Role 0 can't place orders. The file may be a pipe.
- The server refuses to start, with exit code 2, if any line has a token under 16 bytes, a name that begins with `key:` or `visitor:`, or a role above 4. The same goes for a token over 1,015 bytes, which fits in no request. One near that size fits only the shortest.
- It also refuses if the file lists no callers, has a CR that no LF follows, or has a token with anything but printable ASCII. The message gives what's wrong and any line's number, and never a token.
- **A file that's cut short can't always be told from a whole one.** The callers after the cut aren't heard, and nor is one whose token is cut after its 16th byte. So after copying the file, try the last line's token.
- A token may be given as `sha256:` and its hash in hex, even one that isn't printable ASCII. **A hash can't be measured,** so it's always accepted, and if its token is too short or too long, has a space in it or isn't UTF-8, that caller is never heard. Try such a token once.
- **A renamed caller is a new one,** even with the same token, and can't withdraw the old name's orders. Their `withdraw` says `ok`, and leaves those standing. So withdraw before renaming, or list the old name again to do so.

**The site file** is JSON, as in example/site.json. Lengths are whole millimeters. Every `left` is measured along the facade from one point of your choosing, to the right as you look out.
- `facing` is the way that the windows look, in degrees clockwise from north.
- `windows` has up to 5,000, by name. `floor` is above the ground, and `sill` is above the floor. A desk's `distance` is from the glass, and its `height` is above the floor. List a desk under every window that can light it.
- A window's `lowest` is optional, and sets its limit for staff. It's a whole number from 0 to 100, measured as HEIGHT is, or the server exits with code 2.
- **Don't rename a window while it's locked.** A window is known by its name alone, so the renamed one is new and has no lock, and its blind can move with a cleaner at it.
- `staff_seconds` is optional, and from 1 to 31536000, or the server exits with code 2. A staff `move` with no timing is taken as `for` that long. It doesn't cap a timing that's given, or change orders already placed.
- `buildings` are boxes on the ground, square to the facade and `distance` in front of it.
- `sun` gives the sun's azimuth and elevation in degrees, by date and time **in UTC**. Each date and each time holds until the next, and the last holds round to the first. So **each date needs a row for sunset,** with an elevation of 0 or less, or its last sun keeps blinds down all night. The server doesn't warn of that.

## Memory
The server's memory limit is `STET_MEMORY`, as in `STET_MEMORY=512M`, or else the container's or the machine's. **It keeps room for one `alarm *` and its `withdraw *`, whatever moves it has confirmed.**
- A move gets `try_again`, and changes nothing, unless it leaves room for that alarm and for a lock on every blind. Ended and withdrawn orders give their room back, and a move that only replaces its caller's order needs no more.
- Locks and further alarms use the room that moves have left, and get `try_again` when that's gone. Locks never take the first alarm's room.
- If there's no room for an alarm with this site and data, the server exits with code 2, and says how much it needs. It always restarts on data that it wrote with the same site and memory, unless the callers file has grown and has over 1,000 callers.

To have nothing refused for memory, add these up. They allow for the copies that a write on `*` makes.

| For | Bytes |
|-|-|
| The server, with up to 1,000 callers | 12,600,000, and 1,000 for each further caller |
| Each window, including any that has left the site file after a write | 5,000, and 10 for each byte of its name and of the longest cleaner's name |
| Each desk or building | 100 |
| Each row of the sun table | 200 |
| Each standing order, on each blind that it's for | 900, and 10 for each byte of its caller's name |

So the example runs in 16M, which is the least that can be set. With 5,000 windows and callers' names of up to 10 bytes:

| `STET_MEMORY` | 32M | 64M | 128M | 256M | 512M | 2G |
|-|-|-|-|-|-|-|
| Moves on every blind | None, but it takes an alarm | 5 | 19 | 46 | 99 | All that `full` allows, with every lock and alarm too |

## What's proved
These rules are proved for any given time. **Which time a request goes by is only tested.** Time stands still for a blind's polls while a cleaner's `lock` for it is being saved. It's proved that a lock doesn't stop time if its number is stale or too far ahead, though looking up the caller's last number for that is only tested.

**Control**
- At any time, the highest order that's standing and awake controls a blind and sets its position, subject to a staff move's limit, and no two orders tie. A withdrawal hands control to exactly the next highest, or to automatic control if there's none.
- An order never controls a blind from its end on, or outside its daily hours. Locks and alarms have neither.
- A lock keeps the position that the blind had, even one that a limit had raised. While someone else has it locked, no order or withdrawal moves it, and nor does the sun, time or a limit. It's only tested that this is the position that polls last showed, and that the blind stays still while the lock is saved.
- An alarm raises every blind that it's for, unless that blind is locked. `alarm *` is for every window that any later site file may have. A blind is up or locked for as long as an alarm stands on it.

**Limits**
- While a staff move controls a blind, its height is the one asked for or the limit, whichever is higher, and its slats are as asked. No other order is limited, and nor is automatic control.
- A limit never raises a blind so far that sun gets under it to a desk. Sun can still come between the slats, if the move leaves them open. When no sun would fall on a desk, a staff move never has the blind below `lowest`.
- A limit never changes the height that a standing move asked for. That `orders` shows that height, and reading `lowest` from the site file, are only tested.

**Writes,** on one blind or on `*`
- A write is accepted just when all of these hold. Saving it can still fail or find no room in memory, and which reason a refusal gives is only tested.
  - Its number is new, and not too far ahead.
  - The caller's role allows it, and they don't have to withdraw their own lock or `alarm *` first.
  - Any end is in the future, and within the year 9999.
  - The blinds exist and have room. Orders that have ended take up no room, and those that are asleep do.
- An accepted order then stands on every blind that it's for, at the caller's priority and the position asked for, except that `alarm *` leaves the caller's own lock on a window that's out of the site file. A withdrawal leaves none of the caller's orders there, and `withdraw *` covers windows that have left the site file.
- A move gets the hours or the end that was asked for, or that `staff_seconds` gives, rounded up to a whole second.
- A write leaves other blinds alone, and other callers' orders that haven't ended. A stale or repeated one changes nothing, so it can't move an end. That's proved of the saved orders, and not of what polls show.
- It would take 10^15 writes to use up a caller's numbers, and leave them none to withdraw by.
- A lock, or a standing `alarm *`, holds a blind until its own caller withdraws it from there. A former wind caller can turn their alarm into a lock.
- No saved change moves a blind that stays locked, changes an order that hasn't ended without a new write from that order's own caller, or takes a caller's number back. These, and the rule above, are also checked on every change as the server runs.

**Memory,** going by the server's own estimates. That those are enough, adding them up over the blinds, and that every write goes by the rule below are only tested.
- The rule that admits a write never lets the orders grow past what the server would start with.
- If no alarm stands, that rule admits alarms up to the room that's kept for one `alarm *`, whatever moves and locks there are.
- Making room removes or changes no order that's still standing.

**Replies**
- The only write that a request can make is its own, with the name and the role that were found for its token. It's confirmed only after the store has taken it. Parsing, and reading the callers file, are only tested.
- A stranger gets `bad_token` or no reply, whatever the server holds. That says nothing about timing.
- The words that describe a blind give its position after any limit, with its controlling order's role and caller, or else the automatic position. They end with `asked` just when a limit has raised the move. That a reply describes the right blind is only tested, and so are the words for a timing and the replies for `*` and `sun`.
- The list that `orders` picks from has just the standing orders, from the highest down. Picking the Nth is only tested.

**Daylight,** for any direction of the rays
- Automatic control leaves a window open if no rays reach the facade, if buildings hide the sun from its whole top edge, or if no sun would fall on a desk.
- Under automatic control, no direct sun passes under the blind onto a desk that's listed for its window, and some would if a lowered blind were 1% higher.
- The reach is 0 just when the window is shaded. Otherwise it's where the ray through the top of the glass lands, or the back wall.
- These follow rays to the desks and the buildings, for each square millimeter of glass. One that's partly in shadow counts as in shadow, so a sliver of sun under a millimeter across may get by.
- The sun table's date or time that's in force is the latest one that has begun, or else the last. Turning the clock into a date and a time, turning degrees into rays, and the slats' angle are only tested.

The proofs take the store's word for how it keeps rows, and that it saves nothing of a change that's refused. They don't rule out a panic, which would end that one request.

## What's only tested
- The slats, the reach and the height, from the sun's degrees on, against a separate ray tracer on 3,000 scenes, and the slats for every whole azimuth and elevation too.
- Races, and that confirmed orders survive crashes and power cuts with the same ends, by examples, simulation and a model.
- That a server that starts hears every caller in its file, on 400 drawn files, and on files with invisible characters pasted in.
- Changing the site, a window's `lowest` or the callers between runs, by examples and a model.
- Dropping oversized datagrams, and keeping tokens out of the log and the saved data.
- test/restarts.py changes the built server's files between runs, and gives it the callers through a pipe. It also runs timed moves and limits on the real clock, and opens data from before there were any.
- test/load.py loads the built server, and slow/largest.sh does so with 5,000 blinds. slow/refused_locks.py sends it locks with bad numbers while it's busy.
- test/memory.py, slow/ended_moves.py and slow/any_memory.py fill the built server's memory, and then need an answer to every write, an alarm that's carried out and a restart.

## How it's built
- **blind.stet** settles one blind's orders, by the ranks in **priority.stet**, and **acting.stet** says what each caller may do to it.
- **position.stet** has a blind's limit. It's applied whenever a position is worked out, and a move is saved as it was asked for.
- **timing.stet** has an order's end or daily hours, and **timing_rules.stet** works them out for a write. Nothing runs or is saved when an order ends or wakes. Each request judges the orders by its own time, and those that have ended are cleared away by their blind's next move, or when their room is needed.
- **sun.stet**, **rays.stet**, **shadow.stet** and **daylight.stet** go from the time to an automatic position, for the facade in **site.stet**. The lemmas for that geometry are in src/proofs/.
- **state.stet** saves the orders and carries out writes, which **numbering.stet** keeps in order. **pause.stet** stops time for a blind while its lock is being saved. **memory.stet** says which writes there's memory for.
- **main.stet** receives datagrams, and **talk.stet** answers them, with **protocol.stet** and **callers.stet**.
