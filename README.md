# Office Sun Blinds
This is a UDP server that plays a facade of motorized blinds. It works out how far the sun reaches into each room, past the shadows of nearby buildings, and lowers each blind just enough to keep the sun off the desks. Schedules, staff, the wind alarm and window cleaners can overrule that with orders, which are saved to disk.

To run it for a building, read [the files](#the-files), [memory](#memory), [exit codes](#exit-codes) and the [warnings](#warnings). To write a caller, read [the protocol](#the-protocol). The last sections say [what's proved](#whats-proved), [what's only tested](#whats-only-tested) and [how to work on it](#working-on-it).

## Try it
Build the server, and start it on the example, which is a south facade in London:

    stet build
    tmp/main --listen 127.0.0.1:7000 --site example/site.json --callers example/callers

Then ask it from bash, in another terminal. These are the replies of a first run, with no saved orders.

    exec 3<> /dev/udp/127.0.0.1/7000
    ask() { echo "$*" >&3; timeout 2 head -n 1 <&3; }

    ask 0 demo-token-for-lobby sun 3-west 2027-02-10T12:00:00Z  # 0 ok reach=5990 height=16 slats=40
    ask 0 demo-token-for-lobby sun 1-west 2027-02-10T12:00:00Z  # 0 ok reach=0 height=100 slats=0
    ask 1 demo-token-for-ann move 2-east 40 30  # 1 ok height=40 slats=30 control=staff by=ann
    ask 1 demo-token-for-cleo lock 2-east       # 1 ok height=40 slats=30 control=cleaner by=cleo
    ask 1 demo-token-for-mast alarm '*'         # 1 ok blinds=9 locked=1
    ask 0 demo-token-for-lobby poll 2-east      # 0 ok height=40 slats=30 control=cleaner by=cleo
    ask 2 demo-token-for-cleo withdraw 2-east   # 2 ok height=100 slats=0 control=wind by=mast
    ask 2 demo-token-for-mast withdraw '*'      # 2 ok blinds=9 locked=0
    ask 0 demo-token-for-lobby poll 2-east      # 0 ok height=40 slats=30 control=staff by=ann

## The files
The server reads the site file and the callers file at startup, so restart it after changing either.

### The site file
The file that `--site` names is JSON, as in example/site.json. Lengths are whole millimeters. Every `left` is measured along the facade from one point of your choosing, to the right as you look out.
- `facing` is the way that the windows look, in degrees clockwise from north.
- `windows` has up to 5,000 windows, by name. `floor` is above the ground, and `sill` is above the floor. A desk's `distance` is from the glass, and its `height` is above the floor. List a desk under every window that can light it.
- A window's `lowest` is optional, and [limits how far staff can lower its blind](#limits-for-staff). It's a whole number from 0 to 100, measured as a blind's HEIGHT is.
- `buildings` are boxes on the ground, square to the facade and `distance` in front of it.
- `sun` gives the sun's azimuth and elevation in degrees, by date and time in UTC. Each date and each time holds until the next, and the last holds round to the first.
- `staff_seconds` is optional, and is from 1 to 31536000. A staff move with no timing lasts that long. It doesn't cap a timing that's given, or change orders that are already placed.

### The callers file
The file that `--callers` names may be a pipe. It has a line for each caller, as in example/callers, with a name, a role and a random token. The roles are 0 for a caller who only looks, 1 for a schedule, 2 for staff, 3 for the wind alarm and 4 for a cleaner. A token may be given as `sha256:` and its hash in hex, even one that isn't printable ASCII.

The server refuses the file in each of these cases. Its message gives what's wrong and any line's number, and never a token.
- The file lists no callers, or has a CR that no LF follows.
- A name begins with `key:` or `visitor:`, has two roles, or has a role above 4.
- A token has anything but printable ASCII, or is under 16 bytes or over 1,015. One near that size fits only in the shortest requests.

### The data folder
Orders are kept in the folder `data`, or the one that `--data` names. After the first run, set `DATA_THERE=1`, so that the server refuses to start if that folder is missing, rather than forget its locks.

## Memory
The memory limit is `STET_MEMORY`, as in `STET_MEMORY=512M`, or else the container's or the machine's. The example runs in 16M, which is the least that can be set. With 5,000 windows, and callers' names of up to 10 bytes, this many moves fit on every blind:

| `STET_MEMORY` | 32M | 64M | 128M | 256M | 512M | 2G |
|-|-|-|-|-|-|-|
| Moves | None, but it takes an alarm | 5 | 19 | 46 | 99 | All that `full` allows, with every lock and alarm too |

For another site, add these up to have nothing refused for memory.

| For | Bytes |
|-|-|
| The server, with up to 1,000 callers | 12,600,000, and 1,000 for each further caller |
| Each window, including any that has left the site file after a write | 5,000, and 10 for each byte of its name and of the longest cleaner's name |
| Each desk or building | 100 |
| Each row of the sun table | 200 |
| Each standing order, on each blind that it's for | 900, and 10 for each byte of its caller's name |

The server keeps memory for one `alarm *` and its `withdraw *`, whatever moves it has confirmed.
- A move gets `try_again`, and changes nothing, unless it leaves enough for that alarm and for a lock on every blind. Ended and withdrawn orders give their memory back, and a move that only replaces its caller's order needs no more.
- Locks and further alarms use what the moves have left, and get `try_again` when that's gone. Locks never take the first alarm's memory.
- If an alarm doesn't fit with this site and data, the server won't start, and says how much it needs. It always restarts on data that it wrote with the same site and memory, unless the callers file has grown and has over 1,000 callers.

## Exit codes
| Code | Meaning |
|-|-|
| 0 | The server was told to stop. |
| 1 | It failed for a reason that isn't below. |
| 2 | An option, the site file or the callers file is wrong, memory is too small, or `DATA_THERE=1` and the data is missing. |
| 3 | Another server is using the data folder. |
| 4 | The data is damaged. |

## Warnings
### The wind and the cleaners
- **A locked blind stays down in a storm,** and a lock never expires. The only sign is `locked=N` in the alarm's reply.
- **An alarm can be late or refused.** Callers' pace isn't limited, so any listed caller can delay it. If it can't be saved, it gets `try_again`.
- **A crowded facade restarts slowly after a crash,** and no alarm is heard meanwhile. With 200 orders on each of 5,000 blinds, that can take from 20 seconds to over a minute.
- **Don't rename a window while it's locked.** The renamed window is a new one with no lock, so its blind can move with a cleaner at it.
- **Withdrawing a lock also ends that caller's former alarm on that blind,** since the lock took its place. So the blind may come down in the wind.
- **An `alarm *` that an early version saved doesn't cover new windows,** until it's placed again with a new number.

### Callers
- **Tokens travel in the clear,** so keep the server on a network that you trust.
- **A callers file that's cut short can't always be told from a whole one.** The callers after the cut aren't heard, and nor is one whose token is cut after its 16th byte. So after copying the file, try the last line's token.
- **A hashed token can't be checked at startup,** so try it once. If it's too short or too long, has a space in it or isn't UTF-8, its caller is never heard.
- **A renamed caller is a new one,** even with the same token. Their `withdraw` says `ok`, and leaves the old name's orders standing.
- **Removing a caller doesn't end their orders.** So withdraw before you rename or remove one. Otherwise list the old name again, with a new token if need be, and send `withdraw *`. A `stale` reply says which number to go above.

### The data, the sun and the clock
- **Stop the server before moving or replacing its data,** or a confirmed order can be lost.
- **Each date in the sun table needs a row for sunset,** with an elevation of 0 or less, or its last sun keeps blinds down all night. The server doesn't warn of that.
- **A standing staff move keeps a limited blind open all night,** even if it asked for 0, since it outranks the night schedule. Give such moves an end, as `staff_seconds` does.
- **If the server's clock is set back,** an ended order may stand again until its end.
- **Daily hours don't follow summer time.** Place the order again when the clocks change.
- **`reach` can be a millimeter out,** since the rays' direction is rounded.

## The protocol
A request is one datagram of up to 1,024 bytes of UTF-8, `NUMBER TOKEN COMMAND …`, with a number below 2^63. The reply is `NUMBER ok …` or `NUMBER err REASON`. A datagram is ignored if it's too long, isn't UTF-8, or doesn't begin with a number and a token of at least 16 bytes.

| Command | Who may | What it does |
|-|-|-|
| `poll BLIND` | anyone listed | Gives the blind's position, and who controls it |
| `poll BLIND TIME` | anyone listed | Gives what a poll would say at a future time, sun included, if nobody wrote meanwhile |
| `orders BLIND [N]` | anyone listed | Counts the standing orders, asleep or awake, and gives the highest or the Nth highest |
| `sun BLIND [TIME]` | anyone listed | Gives the sun's reach in mm with the blind up, and the automatic position, now or at any time |
| `lock BLIND` | cleaner | Holds the blind where it is |
| `alarm BLIND` | wind | Raises the blind |
| `move BLIND HEIGHT SLATS [TIMING]` | staff, schedule | Sets its position |
| `withdraw BLIND` | anyone listed | Takes back the caller's own order, if there is one |

HEIGHT is the percent of the window that's uncovered, and SLATS is from 0 degrees (level) to 90 (shut). TIME is in RFC 3339, though `sun` alone also takes an offset such as `+01` or `+0100`. BLIND can be `*` for the whole facade in a poll with no TIME, a withdrawal, an alarm or a schedule's move.

The last four commands are *writes*, and each of a caller's writes needs a higher number than their last, so that a late datagram can't undo a newer one. Count from 1, or use the time in milliseconds. Send one write at a time, and if no reply comes, send the same datagram again, which is safe. The other commands take any number.

### Replies
A write's reply is that of a poll just afterward.

| A reply about | Goes on, after `NUMBER ok` |
|-|-|
| A blind that an order controls | `height=40 slats=30 control=staff by=ann`, where `control` is `schedule`, `staff`, `wind` or `cleaner` |
| A blind that a timed order controls | The same, and then `until=2099-02-10T12:00:00Z` (always UTC) or `daily=19:00-07:00` |
| A blind whose limit has raised a staff move | The same with the raised height, and last of all `asked=20`, the height that the move asked for |
| A blind under automatic control | `height=62 slats=0 control=auto` |
| A blind's orders | `count=3`, and then that order in a poll's words, with its own position and no `asked`. If N is above the count, just the count |
| The whole facade | `blinds=9 locked=1` |
| The sun | `reach=3000 height=62 slats=0` |

| Reason | Meaning |
|-|-|
| `bad_token`, `bad_request`, `no_such_blind` | That part of the request is wrong. |
| `stale last=N` | The number isn't above N, which is that of the caller's last write. |
| `too_far_ahead last=N` | The number is more than 1,000 above both N and 10^13. |
| `not_allowed` | The caller's role can't give that order, or they have to withdraw their lock or alarm first. |
| `full` | A blind already has 100 standing orders of that priority, and none is the caller's. |
| `in_the_past` | The TIME of a move or a poll isn't in the future, and nothing else refuses it. |
| `try_again` | Saving failed, or memory is short. The write may or may not stand, so send it again. |

### Who controls a blind
The order of the highest role controls a blind, and among equals the latest. With none standing and awake, control is automatic. A caller has one order on a blind, so a new one replaces it, timing and all.

`alarm *` stands until its caller's `withdraw *`. Meanwhile it also covers any window that's added to the site file, is renamed or returns. If the caller withdraws from one blind, it stays withdrawn there. A schedule's `move *` covers only the windows that are there when it's placed.

If a caller's role is changed, their standing orders keep their old priority. A former cleaner's `move` or `alarm` gets `not_allowed` if it's for a window in the site file that they've locked, even by `*`. While a former wind caller's `alarm *` stands, their `move` can't replace a wind order of theirs. Either can withdraw, and then order as their new role allows.

### Timed moves
| TIMING | The order |
|-|-|
| `for SECONDS` | Ends that long after it's accepted, from 1 to 31536000 |
| `until TIME` | Ends at that time |
| `daily FROM TO` | Is awake from FROM up to, but not including, TO, which may be past midnight. They're two different times, as HH:MM in UTC. Only a schedule may ask for this |
| None | Stands until it's withdrawn or replaced, unless `staff_seconds` applies |

From its end on, an order is gone as if withdrawn, even if the server was down. Ends are rounded up to a whole second, and can't be after the year 9999. Sending the write again never extends or revives it. A daily order stands until it's withdrawn or replaced. While it's asleep it controls nothing, but it keeps its rank and counts toward `full`.

### Limits for staff
A blind's *limit* is its window's `lowest`, or the automatic height at that moment if that's lower, so that nobody is left with sun on their desk. A staff move below it is still accepted, but while it's in control the blind is at the limit, with the slats as asked. So with a `lowest` of 60, `move 3-west 0 90` gives a height of 16 at noon in February, and 60 at dusk.

The limit covers every move that was placed as staff, and no schedule's. If `lowest` changes, standing moves follow it from the restart on. A lock holds a blind where its limit had raised it to, and its reply has no `asked`.

## What's proved
`stet prove` proves these rules for every input, at any given time. The proofs take the store's word for how it keeps rows, and that it saves nothing of a change that's refused. They don't rule out a panic, which would end that one request.

**Control**
- The highest order that's standing and awake controls a blind, and no two orders tie. A withdrawal hands control to exactly the next highest, or else to automatic control.
- An order never controls a blind from its end on, or outside its daily hours. Locks and alarms have neither.
- A lock keeps the position that the blind had. No other caller's write moves it, and nor does the sun, time or a limit.
- A blind is up or locked for as long as an alarm stands on it. `alarm *` is for every window that any later site file may have.
- Under a staff move, a blind is at the height asked for or the limit, whichever is higher, with the slats as asked. The move itself is unchanged, and nothing else is limited.
- A limit never raises a blind so far that sun gets under it to a desk, though sun can come between slats that the move leaves open. When no sun would fall on a desk, a staff move never has the blind below `lowest`.

**Writes**
- A write is accepted just when its number is new and not too far ahead, the caller's role allows it, they don't have to withdraw first, any end is in the future and within the year 9999, and its blinds exist and aren't full. Saving it can still fail.
- An accepted order stands on every blind that it's for, with the caller's priority, and the position and timing that were asked for or that `staff_seconds` gives. The exception is that `alarm *` leaves the caller's own lock on a window that's out of the site file.
- A withdrawal leaves none of the caller's orders there, and `withdraw *` covers windows that have left the site file.
- A write leaves other blinds alone, and other callers' orders that haven't ended. A stale or repeated one changes no saved order.
- A lock doesn't stop time for its blind if its number is stale or too far ahead.
- It would take 10^15 writes to use up a caller's numbers, and leave them none to withdraw by.
- A lock, or a standing `alarm *`, holds a blind until its own caller withdraws it from there, though a former wind caller can turn their alarm into a lock. No saved change moves a blind that stays locked, changes a standing order without its caller's write, or takes a caller's number back. The server also checks these on every change.

**Memory,** going by the server's own estimates
- The rule that admits a write never lets the orders grow past what the server would start with.
- If no alarm stands, that rule admits alarms up to the memory that's kept for one `alarm *`, whatever moves and locks there are.
- Freeing memory removes or changes no order that's still standing.

**Replies**
- The only write that a request can make is its own, with the name and the role that were found for its token. It's confirmed only after the store has taken it.
- A stranger gets `bad_token` or no reply, whatever the server holds. That says nothing about how long the reply takes.
- The words that describe a blind give its position after any limit, with its controlling order's role and caller, or else the automatic position. They end with `asked` just when a limit has raised the move.
- The list that `orders` picks from has just the standing orders, from the highest down.

**Daylight,** for any direction of the rays
- Automatic control leaves a window open if no rays reach the facade, if buildings hide the sun from its whole top edge, or if no sun would fall on a desk.
- Under automatic control, no direct sun passes under the blind onto a desk that's listed for its window, and some would if a lowered blind were 1% higher. A square millimeter of glass that's partly in shadow counts as in shadow, so a thinner sliver of sun may get by.
- The reach is 0 just when the window is shaded. Otherwise it's where the ray through the top of the glass lands, or the back wall.
- The sun table's date or time that's in force is the latest one that has begun, or else the last.

## What's only tested
- **Which time a request goes by** is only tested. That includes that a blind stays still while its lock is being saved, that the lock finds it where polls last showed it, and looking up the caller's last number beforehand.
- **Races, crashes and power cuts** are tested by examples, simulation and models, and so is changing the site or the callers between runs. Confirmed orders have to survive with the same ends.
- **Reading requests and files,** `lowest` included, is tested by examples. That a server that starts hears every caller is also tested on 400 drawn files, and on files with invisible characters pasted in.
- **The rest of each reply** is tested by examples and models. That's which reason a refusal gives, that a reply describes the right blind, which order `orders` picks and the height that it shows, the words for a timing, and the replies for `*` and `sun`.
- **Turning the clock into a date and a time, degrees into rays, and the slats' angle** are only tested. A separate ray tracer checks the slats, the reach and the height on 3,000 scenes, and the slats for every whole azimuth and elevation.
- **That the memory estimates are enough,** that they're added up rightly and that every write goes by them are only tested. Scripts fill the built server's memory, and then need an answer to every write, an alarm that's carried out and a restart.
- Tests also check that oversized datagrams are dropped, that tokens stay out of the log and the saved data, and that data from before timed moves still opens.

## Working on it
NOTES.md has the rules that must always hold, and AGENTS.md has a map of the code. A change has to pass the first two of these commands:

    stet prove --thorough
    stet test --thorough --scripts
    slow/run.sh                     # every slow script, which takes several minutes
    slow/run.sh any_memory.py 3 4   # just one, with its arguments

Keep `--thorough` with `--scripts`. Without it the scripts get a development build, which needs more memory than test/memory.py gives it. The memory estimates were measured, so run slow/any_memory.py after upgrading Stet.
