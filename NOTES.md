# Notes

## Open questions about the spec
- **Does a cleaner's lock outrank the wind alarm?** The spec says that a locked blind never moves, whoever else asks, so it does. A locked blind that's down stays down in a storm.
- **Do staff outrank schedules?** The spec gives no order. We chose cleaner, wind alarm, staff, schedule, and then automatic control. Among equals, the latest order wins.
- **Who keeps the schedules?** They aren't among the things that the server is given, so a schedule is a caller that places and withdraws its orders on time.
- **Do the motors take time?** The spec gives no speed, so a blind is at its new position at once.

## Rules that must always hold
1. A blind that's locked for a window cleaner never moves, whoever else asks and wherever the sun goes.
2. The highest standing order controls a blind, and withdrawing it hands control to exactly the next highest one still standing.
3. Nobody can withdraw or replace my order, or place one above their own priority.
4. Automatic control leaves a shaded window open.
5. Automatic control keeps direct sun off the desks, and lowers a blind no further than that takes.
6. A datagram that arrives late or twice never undoes what I asked for after it.
7. An order that was confirmed still stands after a crash or a power cut.
