# Notes

## Rules that must always hold
1. A run is called saved only if its draining finishes before its worst segment reaches the ice
   limit, with this round's stops made at their printed times. No run is called saved if the water
   that my round moves would block it first, going by the coldest water as each valve opens.
2. I'm never asked to do two jobs at once, or to be at a valve or a switch before I can walk there.
3. A valve drains only connected pipe uphill of it, and never through pipe that has blocked.
4. Every run that isn't saved is named, in the report and on the card.
5. Heat is neither made nor lost: what the air takes comes from cooling water, from the heat that
   freezing releases, or from water that flows in.
6. Rounding to whole minutes never gives me time that I don't have. Deadlines are rounded down, and
   draining times and flows' stops up. A job that finishes in the very minute of a deadline doesn't
   save the run.
7. No valve is opened while water flows in any pipe that's connected to it, or while a supply to
   that pipe is on.
8. Neither a stop nor a chill ever loses a run that would have stayed open through the look-ahead
   had I done nothing, however many others that would save. Stopping flows never loses more runs
   than the round with no switches. Both hold even when there were too many orders to try.
9. The card has the report's own round and exit code, and each of its times is the report's added to
   the fault's.

## Other rules
The forecast:
- Deadlines have no hidden margin.
- A change of weather takes effect at the first step that begins at or after its hour, taken to the
  nearest second.
- When a run blocks, the water of every flow through it halts, and the run stays blocked even in a
  thaw.

Draining:
- Level pipe drains if it's above the valve. At the valve's own height it isn't uphill, so it only
  passes water on. Nothing is siphoned over a hump, and pipe beyond a dip isn't uphill.
- Draining water takes every way down, and both ways round a level ring. It only goes over a hump
  where there's no lower way.
- The technician stays at a valve until all its water is out, and nothing counts as drained before
  then. That includes water that spills over a hump, but not runs that an earlier job saved.
- All the water that a draining moves can chill, including what it pushes out of a dip, and a lost
  run's water at every valve. A run that has blocked counts as 0 °C.

Choosing the round:
- Every run counts the same. The fewest lost runs come first, then the fewest stops, and then
  deadline order. A search that's cut short still loses no more runs than deadline order would with
  no stops.
- A draining job's deadline is the earliest among the runs that it saves and the pipes on their way
  down. A stop has none.
- The technician doesn't wait at a switch, or for a chill to do less harm. Where later is better,
  another draining or stop may come first just to pass the time.
- The round never uses a valve that saves nothing. A run that would stay open only gets a job of its
  own to pass that time, to get its water out of another job's way, or because another job would
  chill it.
- A flow that has stopped, or a closed loop that has blocked, can't be stopped, so a stop never
  lengthens a flow.

What's read and printed:
- An unknown field is refused, and so is a number far outside what a station could have, such as a
  flow of over 20 m/s. The message gives the range. Lengths and heights are in whole millimetres.
- The ice in a run that's still open is rounded up to a whole percent, so it can show as the limit.
- "If left on" is the deadline if nothing is done, so it has no chill.
- The warnings of runs that a stop leaves full are in the order of the stops, and then of each
  flow's `through`. A run that two stopped flows share gets one for each.
