# Notes

## Open questions
- **May a draining chill a run that would have stayed open, and leave it to block, if that saves
  more?** Taken as no, as it is for a stop: such a round is ruled out however many others it saves.
  So a short `--hours` can give up runs that a longer one saves.
- **Should a chill count water that goes on cooling after the valve opens?** The ticket's rule takes
  the coldest water as it opens, and is followed. Where a thinly lagged main spills into a well
  lagged dip, the dip's deadline is then late, which could break rule 1. README.md has figures.
- **Should "To spare" count the job's own chill?** The ticket keeps a saved run's printed times, so
  it doesn't, and it can show more time than there is. A late start chills the run later too.

## Rules that must always hold
1. A run is called saved only if its draining finishes before its worst segment reaches the ice
   limit, with this round's stops made at their printed times. No run is called saved if the water
   that my round moves would block it first.
2. I'm never asked to do two jobs at once, or to be at a valve or a switch before I can walk there.
3. A valve drains only connected pipe uphill of it, and never through pipe that has blocked.
4. Every run that isn't saved is named, in the report and on the card.
5. Heat is neither made nor lost: what the air takes comes from cooling water, from the heat that
   freezing releases, or from water that flows in.
6. Rounding to whole minutes never gives me time that I don't have.
7. No valve is opened while water flows in any pipe that's connected to it, or while a supply to
   that pipe is on.
8. Stopping flows never loses a run that would have stayed open through the look-ahead had I done
   nothing, and never loses more runs than the round with no switches. That's so even when there
   were too many orders to try.
9. The card has the report's own round and exit code, and each of its times is the report's added to
   the fault's.

## Other rules
- Water doesn't mix as it flows along a pipe, and deadlines have no hidden margin.
- Deadlines are rounded down to the minute, and draining times and flows' stops up. A job that
  finishes in the very minute of a deadline doesn't save the run.
- The ice in a run that's still open is rounded up to a whole percent, so it can show as the limit.
- The technician stays at a valve until all its water is out, and nothing counts as drained before
  then. That includes water that spills over a hump, and water in runs that are already lost, but
  not runs that an earlier job saved. So a lost run's water is waited for at every valve.
- A lost run's water also chills at every valve, and a run that has blocked counts as 0 °C.
- Draining water takes every way down, and both ways round a level ring. It only goes over a hump
  where there's no lower way. The water that it pushes out of a dip chills the runs beyond too.
- "If left on" is the deadline if nothing is done, so it has no chill.
- Level pipe drains if it's above the valve. At the valve's own height it isn't uphill, so it only
  passes water on. Nothing is siphoned over a hump, and pipe beyond a dip isn't uphill.
- A change of weather takes effect at the first step that begins at or after its hour, taken to the
  nearest second.
- When a run blocks, the water of every flow through it halts, and the run stays blocked even in a
  thaw.
- The technician doesn't wait at a switch, or for a chill to do less harm. Where later is better,
  another job may come first just to pass the time: draining a run that won't block, or stopping
  another flow. The round never uses a valve that saves nothing.
- A flow that has stopped, or a closed loop that has blocked, can't be stopped, so a stop never
  lengthens a flow.
- A run that's still open at the end of the look-ahead doesn't affect the exit code. It only gets a
  job of its own to get its water out of another job's way, to put off a stop or a chill, or because
  another job would chill it. If it's left full, it's named as not saved.
- A draining job's deadline is the earliest among the runs that it saves and the pipes on their way
  down. A stop has none.
- The warnings of runs that a stop leaves full are in the order of the stops, and then of each
  flow's `through`. A run that two stopped flows share gets one for each.
- Every run counts the same in choosing a round. The fewest lost runs come first, then the fewest
  stops, and then deadline order. If no stop helps, the round is the one with no switches.
- With more than about a dozen valves there may be too many orders to try. Where there are switches
  or chills, that can be so with over four valves or over two switches. The report then says so,
  though the card doesn't, and the round still loses no more runs than deadline order would with no
  stops.
- An unknown field is refused, and so is a number far outside what a station could have, such as a
  flow of over 20 m/s. The message gives the range. Lengths and heights are in whole millimetres.
