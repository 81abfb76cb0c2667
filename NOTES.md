# Notes

## Open questions
- **Does water mix as it flows along a pipe?** Taken as no, which keeps the coldest water cold. Real
  pipe mixes a little, so a few centimetres of cold supply may be given too early a deadline.
- **Should deadlines have a margin built in?** They have none. README.md lists the borderline cases
  in which one can still be late.
- **Should a lost run's water be waited for again at every valve?** Taken as yes, which is cautious
  but can give up a run. If a large main has blocked, the spur below it is lost whenever the spur's
  own valve is too slow for both, even if the main has a large valve. The alternative is to count
  water as gone once any job has waited for it, and to allow jobs that save nothing themselves.
- **Is pipe beyond a dip "uphill" of a valve?** Taken as no, so it's reported as one that no valve
  drains, even if it's above the hump and all its water would spill over.
- **Should a run that blocks after the look-ahead be drained?** Taken as no. The example's fire main
  does block in the end, but by default it gets no time and no job. The alternative is to look
  ahead until every run has blocked or can't.
- **What is the ice limit?** SPEC.md doesn't give a number. It's a share of the bore's
  cross-section, 25% unless the station file says otherwise.
- **May the technician stop a pump in order to drain?** Taken as no. A valve stays shut while water
  flows in any pipe that's connected to it, so draining one run can never make another freeze
  sooner. To plan on stopping a pump, give its flow an earlier `stops_after_minutes`.
- **Is the round always in deadline order?** It is, unless another order saves more runs. The report
  says when that's so.

## Rules that must always hold
1. A run is called saved only if its draining finishes before its worst segment reaches the ice
   limit.
2. I'm never asked to do two jobs at once, or to be at a valve before I can walk there.
3. A valve drains only connected pipe uphill of it, and never through pipe that has blocked.
4. Every run that isn't saved is named.
5. Heat is neither made nor lost: what the air takes comes from cooling water, from the heat that
   freezing releases, or from water that flows in.
6. Rounding to whole minutes never gives me time that I don't have.

## Other rules
- Deadlines are rounded down to the minute, and draining times and flows' stops up. A job that
  finishes in the very minute of a deadline doesn't save the run.
- The ice in a run that's still open is rounded up to a whole percent, so it can show as the limit.
- The technician stays at a valve until all its water is out, and nothing counts as drained before
  then. That includes water that spills over a hump, and water in runs that are already lost, but
  not runs that an earlier job saved.
- Level pipe drains if it's above the valve. At the valve's own height it isn't uphill, so it only
  passes water on. Nothing is siphoned over a hump.
- A change of weather takes effect at the first step that begins at or after its hour, taken to the
  nearest second.
- When a run blocks, every flow through it stops, and the run stays blocked even in a thaw.
- A flow that has stopped is taken to be shut off from its supply, so it doesn't refill the pipes.
- A run that's still open at the end of the look-ahead doesn't affect the exit code. It only gets a
  job of its own to get its water out of another job's way. If it's left full, it's named as not
  saved.
- A job's deadline is the earliest among the runs that it saves and the pipes on their way down.
- Every run counts the same in choosing a round.
- With more than about a dozen valves there may be too many orders to try. The report then says so,
  and the round still saves at least as many runs as deadline order would.
- An unknown field is refused, and so is a number far outside what a station could have, such as a
  flow of over 20 m/s. The message gives the range. Lengths and heights are in whole millimetres.
