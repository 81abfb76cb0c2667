# Notes

## Open questions
- **What is the ice limit?** SPEC.md doesn't give a number. It's a share of the bore's cross-section,
  25% unless the station file says otherwise.
- **May the technician stop a pump in order to drain?** Taken as no. A valve stays shut while water
  flows in any pipe that's connected to it, so draining one run can never make another freeze
  sooner. To plan on stopping a pump, give its flow an earlier `stops_after_minutes`.
- **Is the round always in deadline order?** It is, unless another order saves more runs. The report
  says when that's so.

## Rules that must always hold
1. A run is called saved only if its draining finishes before its worst segment reaches the ice
   limit.
2. I'm never asked to do two jobs at once, or to be at a valve before I can walk there.
3. A valve drains only connected pipe uphill of it, and never through pipe that has blocked.
4. Every run that isn't saved is named.
5. Heat is neither made nor lost: what the air takes comes from cooling water, from the heat that
   freezing releases, or from water that flows in.
6. Rounding to whole minutes never gives me time that I don't have.
