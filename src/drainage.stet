// Which pipes a valve drains, until when, and which others their water passes through.
import graph { Graph }
import ./station { Height }

// `from` and `to` are points. The pipe may be blocked from the minute `deadline` on.
pub data Pipe { from: Size, to: Size, deadline: Int }

pub data Network { heights: List<Height>, pipes: List<Pipe> }
  where every pipe in pipes { pipe.from < heights.size and pipe.to < heights.size }

// A pipe taken from one end to the other.
pub data Leg { pipe: Size, from: Size, to: Size }

// The leg follows a real pipe, doesn't go down, and isn't blocked before `until`.
pub spec fn is_open_climb(network: Network, leg: Leg, until: Int) -> Bool {
  pipe = network.pipes.get(leg.pipe) else return false
  ((leg.from == pipe.from and leg.to == pipe.to) or (leg.from == pipe.to and leg.to == pipe.from))
    and network.heights[leg.from] <= network.heights[leg.to]
    and until <= pipe.deadline
}

// The legs lead from the valve to `end` with no gap, so water there can run down to the valve.
pub spec fn is_way_up(network: Network, valve: Int, legs: [Leg], end: Int, until: Int) -> Bool {
  (every leg in legs { is_open_climb(network, leg, until) })
    and (every at in 1..legs.size { legs[at - 1].to == legs[at].from })
    and if legs.size == 0 {
      end == valve
    } else {
      legs[0].from == valve and legs[legs.size - 1].to == end
    }
}

// Until that minute, the pipe is at the top of an open way up from the valve, and is above it.
pub spec fn drains(network: Network, valve: Int, pipe: Int, until: Int) -> Bool {
  any legs: List<Leg>, top: Leg {
    top.pipe == pipe
      and is_way_up(network, valve, legs, top.from, until)
      and is_open_climb(network, top, until)
      and 0 <= valve < network.heights.size
      and network.heights[valve] < network.heights[top.to]
  }
}

spec fn has_pipe_between(network: Network, a: Size, b: Size) -> Bool {
  any pipe in network.pipes {
    (pipe.from == a and pipe.to == b) or (pipe.from == b and pipe.to == a)
  }
}

// Pipes lead from the valve through these points, up or down.
pub spec fn is_route(network: Network, valve: Size, points: [Size]) -> Bool {
  points.size > 0
    and points[0] == valve
    and every at in 1..points.size { has_pipe_between(network, points[at - 1], points[at]) }
}

pub spec fn is_connected(network: Network, valve: Size, point: Size) -> Bool {
  any points: List<Size> {
    is_route(network, valve, points) and points[points.size - 1] == point
  }
}

// Each pipe from its lower end, and a level one from both.
fn Network.climbs(self) -> List<Leg> {
  claim every leg in result {
    leg.pipe < @pipes.size and is_open_climb(self, leg, @pipes[leg.pipe].deadline)
  }

  var legs = List<Leg>()
  for index, pipe in @pipes {
    if @heights[pipe.from] <= @heights[pipe.to] {
      legs.push(Leg { pipe: index, from: pipe.from, to: pipe.to })
    }

    if @heights[pipe.to] <= @heights[pipe.from] {
      legs.push(Leg { pipe: index, from: pipe.to, to: pipe.from })
    }
  }

  legs
}

data Way { legs: List<Leg>, open_until: Int }

// For each point, the way up to it from the valve that stays open longest.
fn Network.ways_up(self, valve: Size) -> List<Way?> {
  require valve < @heights.size
  claim result.size == @heights.size
  claim every point, found in result {
    if found is some(way) { is_way_up(self, valve, way.legs, point, way.open_until) }
  }

  claim every point, found in result { found is none or @heights[valve] <= @heights[point] }

  climbs = @climbs()
  var ways: List<Way?> = List.filled(@heights.size, none), has_changed = true
  ways[valve] = Way { legs: [], open_until: Int.max_value() }
  while has_changed {
    has_changed = false
    for leg in climbs {
      below = ways[leg.from] else continue
      open_until = min(below.open_until, @pipes[leg.pipe].deadline)
      if ways[leg.to] is some(known) and known.open_until >= open_until { continue }
      ways[leg.to] = Way { legs: below.legs + [leg], open_until }
      has_changed = true
    }
  }

  ways
}

// For each pipe that a valve at this point drains, the minute before which it has to finish: the
// pipe's own deadline, or an earlier one of a pipe that its water has to pass through.
pub fn Network.cutoffs(self, valve: Size) -> List<Int?> {
  require valve < @heights.size
  claim result.size == @pipes.size
  claim every pipe, found in result {
    if found is some(cutoff) { drains(self, valve, pipe, cutoff) }
  }

  // Whatever the way, no cutoff is past the pipe's deadline, and no part of it is below the valve.
  claim every index, pipe in @pipes {
    if result[index] is some(cutoff) {
      cutoff <= pipe.deadline and @heights[valve] <= min(@heights[pipe.from], @heights[pipe.to])
    }
  }

  ways = @ways_up(valve)
  var cutoffs: List<Int?> = List.filled(@pipes.size, none)
  for leg in @climbs() {
    way = ways[leg.from] else continue
    if @heights[leg.to] <= @heights[valve] { continue }
    cutoff = min(way.open_until, @pipes[leg.pipe].deadline)
    if cutoffs[leg.pipe] is some(known) and known >= cutoff { continue }
    cutoffs[leg.pipe] = cutoff
  }

  cutoffs
}

// The valve has a level, and no pipe leads from a point that has one to a point that hasn't.
spec fn is_closed(network: Network, valve: Size, levels: [Height?]) -> Bool {
  valve < levels.size
    and levels.size == network.heights.size
    and levels[valve] is not none
    and every pipe in network.pipes { (levels[pipe.from] is none) == (levels[pipe.to] is none) }
}

// For each point that's connected to the valve, the level that its water can fall to: the highest
// hump on the lowest way there.
fn Network.spill_levels(self, valve: Size) -> List<Height?> {
  claim is_closed(self, valve, result)

  var levels: List<Height?> = List.filled(@heights.size, none), has_changed = true
  levels[valve] = @heights[valve]
  while has_changed {
    // A pass that changes nothing has reached every point that it can.
    invariant has_changed or is_closed(self, valve, levels)

    has_changed = false
    for pipe in @pipes {
      invariant levels[valve] is not none

      for (from, to) in [(pipe.from, pipe.to), (pipe.to, pipe.from)] {
        level = max(levels[from] else continue, @heights[to])
        if levels[to] is some(known) and known <= level { continue }
        levels[to] = level
        has_changed = true
      }
    }
  }

  levels
}

// For each pipe that's connected to the valve, the share of its water that would come out there.
// A pipe beyond a hump isn't drained, but it may still spill over the hump and make the job longer.
pub fn Network.spilled_shares(self, valve: Size) -> List<F64?> {
  claim result.size == @pipes.size
  claim every at, pipe in @pipes {
    if is_connected(self, valve, pipe.from) { result[at] is not none }
  }

  levels = @spill_levels(valve)

  @pipes.map(pipe => {
    level = min(try levels[pipe.from], try levels[pipe.to])
    bottom = min(@heights[pipe.from], @heights[pipe.to])
    top = max(@heights[pipe.from], @heights[pipe.to])
    if top > level {
      F64(top - level) / F64(top - bottom)
    } else if bottom == level and top > @heights[valve] {
      1.0
    } else {
      0.0
    }
  })
}

// The ways that water takes to one valve.
pub type Streams {
  pipes: List<Size>,  // for each leg that water can take
  onward: Graph,      // from each leg to those that its water goes on through
}

// Water takes every way on which the level that it can fall to never rises. So it only goes over a
// hump if there's no lower way, and it goes both ways round a level ring.
pub fn Network.streams(self, valve: Size) -> Streams {
  levels = @spill_levels(valve)
  var legs = List<Leg>()
  for index, pipe in @pipes {
    for (from, to) in [(pipe.from, pipe.to), (pipe.to, pipe.from)] {
      if (levels[to] else continue) <= (levels[from] else continue) {
        legs.push(Leg { pipe: index, from, to })
      }
    }
  }

  // A leg leads to a dead end if the only way on from it is back through its start.
  backward = Graph.from_edges(@heights.size, legs.map(leg => (Int(leg.to), Int(leg.from))))
    else panic("pipes join known points")
  bottlenecks = backward.dominators(valve)
  legs.retain(leg => not bottlenecks.dominates(leg.from, leg.to))

  leaving = List.filled_by(legs.size, at => at).group_by(at => legs[at].from)
  Streams {
    pipes: legs.map(leg => leg.pipe),
    onward: Graph.of(legs, (edit onward, leg) => {
      for next in leaving.get(leg.to) else return {
        if legs[next].pipe != leg.pipe { onward.add(next) }
      }
    }),
  }
}

// Whether any pipe's water passes through another.
pub fn Streams.has_passage(self) -> Bool { not @onward.targets.is_empty() }

// The coldest water that passes through each pipe from others, if these ones spill. That includes
// the water that they push ahead of them. `celsius` gives a pipe's coldest, or none if it's empty.
pub fn Streams.coldest_inflows(
  self,
  is_spilling: fn(Size) -> Bool,
  celsius: fn(Size) -> F64?,
) -> Map<Size, F64> {
  legs = List.filled_by(@pipes.size, leg => leg)

  // allow(slow-guard): checking the starts takes no longer than searching from them.
  is_moving = @onward.reached(legs.filter(leg => is_spilling(@pipes[leg])))
  sources = legs.filter_map(leg => {
    if not is_moving[leg] or @onward.successors(leg).is_empty() { return none }
    (try celsius(@pipes[leg]), leg)
  })

  var inflows = Map<Size, F64>(), is_reached = List.filled(legs.size, false)
  for (coldest, source) in sources.sorted_by(((coldest, _)) => coldest) {
    starts = @onward.successors(source).map(leg => Int(leg))

    // allow(slow-guard): as above.
    for leg in @onward.mark_reached(edit is_reached, starts, (_, _) => true) {
      _ = inflows.get_or_insert(@pipes[leg], coldest)
    }
  }

  inflows
}
