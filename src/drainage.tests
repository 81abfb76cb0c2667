// Points at these heights, each joined to the next by a pipe with the deadline 100.
fn line(heights: [Height]) -> Network {
  pipes = List.filled_by(heights.size - 1, at => Pipe { from: at, to: at + 1, deadline: 100 })
  Network { heights: copy heights, pipes }
}

fn drained(heights: [Height], valve: Size) -> List<Bool> {
  line(heights).cutoffs(valve).map(cutoff => cutoff is not none)
}

test "a valve drains what's uphill on both sides, and nothing below it" {
  expect drained([3, 2, 0, 1], 2) == [true, true, true]
  expect drained([3, 2, 0, 1], 1) == [true, false, false]
}

test "pipe beyond a hump or a dip isn't drained, though it's higher than the valve" {
  expect drained([0, 2, 1, 5, 6], 0) == [true, false, false, false]
}

test "level pipe drains if it's above the valve, and passes water on if it's not" {
  expect drained([0, 0, 1, 1], 0) == [false, true, true]
}

test "a pipe that blocks early cuts off those above it" {
  var pipes = line([0, 1, 2, 3]).pipes
  pipes[1].deadline = 7
  expect Network { heights: [0, 1, 2, 3], pipes }.cutoffs(0) == [100, 7, 7]
}

test "water above a hump spills over it, and water below stays" {
  expect line([0, 2, 1, 5, 6]).spilled_shares(0) == [1.0, 0.0, 0.75, 1.0]
  expect line([0, 0, 1, 1]).spilled_shares(0) == [0.0, 1.0, 1.0]
  expect line([0, 1, 2]).spilled_shares(1) == [0.0, 1.0]
}

test "a pipe that isn't connected has no share" {
  network = Network { heights: [0, 1, 2], pipes: [Pipe { from: 1, to: 2, deadline: 9 }] }
  expect network.spilled_shares(0) == [none]
}

type Small = Int where 0 <= it <= 4

fn small_network(heights: [Small; 5], pipes: [(Small, Small, Small)]) -> Network {
  Network {
    heights: List.filled_by(5, at => Height(heights[at])),
    pipes: pipes.map(((from, to, deadline)) => Pipe { from, to, deadline }),
  }
}

// Lets a drop of water run down from a point by every open pipe, to see if it reaches the valve.
fn trickles(network: Network, start: Int, valve: Int, minute: Int) -> Bool {
  var wet = Set.of([start])
  for _ in network.heights {
    for pipe in network.pipes.filter(pipe => minute < pipe.deadline) {
      for (from, to) in [(pipe.from, pipe.to), (pipe.to, pipe.from)] {
        if wet.has(from) and network.heights[to] <= network.heights[from] { wet.add(to) }
      }
    }
  }

  wet.has(valve)
}

test "a pipe drains just when water from both its ends trickles down to the valve" (
  heights: [Small; 5],
  pipes: List<(Small, Small, Small)>,
  valve: Small,
) {
  network = small_network(heights, pipes)
  cutoffs = network.cutoffs(valve)
  for index, pipe in network.pipes {
    for minute in -1..5 {
      expected = minute < pipe.deadline
        and max(heights[pipe.from], heights[pipe.to]) > heights[valve]
        and trickles(network, pipe.from, valve, minute)
        and trickles(network, pipe.to, valve, minute)
      expect (cutoffs[index] is some(cutoff) and minute < cutoff) == expected
    }
  }
}

test "all the water of a drained pipe is counted" (
  heights: [Small; 5],
  pipes: List<(Small, Small, Small)>,
  valve: Small,
) {
  network = small_network(heights, pipes)
  shares = network.spilled_shares(valve)
  for index, cutoff in network.cutoffs(valve) {
    if cutoff is not none { expect shares[index] == 1.0 }
    if shares[index] is some(share) { expect 0.0 <= share <= 1.0 }
  }
}

// The coldest water that passes through each pipe to a valve at point 0, if the first is at 0 °C,
// the next at 1 °C and so on.
fn inflows(heights: [Height], ends: [(Size, Size)], empty: [Size] = []) -> List<F64?> {
  network = Network {
    heights: copy heights,
    pipes: ends.map(((from, to)) => Pipe { from, to, deadline: 100 }),
  }

  shares = network.spilled_shares(0)
  found = network.streams(0).coldest_inflows(
    pipe => shares[pipe] is some(share) and share > 0.0 and not empty.has(pipe),
    pipe => if empty.has(pipe) { none } else { F64(pipe) },
  )
  List.filled_by(ends.size, pipe => found.get(pipe))
}

test "water passes through the pipes below it, and not through a branch or a dead end" {
  expect inflows([0, 1, 2, 3], [(3, 2), (2, 1), (1, 0)]) == [none, 0.0, 0.0]
  expect inflows([0, 1, 2, 3], [(3, 2), (2, 1), (1, 0)], empty: [0]) == [none, none, 1.0]
  expect inflows([0, 2, 3, 1, 2, 4], [(2, 1), (1, 3), (1, 4), (1, 5), (1, 0)])
    == [none, none, none, none, 0.0]
}

test "water that spills over a hump pushes the water in the dip ahead of it" {
  expect inflows([0, 2, 1, 5], [(2, 1), (3, 2), (1, 0)]) == [1.0, none, 0.0]
  expect inflows([0, 2, 1, 5], [(2, 1), (3, 2), (1, 0)], empty: [1]) == [none, none, none]
}

test "water takes every way down, but doesn't climb where there's a lower way" {
  expect inflows([0, 2, 3, 1], [(2, 1), (1, 0), (1, 3), (3, 0)]) == [none, 0.0, 0.0, 0.0]
  expect inflows([0, 5, 4], [(1, 0), (2, 1), (0, 2)]) == [none, none, 1.0]
}

test "water goes both ways round a level ring, unless the ring is a dead end" {
  ring: List<(Size, Size)> = [(1, 2), (2, 3), (3, 4), (4, 1), (1, 0)]
  heights: List<Height> = [0, 1, 1, 1, 1, 2]
  expect inflows(heights, [(5, 2)] + ring) == [none, 0.0, 0.0, 0.0, 0.0, 0.0]
  expect inflows(heights, [(5, 1)] + ring).count(found => found == 0.0) == 1
}

test "a level pipe that drains at both ends doesn't pass its water to itself" {
  expect inflows([0, 1, 1], [(1, 2), (1, 0), (2, 0)]) == [none, 0.0, 0.0]
}
