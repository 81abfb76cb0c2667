import ./samples { plain_run }
import ./station { Fitting }

test "the stretches cover a run with no gap" {
  fittings = [
    Fitting { name: "b", at_m: 7, length_m: 1 },
    Fitting { name: "a", at_m: 5, length_m: 2 },
  ]
  spans = stretches(Run { ..plain_run("a", "p", "q"), fittings }).map(((span, _)) => span)
  expect spans == [
    Span { from_m: 0, to_m: 5 },
    Span { from_m: 5, to_m: 7, fitting: "a" },
    Span { from_m: 7, to_m: 8, fitting: "b" },
    Span { from_m: 8, to_m: 50 },
  ]
}
