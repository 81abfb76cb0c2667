// Carries a slug of water across the joint of two runs. Cutting the slug there would mix a little
// of it at every joint.
//
//              upstream run   |   downstream run
//     ... [  slug  ][  tail   |  head  ][  slug  ] ...     flow ->
//                    <- lag ->
//
// A slug holds one step's flow. So in each step the tail passes the joint, and then the head of the
// slug behind it, which stays where the old head was. Those two waters may differ, and so the
// upstream run tells its `Discharge` in two parts. That becomes the downstream run's `Inlet`, from
// which it works out the water in its `Head`.

// The water that passes a run's end in one step.
pub data Discharge {
  celsius: F64,           // the mean of all of it
  head_share: F64 = 0.0,  // how much of it, the last to pass, is the head of another slug
  head_celsius: F64 = 0.0,
}

// The water that enters a run in one step.
pub data Inlet {
  celsius: F64,            // the mean of all of it
  head_excess: F64 = 0.0,  // how much warmer the part is that stays in the run's head
}

// As much of a run's first slug as lies past the joint.
pub data Head {
  lag_nanometres: Int = 0,
  share: F64 = 1.0,   // of a whole slug
  excess: F64 = 0.0,  // what the latest try at a step leaves of the inlet's `head_excess`
}

// This water as it enters a run with that head.
pub fn Discharge.inlet(self, head: Head) -> Inlet {
  Inlet { celsius: @celsius, head_excess: @last_celsius(head.share) - @celsius }
}

// The mean temperature of this share of the water, counted from the last to pass. It's more than
// the discharge's own head if the two runs' slugs aren't lined up, as where flows join.
fn Discharge.last_celsius(self, share: F64) -> F64 {
  if share <= @head_share { return @head_celsius }
  weight = @head_share * (1.0 - share) / (share * (1.0 - @head_share))
  @celsius + weight * (@head_celsius - @celsius)
}

// The head's excess once the mean has come to this temperature. It shrinks with cooling, so that no
// water is below 0 °C.
pub fn Inlet.excess_at(self, celsius: F64) -> F64 {
  if celsius < @celsius { @head_excess * (celsius / @celsius) } else { @head_excess }
}

pub fn Inlet.is_within(self, celsius: F64, other: Inlet) -> Bool {
  max((@celsius - other.celsius).abs(), (@head_excess - other.head_excess).abs()) <= celsius
}
