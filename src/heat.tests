import random
import ./builders { gale, plain_run }

fn sample_section() -> Section { Section.of_run(plain_run("a", "p", "q")) }

test "a section's figures match a calculation by hand" {
  section = sample_section()
  expect section.heat_capacity.is_near(2061.7 + 777.5, 1.0)
  expect section.heat_to_freeze.is_near(150_344.0, 10.0)
  expect section.cover_resistance.is_near(4.996, 0.001)
}

test "the wind's effect is close to Hilpert's measurements" {
  // For a Reynolds number from 4,000 to 40,000, he found Nu = 0.193 Re^0.618 Pr^(1/3).
  for wind in [2.0, 5.0, 9.0] {
    hilpert = 0.193 * (wind * 0.05 / 11.4e-6).pow(0.618) * 0.896 * 0.0223 / 0.05
    found = surface_coefficient(0.05, Weather { ..gale, wind_m_per_s: wind }) - radiation
    expect found.is_near(hilpert, 0.1 * hilpert)
  }
}

test "calm air still takes heat" {
  expect 10.0 < surface_coefficient(0.03, Weather { ..gale, wind_m_per_s: 0.0 }) < 13.0
}

test "water cools along the exponential curve" {
  section = sample_section()
  exposure = Exposure { air_c: -40.0, resistance: 5.0 }
  var water = Water { celsius: 30.0 }
  for _ in 0..360 { water = section.step(water, exposure, 10.0, still) }

  time_constant = 2839.2 * (5.0 + 0.1553)
  expect water.celsius.is_near(-40.0 + 70.0 * (-3600.0 / time_constant).exp(), 0.01)
  expect water.ice == 0.0
}

test "freezing holds the water at 0 °C, and a thaw melts the ice again" {
  section = sample_section()
  var water = Water { celsius: 0.0 }
  for _ in 0..360 {
    water = section.step(water, Exposure { air_c: -40.0, resistance: 5.0 }, 10.0, still)
  }

  expect water.celsius == 0.0
  expect water.ice.is_near(8.0 * 3600.0 / 150_344.0, 0.001)

  for _ in 0..400 {
    water = section.step(water, Exposure { air_c: 40.0, resistance: 5.0 }, 10.0, still)
  }

  expect water.ice == 0.0 and water.celsius > 0.0
}

test "the film has no jump between laminar and turbulent flow" {
  expect film_nusselt(2300.1).is_near(film_nusselt(2299.9), 0.01)
  expect film_nusselt(10_000.1).is_near(film_nusselt(9_999.9), 0.01)
}

test "a trickle lets ice grow on a bare wall while the water is above 0 °C, and a torrent doesn't" {
  section = sample_section()
  bare = Exposure { air_c: -40.0, resistance: 0.1 }
  trickle = Inflow { cubic_metres_per_second: 2e-5, celsius: 4.0, length: 0.2 }
  iced = section.step(Water { celsius: 4.0 }, bare, 10.0, trickle)
  expect iced.ice > 0.0 and iced.celsius > 3.0

  torrent = Inflow { ..trickle, cubic_metres_per_second: 1e-3 }
  expect section.step(Water { celsius: 4.0 }, bare, 10.0, torrent).ice == 0.0
}

type Degrees = Int where 0 <= it <= 100
type Thousandths = Int where 0 <= it <= 999

test "the air takes the heat of cooling, freezing and inflow, and no other" (
  celsius: Degrees,
  ice: Thousandths,
  air: Degrees,
  resistance: Thousandths,
  arriving: Degrees,
  millilitres_per_second: Thousandths,
) {
  section = sample_section()
  exposure = Exposure { air_c: F64(air) - 80.0, resistance: 0.01 + F64(resistance) / 100.0 }
  rate = F64(millilitres_per_second) / 1e6
  inflow = Inflow { cubic_metres_per_second: rate, celsius: F64(arriving), length: 2.0 }
  before = Water { celsius: F64(celsius), ice: F64(ice) / 1000.0 }
  after = section.step(before, exposure, 10.0, inflow)
  expect after.celsius >= 0.0 and after.ice >= 0.0

  melting = (before.ice - after.ice) * section.heat_to_freeze
  from_water = (before.celsius - after.celsius) * section.heat_capacity
    + 10.0 * rate * 4.2e6 * (inflow.celsius - after.celsius) / 2.0
  wall_c = after.celsius - from_water / 10.0 / section.film(before.ice, inflow)
  if after.ice > 0.0 { expect wall_c.is_near(0.0, 1e-6) }

  ring = -(1.0 - before.ice).ln() / (4.0 * pi * 2.2)
  to_air = 10.0 * (wall_c - exposure.air_c) / (exposure.resistance + ring)
  expect (from_water - melting).is_near(to_air, 0.001)
}

// The surface's temperature follows from the heat that gets through the film and the cover.
test "the air takes at least what the draught from the pipe's own surface would" (seed: u64) {
  var rng = random.new(seed)
  for _ in 0..20 {
    run = Run { ..plain_run("a", "p", "q"), bore_mm: F64(rng.between(10, 200)) }
    section = Section.of_fitting(run, Fitting {
      name: "tee",
      at_m: 0,
      length_m: 1,
      insulation_mm: [0.0, 0.0, 2.0, 30.0][rng.below(4)],
      surface_ratio: F64(rng.between(1, 3)),
    })

    air_c = F64(rng.between(-50, 10))
    weather = Weather { ..gale, air_c, wind_m_per_s: [0.0, 0.1, 0.5, 5.0][rng.below(4)] }
    stirring = Inflow {
      cubic_metres_per_second: F64(rng.below(2)) * 1e-3,
      celsius: 0.0,
      length: F64.infinity(),
    }

    before = Water { celsius: F64(rng.between(15, 100)) }
    after = section.step(before, section.exposure(weather), 0.01, stirring)
    if after.ice > 0.0 { continue }  // The surface is then below 0 °C.

    watts = (before.celsius - after.celsius) * section.heat_capacity / 0.01
    inside = 1.0 / section.film(0.0, stirring) + section.cover_resistance / section.surface_ratio
    excess = after.celsius - watts * inside - air_c
    found = watts / (section.surface_ratio * pi * section.outer_diameter * excess)
    draught = 1.32 * (excess / section.outer_diameter).pow(0.25) + radiation
    expected = max(draught, surface_coefficient(section.outer_diameter, weather))
    expect 0.999 * expected <= found <= 1.15 * expected
  }
}
