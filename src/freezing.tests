import math { pi }
import ./samples { gale, plain_run, station_of }
import ./station { Fitting }

fn blocking_minute(site: Station, run: Int = 0) -> Int {
  :blocks(minute, _) = forecast(site, 48)[run] else panic("the run should block")
  minute
}

fn one_run() -> Station { station_of([plain_run("a", "p", "q")]) }

// The exact time for ice to grow inward in a 25 mm pipe of water at 0 °C (Stefan's problem).
fn minutes_to_freeze(share: F64, resistance: F64, air_c: F64) -> F64 {
  through_ice = (share + (1.0 - share) * (1.0 - share).ln()) / (4.0 * pi * 2.2)
  150_344.0 * (resistance * share + through_ice) / -air_c / 60.0
}

test "ice reaches the limit at the exact solution's time, rounded down" {
  percent = each(5, 25, 60, 99)
  var site = one_run()
  site.ice_limit_percent = percent
  site.runs[0].water_c = 0.0
  site.runs[0].insulation_mm = each(0.0, 5.0, 30.0)
  site.weather[0].wind_m_per_s = each(0.0, 15.0)

  resistance = Section.of_run(site.runs[0]).exposure(site.weather[0]).resistance
  exact = minutes_to_freeze(F64(percent) / 100.0, resistance, -40.0)
  expect exact - 1.5 < F64(blocking_minute(site)) <= exact
}

test "warm water takes the handbook's time to cool, and then the time to freeze" {
  resistance = 5.06
  cooling = 2839.2 * resistance * F64(50.0 / 40.0).ln() / 60.0
  expected = cooling + minutes_to_freeze(0.25, resistance, -40.0)
  expect F64(blocking_minute(one_run())).is_near(expected, 0.02 * expected)
}

test "mild weather at 0 °C never makes ice" {
  var site = one_run()
  site.weather[0].air_c = 0.0
  expect forecast(site, 48)[0] is :stays_open(worst, _) and worst.ice == 0.0
}

test "the clock starts when the cold arrives" {
  var site = one_run()
  site.weather = [Weather { ..gale, air_c: 10.0 }, Weather { ..gale, from_hour: 2.5 }]
  expect blocking_minute(site) == 150 + blocking_minute(one_run())
}

test "a run that has blocked stays blocked through a thaw" {
  var site = one_run()
  site.weather.push(Weather { ..gale, from_hour: 3.0, air_c: 10.0 })
  expect blocking_minute(site) == blocking_minute(one_run())
}

test "a run blocks when and where its worst fitting does" {
  var site = one_run(), bare = one_run()
  bare.runs[0].insulation_mm = 0.0
  site.runs[0].fittings = [
    Fitting { name: "union", at_m: 49.8, length_m: 0.2 },
    Fitting { name: "lagged tee", at_m: 0, length_m: 0.2, insulation_mm: 10.0 },
  ]
  expect forecast(site, 48)
    == [Fate.blocks(blocking_minute(bare), Span { from_m: 49.8, to_m: 50, fitting: "union" })]
}

test "a fitting with twice the surface freezes in half the time" {
  var site = one_run()
  site.runs[0].fittings = [
    Fitting { name: "valve", at_m: 5, length_m: 0.2, insulation_mm: 30.0, surface_ratio: 2.0 },
  ]
  expect (blocking_minute(site) - blocking_minute(one_run()) / 2).abs() <= 1
}

test "the stretches cover a run with no gap" {
  fittings = [
    Fitting { name: "b", at_m: 7, length_m: 1 },
    Fitting { name: "a", at_m: 5, length_m: 2 },
  ]
  spans = stretches(Run { ..plain_run("a", "p", "q"), fittings }).map(((span, _)) => span)
  expect spans == [
    Span { from_m: 0, to_m: 5 },
    Span { from_m: 5, to_m: 7, fitting: "a" },
    Span { from_m: 7, to_m: 8, fitting: "b" },
    Span { from_m: 8, to_m: 50 },
  ]
}

type Change = Int where 0 <= it <= 30

test "colder air, more wind or cooler water never buys time" (
  colder: Change,
  windier: Change,
  cooler: Change,
) {
  var site = one_run()
  site.weather[0].air_c -= F64(colder)
  site.weather[0].wind_m_per_s += F64(windier)
  site.runs[0].water_c -= F64(cooler) / 3.0
  expect blocking_minute(site) <= blocking_minute(one_run())
}
