import ./freezing
import ./builders { gale, plain_run, station_of }
import ./station { Fitting, Run }

const conditions = Conditions { weather: [gale], ice_limit: 0.25, last_minute: 600 }

fn at_fault(run: Run) -> StillRun { StillRun(Chain(run, gale, has_flow: true), 0) }

fn fate_of(take still: StillRun) -> Fate {
  _ = still.wait_until(600, conditions)
  still.fate()
}

test "a run that's chilled at once blocks as one that began as cold" {
  var still = at_fault(Run { ..plain_run("a", "p", "q"), water_c: 60.0 })
  expect still.patches.size == 1
  expect still.chill(10.0) and not still.chill(10.0)
  expect fate_of(still) is :blocks(minute, _)
    and minute == freezing.forecast(station_of([plain_run("a", "p", "q")]), 10).deadline(0)
}

test "a chill leaves colder water and ice as they are" {
  union = Fitting { name: "union", at_m: 2, length_m: 0.2, insulation_mm: 5.0 }
  var still = at_fault(Run { ..plain_run("a", "p", "q"), fittings: [union] })
  _ = still.wait_until(20, conditions)
  before = still
  expect before.coldest_celsius() < 3.0 and before.patches.any(patch => patch.water.ice > 0.0)

  expect still.chill(3.0)
  expect still.coldest_celsius() == before.coldest_celsius()
  expect still.patches.map(patch => patch.water.celsius).max() == 3.0
  expect fate_of(still) == fate_of(before)
}
