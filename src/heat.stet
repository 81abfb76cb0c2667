// The heat balance of one metre of pipe. Everything here is in SI units, with temperatures in °C.
//
// Heat passes from the water, through the film at the wall, any ring of ice, the wall and the
// insulation, to the air. The ice's inner face is at 0 °C, and the ring grows by whatever heat the
// air takes that the water doesn't supply.
import math { pi }
import ./station { Fitting, Run, Weather }

const water_heat_capacity = 4.2e6        // J/(m³ K)
const water_conductivity = 0.56          // W/(m K)
const water_viscosity = 1.7e-6           // m²/s, near freezing
const ice_conductivity = 2.2             // W/(m K)
const freezing_heat = 917.0 * 334_000.0  // J for each m³ of ice

// Air at about -25 °C.
const air_conductivity = 0.0223  // W/(m K)
const air_viscosity = 11.4e-6    // m²/s
const radiation = 3.6            // W/(m² K), from a dull surface
const draught_factor = 1.32      // W/(m^1.75 K^1.25), for laminar air round a level pipe

// A cross-section of pipe. Its heats and resistances are for one metre.
pub type Section {
  bore: F64,
  outer_diameter: F64,
  heat_capacity: F64,     // of the water and the wall
  heat_to_freeze: F64,    // the whole bore
  cover_resistance: F64,  // of the wall and the insulation
  surface_ratio: F64 = 1.0,
}

pub fn Section.of_run(run: Run) -> Section {
  bore = run.bore_mm / 1000.0
  pipe = bore + 2.0 * run.wall_mm / 1000.0
  outer_diameter = pipe + 2.0 * run.insulation_mm / 1000.0
  Section {
    bore,
    outer_diameter,
    heat_capacity: disc_area(bore) * water_heat_capacity
      + (disc_area(pipe) - disc_area(bore)) * run.material.heat_capacity,
    heat_to_freeze: disc_area(bore) * freezing_heat,
    cover_resistance: ring_resistance(pipe / bore, run.material.conductivity)
      + ring_resistance(outer_diameter / pipe, run.insulation_w_per_m_k),
  }
}

// The extra metal of a bulky fitting isn't counted as a store of heat, which errs on the safe side.
pub fn Section.of_fitting(run: Run, fitting: Fitting) -> Section {
  plain = Section.of_run(Run { ..run, insulation_mm: fitting.insulation_mm })
  Section { ..plain, surface_ratio: fitting.surface_ratio }
}

fn disc_area(diameter: F64) -> F64 { pi * diameter * diameter / 4.0 }

fn ring_resistance(diameter_ratio: F64, conductivity: F64) -> F64 {
  diameter_ratio.ln() / (2.0 * pi * conductivity)
}

// In W/(m² K), from the draught that a surface makes by being this much warmer than the air.
fn free_convection(diameter: F64, excess_c: F64) -> F64 {
  draught_factor * (excess_c / diameter).sqrt().sqrt()
}

// In W/(m² K). The wind is taken to blow straight across the pipe, which is the worst case.
fn surface_coefficient(diameter: F64, weather: Weather) -> F64 {
  // Churchill and Bernstein's correlation, with air's Prandtl number worked in.
  reynolds = weather.wind_m_per_s * diameter / air_viscosity
  nusselt = 0.3 + 0.488 * reynolds.sqrt() * (1.0 + (reynolds / 282_000.0).pow(0.625)).pow(0.8)
  in_wind = nusselt * air_conductivity / diameter

  // The draught from a surface at 0 °C, which overstates the loss from an insulated one. A warmer
  // surface is left to `Section.resistance`.
  in_calm = free_convection(diameter, weather.air_c.abs())
  max(in_wind, in_calm) + radiation
}

// What a section's bore sees of the weather.
pub data Exposure {
  air_c: F64,
  resistance: F64,
  draught_from_c: F64 = F64.infinity(),  // Only warmer water can lower that by its own draught.
}

fn Section.surface_resistance(self, coefficient: F64) -> F64 {
  1.0 / (pi * @outer_diameter * coefficient)
}

pub fn Section.exposure(self, weather: Weather) -> Exposure {
  coefficient = surface_coefficient(@outer_diameter, weather)
  surface = @surface_resistance(coefficient)

  // A surface that's this much warmer than the air makes a draught that's as good as the weather's.
  excess_c = @outer_diameter * ((coefficient - radiation) / draught_factor).powi(4)
  Exposure {
    air_c: weather.air_c,
    resistance: (@cover_resistance + surface) / @surface_ratio,
    draught_from_c: weather.air_c + excess_c * (@cover_resistance + surface) / surface,
  }
}

// From the water's side of any ice to the air. The surface is taken to be as warm as it would be
// without its own draught, which errs on the safe side.
pub inline fn Section.resistance(self, water: Water, exposure: Exposure, film: F64) -> F64 {
  if water.ice > 0.0 or water.celsius <= exposure.draught_from_c {
    return exposure.resistance + ice_resistance(water.ice)
  }

  surface = exposure.resistance - @cover_resistance / @surface_ratio
  excess_c = (water.celsius - exposure.air_c) * surface / (exposure.resistance + 1.0 / film)
  draughty = @surface_resistance(free_convection(@outer_diameter, excess_c) + radiation)
  min(exposure.resistance, (@cover_resistance + draughty) / @surface_ratio)
}

// `ice` is the share of the bore's cross-section that has frozen.
pub data Water { celsius: F64, ice: F64 = 0.0 }

// The water that enters a well-mixed length of pipe, and pushes as much out of its far end.
pub data Inflow { cubic_metres_per_second: F64, celsius: F64, length: F64 }

pub const still = Inflow { cubic_metres_per_second: 0.0, celsius: 0.0, length: 1.0 }

// The Nusselt number of water near freezing: constant while it's still or laminar, Dittus and
// Boelter's once it's turbulent, and a straight line between.
fn film_nusselt(reynolds: F64) -> F64 {
  laminar = 3.66
  if reynolds <= 2300.0 { return laminar }
  if reynolds >= 10_000.0 { return 0.05 * reynolds.pow(0.8) }
  laminar + (79.24 - laminar) * (reynolds - 2300.0) / 7700.0
}

// The conductance from the water to the wall or the ice. Ice narrows the bore, which speeds the
// flow.
pub fn Section.film(self, ice: F64, inflow: Inflow) -> F64 {
  if inflow.cubic_metres_per_second == 0.0 { return pi * water_conductivity * film_nusselt(0.0) }
  open_bore = if ice == 0.0 { @bore } else { @bore * (1.0 - ice).sqrt() }
  reynolds = 4.0 * inflow.cubic_metres_per_second / (pi * open_bore * water_viscosity)
  pi * water_conductivity * film_nusselt(reynolds)
}

// The water some seconds later. The step is implicit, so it's stable however thin the pipe is.
// Each segment waits for the last one's temperature, so nothing that depends on the inflow's is
// divided.
pub inline fn Section.step(
  self,
  water: Water,
  exposure: Exposure,
  seconds: F64,
  inflow: Inflow,
) -> Water {
  require water.ice < 1.0

  // These are all in W/K.
  stored = @heat_capacity / seconds
  carried = inflow.cubic_metres_per_second * water_heat_capacity / inflow.length
  film = @film(water.ice, inflow)
  outward = 1.0 / @resistance(water, exposure, film)

  // What the stored and the arriving water would give up in cooling to 0 °C.
  warmth_watts = stored * water.celsius + carried * inflow.celsius

  // First suppose that the step ends with ice on the wall.
  iced_celsius = warmth_watts * (1.0 / (stored + carried + film))
  freezing_watts = -outward * exposure.air_c - film * iced_celsius
  ice = water.ice + freezing_watts * (seconds / @heat_to_freeze)
  if ice > 0.0 { return Water { celsius: iced_celsius, ice } }

  // It doesn't. Melting any ice that there was draws heat from the wall, as colder air would.
  var air_c = exposure.air_c
  if water.ice > 0.0 { air_c -= water.ice * @heat_to_freeze / (seconds * outward) }
  to_air = film * outward / (film + outward)
  Water { celsius: (warmth_watts + to_air * air_c) * (1.0 / (stored + carried + to_air)) }
}

// For a step in which only this share of the heat that's stored stays, and the rest is carried on.
pub fn Section.keeping(self, share: F64) -> Section {
  Section { ..self, heat_capacity: @heat_capacity * share }
}

// How many metres a flow carries a change of temperature. The wall has to be warmed or cooled too,
// so that's less than the water itself goes.
pub fn Section.travel(self, cubic_metres_per_second: F64, seconds: F64) -> F64 {
  cubic_metres_per_second * seconds * water_heat_capacity / @heat_capacity
}

fn ice_resistance(ice: F64) -> F64 {
  if ice == 0.0 { 0.0 } else { ring_resistance(1.0 / (1.0 - ice).sqrt(), ice_conductivity) }
}
