// A satellite on a circular orbit around a planet like the Earth, as one observer sees it. Only
// this module can look at its elements, and all that it gives out is the times of rises.
must not panic

import math { pi, tau }
import vectors { vec3 }
import extra/space { Quat }
import ./clock { SkyTime }

const planet_radius = 6_371.0       // km
const planet_gravity = 398_600.4    // km³/s²
const planet_spin = tau / 86_164.1  // radians per second

// The period is in seconds, and the angles are in radians. When day 1 begins, the orbit's ascending
// node is on the observer's meridian, and the satellite is `phase` past the node.
type Elements { period: F64, phase: F64, inclination: F64, latitude: F64 }

sealed Hidden

pub type Satellite { elements: Hidden<Elements> }

type Fraction = F64 where 0.0 <= it <= 1.0

pub fn random_satellite() -> Satellite uses Random {
  elements =
    place_in_ranges(random_fraction(), random_fraction(), random_fraction(), random_fraction())
  Satellite { elements: Hidden(elements) }
}

fn random_fraction() -> F64 {
  claim 0.0 <= result <= 1.0

  steps = 1 << 40
  F64(Random.below(steps)) / F64(steps)
}

// Each argument goes from 0 to 1 across its element's range. The ranges make sure that the
// satellite rises every day: the observer is never farther from the equator than it flies.
fn place_in_ranges(
  period: Fraction,
  phase: Fraction,
  inclination: Fraction,
  latitude: Fraction,
) -> Elements {
  claim 95.0 * 60.0 <= result.period <= 180.0 * 60.0
  claim 25.0.to_radians() <= result.inclination <= 100.0.to_radians()
  claim result.latitude.abs() <= result.inclination
  claim result.latitude.abs() <= 65.0.to_radians()

  tilt = (25.0 + 75.0 * inclination).to_radians()
  farthest_latitude = min(tilt, 65.0.to_radians())
  Elements {
    period: 60.0 * (95.0 + 85.0 * period),
    phase: tau * phase,
    inclination: tilt,
    latitude: farthest_latitude * (2.0 * latitude - 1.0),
  }
}

// Returns the satellite's rises after `start` and before `end`. A rise is a second at which it's
// above the horizon, and wasn't a second earlier.
pub fn Satellite.rises_between(self, start: SkyTime, end: SkyTime) -> List<SkyTime> uses nothing {
  claim every i in 1..result.size { result[i - 1] < result[i] }
  claim every rise in result { start < rise < end }
  claim terminates

  elements = reveal @elements
  var rises = List<SkyTime>(), time: Int = start, was_up = true
  while time < end {
    height = elements.height_above_horizon(time)
    is_up = height > 0.0
    if is_up and not was_up { rises.push(time) }
    was_up = is_up

    // It can't reach the horizon any sooner than this, so even a grazing pass isn't skipped.
    time += (height.abs() / elements.top_speed()).to_int_clamped(1, end)
  }

  rises
}

// Returns how far the satellite is above the plane of the observer's horizon, in km.
fn Elements.height_above_horizon(self, time: Int) -> F64 {
  seconds = F64(time)
  past_node = @phase + tau * seconds / @period
  in_orbit_plane = vec3(past_node.cos(), past_node.sin(), 0.0) * @radius()

  // Tilt the orbit about its node, undo the planet's spin, and tip the observer onto the x axis.
  // Then x points up, y east and z north.
  to_horizon_frame = Quat.from_euler(:yzx, @latitude, -planet_spin * seconds, @inclination)
  to_horizon_frame.rotate(in_orbit_plane).x - planet_radius
}

// Kepler's third law gives the orbit's radius, in km.
fn Elements.radius(self) -> F64 { (planet_gravity * (@period / tau).powi(2)).cbrt() }

// An upper bound on the satellite's speed in the observer's frame, in km per second.
fn Elements.top_speed(self) -> F64 { @radius() * (tau / @period + planet_spin) }
