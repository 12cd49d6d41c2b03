import ./clock { seconds_per_day }

type Percent = Int where 0 <= it <= 100

fn satellite_at(period: Percent, phase: Percent, tilt: Percent, latitude: Percent) -> Satellite {
  elements = place_in_ranges(share(period), share(phase), share(tilt), share(latitude))
  Satellite { elements: Hidden(elements) }
}

fn share(percent: Percent) -> Fraction { F64(percent) / 100.0 }

// A plain model, by spherical trigonometry. The satellite is in view when the point under it is
// close enough to the observer.
fn is_in_view(elements: Elements, time: Int) -> Bool {
  Elements { period, phase, inclination, latitude } = elements
  along = phase + 2.0 * pi * F64(time) / period
  ground_latitude = (inclination.sin() * along.sin()).asin()
  right_ascension = (inclination.cos() * along.sin()).atan2(along.cos())
  hour_angle = 2.0 * pi * F64(time) / 86_164.1 - right_ascension
  cos_distance = latitude.sin() * ground_latitude.sin()
    + latitude.cos() * ground_latitude.cos() * hour_angle.cos()
  radius = (398_600.4 * period * period / (4.0 * pi * pi)).pow(1.0 / 3.0)
  cos_distance > 6_371.0 / radius
}

fn rises_by_watching_each_second(
  satellite: Satellite,
  start: SkyTime,
  end: SkyTime,
) -> List<SkyTime> {
  elements = reveal satellite.elements
  var rises = List<SkyTime>()
  for time in start + 1..end {
    if is_in_view(elements, time) and not is_in_view(elements, time - 1) { rises.push(time) }
  }

  rises
}

test "the rises are those that someone watching each second would see" (
  period: Percent,
  phase: Percent,
  tilt: Percent,
  latitude: Percent,
  start_hour: u16,
) {
  set_time_limit(120s)
  satellite = satellite_at(period, phase, tilt, latitude)
  start = Int(start_hour) * 3_600
  end = start + seconds_per_day / 2
  expect satellite.rises_between(start, end) == rises_by_watching_each_second(satellite, start, end)
}

// From the pole, a polar satellite with a period of 6,000 s is in view within 26.78° of the zenith.
// It starts over the equator, so it rises 63.22° into each lap, which is after 1,053.7 s.
test "a polar satellite rises once a lap at the pole" {
  elements = Elements { period: 6_000.0, phase: 0.0, inclination: pi / 2.0, latitude: pi / 2.0 }
  satellite = Satellite { elements: Hidden(elements) }
  expect satellite.rises_between(0, 18_000) == [1_054, 7_054, 13_054]
  expect satellite.rises_between(1_053, 7_055) == [1_054, 7_054]
  expect satellite.rises_between(1_054, 7_054) == []
}

test "a pass that only lasts a few seconds is found" {
  elements = Elements { period: 6_000.0, phase: 0.0, inclination: 0.0, latitude: pi / 2.0 }
  lowest_in_view = (planet_radius / elements.radius()).asin()
  grazing = Elements { ..elements, inclination: lowest_in_view + 0.000_01 }
  rises = Satellite { elements: Hidden(grazing) }.rises_between(0, 6_000)
  expect rises is [rise] and 1_490 < rise < 1_500
}

test "every satellite rises at least twice a day, even at the ends of the ranges" {
  satellite = satellite_at(each(0, 100), each(0, 37), each(0, 53, 87, 100), each(0, 50, 100))
  for day in 0..30 {
    expect satellite.rises_between(day * seconds_per_day, (day + 1) * seconds_per_day).size >= 2
  }
}

// The longest waits are for a low satellite that only just reaches the observer's latitude.
test "a satellite never goes 17 hours without rising" (
  period: Percent,
  phase: Percent,
  tilt: Percent,
  latitude: Percent,
) {
  set_time_limit(120s)
  end = 7 * seconds_per_day
  for satellite in [satellite_at(period, phase, tilt, latitude), satellite_at(4, phase, tilt, 0)] {
    times: List<Int> = [0] + satellite.rises_between(0, end).map(rise => Int(rise)) + [end]
    for index in 1..times.size { expect times[index] - times[index - 1] < 17 * 3_600 }
  }
}

// Returns how far each element is across the range that NOTES.md gives it, from 0 to 1.
fn shares_of_ranges(satellite: Satellite) -> List<F64> {
  Elements { period, phase, inclination, latitude } = reveal satellite.elements
  farthest_latitude = min(inclination.to_degrees(), 65.0)
  [
    (period / 60.0 - 95.0) / (180.0 - 95.0),
    phase.to_degrees() / 360.0,
    (inclination.to_degrees() - 25.0) / (100.0 - 25.0),
    (latitude.to_degrees() + farthest_latitude) / (2.0 * farthest_latitude),
  ]
}

test "each element can be anywhere in its range, right up to the ends" {
  wanted: [Percent; 4] = [each(0, 30, 100), each(0, 30, 100), each(0, 30, 100), each(0, 30, 100)]
  satellite = satellite_at(wanted[0], wanted[1], wanted[2], wanted[3])
  for index, found in shares_of_ranges(satellite) {
    expect (found - share(wanted[index])).abs() < 1e-9
  }
}

// An element that's fixed, or that follows from another, is no secret.
test "each element is drawn anew, evenly, and apart from the others" {
  drawn = List.filled_by(8_100, _ => shares_of_ranges(random_satellite()))
  for element in 0..4 {
    expect Set.of(drawn.map(shares => shares[element].bits())).size == drawn.size
  }

  // Cutting each range in three gives 81 kinds of satellite, so there should be about 100 of each.
  var counts = Map<List<Int>, Int>()
  for shares in drawn {
    counts.increment(shares.map(it => (3.0 * it).to_int_clamped(0, 2)))
  }

  expect counts.size == 81
  for _, count in counts { expect 50 < count < 160 }
}
