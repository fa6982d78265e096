import random
import sim
import ./feet { Coordinate }
import ./model { Anchor }

fn at(east: Coordinate, north: Coordinate) -> Position { Position { east, north } }

const hen: Outline = [at(100, -50), at(140, -50), at(140, 50), at(100, 50)]

// Off a side, off the side that closes it, and off a corner, where the distance is 14.14.
expect distance(hen, at(120, 57.5)) == 7.5
expect distance(hen, at(0, 0)) == 100
expect distance(hen, at(150, 60)) == 14.1

test "it's zero on the line and inside it, whichever way round it's drawn" {
  outline: Outline = each(hen, hen.reversed())
  expect distance(outline, each(at(100, 0), at(140, 50), at(120, -50), at(120, 0))) == 0
}

test "a rock or a bar has no inside, however often its corners repeat" {
  (a, b) = (at(30, 40), at(30, -40))
  expect distance(each<Outline>([a], [a, a, a]), at(0, 0)) == 50
  expect distance(each<Outline>([a, b], [a, a, b], [a, b, a, b]), at(0, 0)) == 30
  expect distance([a, b], at(30, 45)) == 5
}

test "the way out may pass through a corner, touch one, or run along a side" {
  diamond: Outline = [at(0, -40), at(30, 0), at(0, 40), at(-30, 0)]
  expect distance(diamond, at(0, 0)) == 0
  expect distance(diamond, at(-40, 0)) == 10
  expect distance(diamond, at(-10, each<Coordinate>(40, -40))) == 8
  expect distance(hen, at(90, each<Coordinate>(50, -50))) == 10
}

test "a spot that the line goes around twice is outside" {
  star: Outline = [at(0, 100), at(60, -80), at(-100, 30), at(100, 30), at(-60, -80)]
  expect distance(star, at(0, 20)) == 10
  expect distance(star, at(0, 60)) == 0
  expect distance(hen + hen, at(120, 0)) == 20
}

test "the chart's far corners don't overflow, or lose a tenth" {
  (south_west, north_east) = (at(-100_000, -100_000), at(100_000, 100_000))
  expect distance([south_west], north_east) == 282_842.7
  expect distance([south_west, north_east], at(-100_000, 100_000)) == 141_421.3

  // The spot is exactly 50 feet from the first bar, and 49.96 from the second.
  expect distance([at(-80_000, -60_000), at(80_000, 60_000)], at(-30, 40)) == 50
  expect distance([at(-80_000, -60_000), at(80_000, 60_000.1)], at(-30, 40)) == 49.9
}

// On the small grids, corners often repeat, line up or lie due east of the spot.
test "it agrees with the plain model" (seed: sim.Seed) {
  var rng = random.new(seed)
  for (half_width, step) in [(2, 70), (5, 1), (300, 1), (3, 333_333), (1_000_000, 1)] {
    spots = List.filled_by(2 + rng.below(max_corners), _ => {
      (east, north) = (rng.below(2 * half_width + 1), rng.below(2 * half_width + 1))
      at(Feet.units((east - half_width) * step), Feet.units((north - half_width) * step))
    })

    plain = spots.map(spot => Anchor {
      east: model.Feet.units(spot.east.units),
      north: model.Feet.units(spot.north.units),
    })

    expect distance(copy spots[1..], spots[0]).units
      == model.distance_to_ledge(plain[0], plain[1..]).units
  }
}
