// 50 feet of chain in 30 feet of water reaches 40 feet.
expect radius(50, 20, water: 30) == 60
expect radius(50, 20, water: 40) == 50
expect radius(50, 20, water: 0) == 70

// A chain that hangs straight down, or doesn't reach, leaves only the boat's length.
expect radius(30, 20, water: 30) == 20
expect radius(25, 20, water: 30) == 20

// The reach here is 40.12.
expect radius(50.1, 20, water: 30) == 60.2
expect radius(2_000, 500, water: 0) == 2_500

fn circle(center: Position, radius: Radius) -> Circle { Circle { center, radius } }

const origin = Position { east: 0, north: 0 }

expect gap(circle(origin, 10), circle(Position { east: -30, north: 40 }, 15)) == 25
expect gap(circle(origin, 10), circle(origin, 15)) == -25

// The distance here is 14.14.
expect gap(circle(origin, 7), circle(Position { east: 10, north: 10 }, 7)) == 0.1

test "the chart's far corners don't overflow" {
  south_west = Position { east: -100_000, north: -100_000 }
  expect distance(south_west, Position { east: 100_000, north: 100_000 }) == 282_842.7
}
