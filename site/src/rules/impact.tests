test "equal, perfectly bouncy balls trade speeds" {
  expect exchange(Mover { weight: 7, speed: 900 }, Mover { weight: 7, speed: -200 }, 100)
    == (-200, 900)
}

test "a ball of three times the weight stops dead, and doubles the other's speed" {
  expect exchange(Mover { weight: 3, speed: 1000 }, Mover { weight: 1, speed: -1000 }, 100)
    == (0, 2000)
}

test "half-dead balls part at half the speed that they met at" {
  expect exchange(Mover { weight: 3, speed: 1000 }, Mover { weight: 1, speed: -1000 }, 50)
    == (250, 1250)
  expect rebound(-1000, 50) == 500
}

test "momentum is kept, apart from rounding" (
  weights: (u16, u16),
  speed: i16,
  closing: u16,
  bounciness: Bounciness,
) {
  lower = Mover { weight: Int(weights.0) + 1, speed: Int(speed) + closing + 1 }
  upper = Mover { weight: Int(weights.1) + 1, speed }
  (lower_speed, upper_speed) = exchange(lower, upper, bounciness)
  change = lower.weight * (lower_speed - lower.speed) + upper.weight * (upper_speed - upper.speed)
  expect change.abs() < lower.weight + upper.weight
}
