// What two bodies do to each other when they meet head on. Speeds are whole numbers, upward is
// positive, and each is rounded toward zero, so that not even rounding can add energy.
import ./balls { Bounciness }

pub data Mover { weight: Int, speed: Int }

// Twice the kinetic energy. Leaving out the half keeps it a whole number.
pub spec fn energy(weight: Int, speed: Int) -> Int { weight * speed * speed }

// The speed at which a falling body leaves the stone.
pub fn rebound(speed: Int, bounciness: Bounciness) -> Int {
  require speed < 0
  claim 0 <= result <= -speed
  claim 100 * result <= -speed * bounciness < 100 * (result + 1)
  claim if bounciness == 0 { result == 0 }

  -speed * bounciness / 100
}

// The speeds of the lower and the upper body after they meet. They keep their momentum, and part at
// `bounciness` percent of the speed at which they closed.
pub fn exchange(lower: Mover, upper: Mover, bounciness: Bounciness) -> (Int, Int) {
  require lower.weight > 0, upper.weight > 0, lower.speed > upper.speed
  claim energy(lower.weight, result.0) + energy(upper.weight, result.1)
    <= energy(lower.weight, lower.speed) + energy(upper.weight, upper.speed)

  // Each speed is rounded by less than 1, which is all that these two allow for.
  claim (lower.weight * (result.0 - lower.speed) + upper.weight * (result.1 - upper.speed)).abs()
    < lower.weight + upper.weight
  claim (100 * (result.1 - result.0) - bounciness * (lower.speed - upper.speed)).abs() < 200
  claim result.0 <= result.1
  claim if bounciness == 0 { result.0 == result.1 }

  momentum = 100 * (lower.weight * lower.speed + upper.weight * upper.speed)
  parting = bounciness * (lower.speed - upper.speed)
  scale = 100 * (lower.weight + upper.weight)
  lower_scaled = momentum - upper.weight * parting
  upper_scaled = momentum + lower.weight * parting

  proof exact_loss(lower, upper, bounciness, lower_scaled, upper_scaled, scale)
  proof rounding_loses(lower.weight, lower_scaled, scale)
  proof rounding_loses(upper.weight, upper_scaled, scale)
  proof rounding_keeps_momentum(lower, upper, lower_scaled, upper_scaled, scale)
  proof rounding_keeps_parting(parting, lower.weight + upper.weight, lower_scaled, upper_scaled)

  (lower_scaled / scale, upper_scaled / scale)
}

// Before rounding, the energy that's lost is a product whose factors can't be negative.
proof fn exact_loss(
  lower: Mover,
  upper: Mover,
  bounciness: Bounciness,
  lower_scaled: Int,
  upper_scaled: Int,
  scale: Int,
) {
  spec momentum = 100 * (lower.weight * lower.speed + upper.weight * upper.speed)
  spec closing = lower.speed - upper.speed

  require lower.weight > 0, upper.weight > 0, closing > 0
  require scale == 100 * (lower.weight + upper.weight)
  require lower_scaled == momentum - upper.weight * (bounciness * closing)
  require upper_scaled == momentum + lower.weight * (bounciness * closing)

  spec before = energy(lower.weight, lower.speed) + energy(upper.weight, upper.speed)
  spec after = energy(lower.weight, lower_scaled) + energy(upper.weight, upper_scaled)
  claim after <= before * (scale * scale)

  weights = lower.weight * upper.weight * (lower.weight + upper.weight)
  dullness = (100 - bounciness) * (100 + bounciness)
  prove before * (scale * scale) - after == weights * dullness * closing * closing
  mul_nonnegative(weights * dullness, closing * closing)
}

proof fn rounding_loses(weight: Int, scaled: Int, scale: Int) {
  require weight > 0, scale > 0
  claim energy(weight, scaled / scale) * (scale * scale) <= energy(weight, scaled)

  rounded = scaled / scale * scale
  product_grows(rounded, rounded, scaled, scaled)
  product_grows(-rounded, -rounded, -scaled, -scaled)
}

proof fn rounding_keeps_momentum(
  lower: Mover,
  upper: Mover,
  lower_scaled: Int,
  upper_scaled: Int,
  scale: Int,
) {
  require lower.weight > 0, upper.weight > 0, scale > 0
  require lower.weight * lower_scaled + upper.weight * upper_scaled
    == scale * (lower.weight * lower.speed + upper.weight * upper.speed)

  spec change = lower.weight * (lower_scaled / scale - lower.speed)
    + upper.weight * (upper_scaled / scale - upper.speed)
  claim change.abs() < lower.weight + upper.weight

  (lower_rest, upper_rest) = (lower_scaled % scale, upper_scaled % scale)

  // What the two divisions drop is all of the change, and each drops less than its divisor.
  prove change * scale == -(lower.weight * lower_rest + upper.weight * upper_rest)
  prove (lower.weight * lower_rest).abs() < lower.weight * scale
    and (upper.weight * upper_rest).abs() < upper.weight * scale
}

proof fn rounding_keeps_parting(parting: Int, weight: Int, lower_scaled: Int, upper_scaled: Int) {
  spec scale = 100 * weight

  require weight > 0, upper_scaled - lower_scaled == weight * parting

  spec error = 100 * (upper_scaled / scale - lower_scaled / scale) - parting
  claim error.abs() < 200

  // The error is just what the two divisions drop.
  prove error * weight == lower_scaled % scale - upper_scaled % scale
}
