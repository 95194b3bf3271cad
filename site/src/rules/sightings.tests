import ./balls { Ball, chest }
import ./drop { Drop, Lean, drop_height, most_lean, stacked_at }
import ./stack { Stack }

fn sights(balls: [Ball], lean: Lean) -> List<Sight> {
  along(Drop(Stack.of(balls), lean).pea()).map(sighting => sighting.sight)
}

test "a pea by itself passes nothing" { expect sights([], 0).is_empty() }

// By hand, these come after 0.31, 0.72 and 1.06 seconds.
test "landmarks on the ground are mixed in with those in the sky" {
  expect sights([:basketball, :baseball], 20)
    == [:rose_past(:porch), :went_past(:pump), :rose_past(:barn)]
  expect sights([:basketball, :baseball], -20) == [:rose_past(:porch), :rose_past(:barn)]
}

test "even the tallest stack starts short of every landmark" {
  balls = Stack.of(chest.sorted_by(ball => -ball.inches.to_int_clamped())).with_pea()
  expect stacked_at(balls, 5, 0, drop_height).y < F64(Target.porch.height)
  expect Place.all.all(place => stacked_at(balls, 5, most_lean, 0.0).x < place.east.abs())
}

// This solves for each moment with algebra, where the code looks at one millisecond after another.
test "every height and place is seen when the formulas say, and only then" (
  balls: List<Ball>,
  lean: Lean,
) {
  pea = Drop(Stack.of(balls.sorted_by(ball => -ball.weight)), lean).pea()
  (start, velocity, seen) = (pea.at(0), pea.velocity, along(pea))
  for target in Target.all {
    to_spare = velocity.y * velocity.y - 64.0 * (F64(target.height) - start.y)
    seconds = if to_spare < 0.0 { 1e6 } else { (velocity.y - to_spare.sqrt()) / 32.0 }
    expect times_of(seen, :rose_past(target)) == if_flying(pea, seconds)
  }

  for place in Place.all {
    is_toward = place.east * velocity.x > 0.0
    seconds = if is_toward { (place.east - start.x) / velocity.x } else { 1e6 }
    expect times_of(seen, :went_past(place)) == if_flying(pea, seconds)
  }
}

fn times_of(seen: [Sighting], sight: Sight) -> List<Int> {
  seen.filter(sighting => sighting.sight == sight).map(sighting => Int(sighting.time))
}

fn if_flying(pea: Flight, seconds: F64) -> List<Int> {
  time = (seconds * 1000.0).ceil().to_int_clamped()
  if time <= pea.duration { [time] } else { [] }
}

fn can_ring(stack: Stack, target: Target) -> Bool {
  if Drop(stack, 0).pea().peak().y < F64(target.height) { return false }
  for lean in -most_lean..=most_lean {
    if first_sighting(Drop(stack, lean).pea(), :ringed(target)) is not none { return true }
  }

  false
}

// Whether this stack, with any of the spare balls added in their order, can ring the target.
fn can_build_to_ring(stack: Stack, spare: [Ball], target: Target) -> Bool {
  for i, ball in spare {
    var taller = copy stack
    if taller.add(ball) and can_build_to_ring(taller, spare[i + 1..], target) { return true }
  }

  can_ring(stack, target)
}

test "every ring can be won" {
  for target in Target.all { expect can_build_to_ring(Stack(), chest, target) }
}
