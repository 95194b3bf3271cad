import ./balls { Ball, chest }
import ./drop { Drop, Lean, drop_height, most_lean, stacked_at }
import ./stack { Stack }

fn sights(balls: [Ball], lean: Lean) -> List<Sight> {
  along(Drop(Stack.of(balls), lean).pea()).map(sighting => sighting.sight)
}

test "a pea by itself passes nothing" { expect sights([], 0).is_empty() }

// By hand, these come after 0.31, 0.72 and 1.06 seconds.
test "landmarks on the ground are mixed in with those in the sky" {
  expect sights([:basketball, :baseball], 20)
    == [:rose_past(:porch), :went_past(:pump), :rose_past(:barn)]
  expect sights([:basketball, :baseball], -20) == [:rose_past(:porch), :rose_past(:barn)]
}

// The pump comes at 784.6 ms, and the barn's height at 784.9.
test "two landmarks in the same millisecond are in the order that they were passed" {
  expect sights([:jacks, :rubber_bands, :bowling], 17)[..3]
    == [:rose_past(:porch), :went_past(:pump), :rose_past(:barn)]
}

// No drop has two closer together than these, which are 678 nanoseconds apart.
test "two landmarks in the same microsecond are told apart" {
  seen = along(Drop(Stack.of([:golf, :pumpkin, :rubber_bands, :basketball, :croquet]), 8).pea())
  expect seen.filter(it => it.moment / nanos_per_ms == 1_398) == [
    Sighting { sight: :rose_past(:windmill), moment: 1_398_627_597 },
    Sighting { sight: :went_past(:pump), moment: 1_398_628_274 },
  ]
}

test "even the tallest stack starts short of every landmark" {
  balls = Stack.of(chest.sorted_by(ball => -ball.inches.to_int_clamped())).with_pea()
  expect stacked_at(balls, 5, 0, drop_height).y < F64(Target.porch.height)
  expect Place.all.all(place => stacked_at(balls, 5, most_lean, 0.0).x < place.east.abs())
}

// What the pea passes, in order, and after how many seconds. This solves for each with algebra,
// where the code looks at one millisecond after another.
fn solve(pea: Flight) -> List<(Sight, F64)> {
  (start, velocity) = (pea.at(0), pea.velocity)
  var solved = List<(Sight, F64)>()
  for target in Target.all {
    to_spare = velocity.y * velocity.y - 64.0 * (F64(target.height) - start.y)
    if to_spare >= 0.0 {
      solved.push((:rose_past(target), (velocity.y - to_spare.sqrt()) / 32.0))
    }
  }

  for place in Place.all {
    is_toward = place.east * velocity.x > 0.0
    if is_toward {
      solved.push((:went_past(place), (place.east - start.x) / velocity.x))
    }
  }

  solved.retain(((_, seconds)) => seconds <= F64(pea.duration) / 1000.0)
  solved.sort_with((a, b) => a.1 < b.1)
  solved
}

fn expect_as_solved(pea: Flight) {
  seen = along(pea).filter(sighting => sighting.sight is not :ringed(_))
  solved = solve(pea)
  expect seen.map(sighting => sighting.sight) == solved.map(((sight, _)) => sight)

  // A moment is rounded up to a whole nanosecond.
  for i, sighting in seen {
    expect F64(sighting.moment).is_near(solved[i].1 * 1e9 + 0.5, 0.6)
  }
}

test "every landmark is seen when the formulas say, and only then" (balls: List<Ball>, lean: Lean) {
  expect_as_solved(Drop(Stack.of(balls.sorted_by(ball => -ball.weight)), lean).pea())
}

fn can_ring(stack: Stack, target: Target) -> Bool {
  if Drop(stack, 0).pea().peak().y < F64(target.height) { return false }
  for lean in -most_lean..=most_lean {
    if first_sighting(Drop(stack, lean).pea(), :ringed(target)) is not none { return true }
  }

  false
}

// Whether this stack, with any of the spare balls added in their order, can ring the target.
fn can_build_to_ring(stack: Stack, spare: [Ball], target: Target) -> Bool {
  for i, ball in spare {
    var taller = copy stack
    if taller.add(ball) and can_build_to_ring(taller, spare[i + 1..], target) { return true }
  }

  can_ring(stack, target)
}

test "every ring can be won" {
  for target in Target.all { expect can_build_to_ring(Stack(), chest, target) }
}
