import ./balls { Ball, chest }
import ./drop { Drop, Lean, drop_height, most_lean, stacked_at }
import ./stack { Stack }

fn sights(balls: [Ball], lean: Lean) -> List<Sight> {
  along(Drop(Stack.of(balls), lean).pea()).map(sighting => sighting.sight)
}

test "a pea by itself passes nothing" { expect sights([], 0).is_empty() }

// By hand, these come after 0.31, 0.72 and 1.06 seconds.
test "landmarks on the ground are mixed in with those in the sky" {
  expect sights([:basketball, :baseball], 20)
    == [:rose_past(:porch), :went_past(:pump), :rose_past(:barn)]
  expect sights([:basketball, :baseball], -20) == [:rose_past(:porch), :rose_past(:barn)]
}

// The pump comes at 784.6 ms, and the barn's height at 784.9.
test "two landmarks in the same millisecond are in the order that they were passed" {
  expect sights([:jacks, :rubber_bands, :bowling], 17)[..3]
    == [:rose_past(:porch), :went_past(:pump), :rose_past(:barn)]
}

// No drop has two closer together than these, which are 72 nanoseconds apart.
test "two landmarks less than a microsecond apart get their own moments" {
  seen = along(Drop(Stack.of([:baseball, :marble, :pumpkin, :cannonball, :golf]), 22).pea())
  expect seen.filter(it => it.moment / nanos_per_ms == 427) == [
    Sighting { sight: :rose_past(:barn), moment: 427_488_717 },
    Sighting { sight: :went_past(:pump), moment: 427_488_790 },
  ]
}

test "even the tallest stack starts short of every landmark" {
  balls = Stack.of(chest.sorted_by(ball => -ball.inches.to_int_clamped())).with_pea()
  expect stacked_at(balls, 5, 0, drop_height).y < F64(Target.porch.height)
  expect Place.all.all(place => stacked_at(balls, 5, most_lean, 0.0).x < place.east.abs())
}

// What the pea passes, in order, and after how many seconds. This solves for each with algebra,
// where the code looks at one millisecond after another.
fn solve(pea: Flight) -> List<(Sight, F64)> {
  (start, velocity) = (pea.at(0), pea.velocity)
  var solved = List<(Sight, F64)>()
  for target in Target.all {
    to_spare = velocity.y * velocity.y - 64.0 * (F64(target.height) - start.y)
    if to_spare >= 0.0 {
      solved.push((:rose_past(target), (velocity.y - to_spare.sqrt()) / 32.0))
    }
  }

  for target in Target.all {
    // The ring rests on top of its target. This is the squared distance from its center, less its
    // squared radius, as a polynomial in the seconds.
    radius = target.ring_radius
    (x, y) = (start.x - target.east, start.y - F64(target.height) - radius)
    outside = [
      256.0,
      -32.0 * velocity.y,
      velocity.x * velocity.x + velocity.y * velocity.y - 32.0 * y,
      2.0 * (x * velocity.x + y * velocity.y),
      x * x + y * y - radius * radius,
    ]

    if roots(outside, 60.0).first() is some(seconds) { solved.push((:ringed(target), seconds)) }
  }

  for place in Place.all {
    is_toward = place.east * velocity.x > 0.0
    if is_toward {
      solved.push((:went_past(place), (place.east - start.x) / velocity.x))
    }
  }

  solved.retain(((_, seconds)) => seconds <= F64(pea.duration) / 1000.0)
  solved.sort_with((a, b) => a.1 < b.1)
  solved
}

// Where a polynomial changes sign between 0 and `end`, in order. Its highest power comes first. It
// can only do so once between two roots of its slope.
pub fn roots(terms: [F64], end: F64) -> List<F64> {
  if terms.size == 1 { return [] }
  slope = List.filled_by(terms.size - 1, i => terms[i] * F64(terms.size - 1 - i))
  var found = List<F64>(), from = 0.0
  for to in roots(slope, end) + [end] {
    if is_positive(terms, from) != is_positive(terms, to) {
      var low = from, high = to
      for _ in 0..50 {
        middle = (low + high) / 2.0
        if is_positive(terms, middle) == is_positive(terms, to) {
          high = middle
        } else {
          low = middle
        }
      }

      found.push(high)
    }

    from = to
  }

  found
}

fn is_positive(terms: [F64], at: F64) -> Bool {
  var total = 0.0
  for term in terms { total = total * at + term }

  total > 0.0
}

fn expect_as_solved(pea: Flight) {
  (seen, solved) = (along(pea), solve(pea))
  expect seen.map(sighting => sighting.sight) == solved.map(((sight, _)) => sight)

  // A moment is rounded up to a whole nanosecond.
  for i, sighting in seen {
    expect F64(sighting.moment).is_near(solved[i].1 * 1e9 + 0.5, 0.6)
  }
}

test "every landmark is seen when the formulas say, and only then" (balls: List<Ball>, lean: Lean) {
  expect_as_solved(Drop(Stack.of(balls), lean).pea())
  expect_as_solved(Drop(Stack.of(balls.sorted_by(ball => -ball.weight)), lean).pea())
}

// These are all the drops in which the pea is in and out of a ring between two whole milliseconds.
test "a ring that's only grazed still counts" {
  (balls, lean, target): (List<Ball>, Lean, Target) = each(
    ([:cannonball, :ping_pong, :basketball, :baseball], -8, :porch),
    ([:pumpkin, :marble, :bowling, :basketball, :ping_pong], -2, :porch),
    ([:rubber_bands, :bowling, :pumpkin, :cannonball, :ping_pong], -11, :porch),
    ([:baseball, :rubber_bands, :bowling, :golf, :jacks], -1, :porch),
    ([:ping_pong, :jacks, :marble, :golf, :cannonball], -23, :porch),
    ([:rubber_bands, :cannonball, :jacks, :marble, :basketball], -13, :windmill),
  )

  expect sights(balls, lean).has(:ringed(target))
  expect_as_solved(Drop(Stack.of(balls), lean).pea())
}

// No drop clears a target more narrowly than this, which is by six millionths of a foot.
test "a height that's only just reached still counts" {
  expect sights([:croquet, :cannonball, :golf, :marble, :basketball], -13).has(:rose_past(:porch))
}

fn can_ring(stack: Stack, target: Target) -> Bool {
  if Drop(stack, 0).pea().peak().y < F64(target.height) { return false }
  for lean in -most_lean..=most_lean {
    if first_sighting(Drop(stack, lean).pea(), :ringed(target)) is not none { return true }
  }

  false
}

// This stack, with any of the spare balls added in their order, so that it can ring the target.
pub fn built_to_ring(stack: Stack, spare: [Ball], target: Target) -> Stack? {
  for i, ball in spare {
    var taller = copy stack
    if taller.add(ball) and built_to_ring(taller, spare[i + 1..], target) is some(built) {
      return built
    }
  }

  if can_ring(stack, target) { stack } else { none }
}

// Few generated drops come near a ring. These hit each one, and miss it on both sides.
test "every ring can be won, at just the leans that the formulas say" {
  for target in Target.all {
    stack = built_to_ring(Stack(), chest, target) else panic("a ring can't be won")
    for lean in -most_lean..=most_lean { expect_as_solved(Drop(stack, lean).pea()) }
  }
}
