import ../helpers { tall_balls }
import ./balls { Ball, chest }
import ./drop { Drop, Lean, most_lean }
import ./stack { Stack }

fn found(pea: Flight) -> List<NearMiss> {
  seen = sightings.along(pea)
  Target.all.filter_map(target => NearMiss.of(pea, seen, target))
}

fn missed(balls: [Ball], lean: Lean) -> List<(Target, Int)> {
  found(Drop(Stack.of(balls), lean).pea()).map(miss => (miss.target, miss.feet))
}

// The rings that each drop nearly hits, and by how many feet. A lean is in half degrees.
test missed {
  [:rubber_bands], 14        => [(:barn, 3)]
  [:rubber_bands], 13        => []
  [:rubber_bands], 17        => []
  [:bowling], 20             => [(:barn, 1)]
  [:bowling], 16             => [(:barn, 4)]
  [:marble], 18              => []
  [:cannonball, :jacks], -24 => [(:windmill, 2)]
  tall_balls, 5              => [(:mountain, 100), (:clouds, 63)]
  tall_balls, 7              => [(:mountain, 15)]
  [:rubber_bands, :cannonball, :croquet, :jacks, :marble], 22 => [(:mountain, 8)]
}

fn expect_as_solved(pea: Flight) {
  var solved = List<(Target, F64, F64)>()
  for target in Target.all {
    (distance, seconds) = approach.solve_closest(pea, target.ring())
    gap = distance - target.ring_radius
    if 0.0 < gap <= target.ring_radius { solved.push((target, gap, seconds)) }
  }

  misses = found(pea)
  expect misses.map(miss => miss.target) == solved.map(((target, _, _)) => target)
  for i, miss in misses {
    (_, gap, seconds) = solved[i]
    expect if gap < 1.5 { miss.feet == 1 } else { F64(miss.feet).is_near(gap, 0.5) }

    rising = min(seconds, pea.velocity.y / 32.0)
    highest = pea.at(0).y + pea.velocity.y * rising - 16.0 * rising * rising
    expect miss.had_passed_target == (highest >= F64(miss.target.height))

    // A moment is rounded up to a whole nanosecond.
    expect F64(miss.moment).is_near(seconds * 1e9 + 0.5, 0.6)
  }
}

test "a near miss is found just when the formulas say" (balls: List<Ball>, lean: Lean) {
  expect_as_solved(Drop(Stack.of(each(balls, balls.sorted_by(ball => -ball.weight))), lean).pea())
}

// Few generated drops come near a ring. These hit each one, and miss it on both sides.
test "every ring is nearly missed at just the leans that the formulas say" {
  set_time_limit(2m)
  target = Target.all[each(0..Target.all.size)]
  stack = sightings.built_to_ring(Stack(), chest, target) else panic("a ring can't be won")
  for lean in -most_lean..=most_lean { expect_as_solved(Drop(stack, lean).pea()) }
}

// Each of these is within nine millionths of a foot of another answer.
test "the closest calls fall on the right side" {
  (balls, lean, misses): (List<Ball>, Lean, List<(Target, Int)>) = each(
    // At a radius from the edge.
    ([:baseball, :rubber_bands, :croquet, :marble, :jacks], 10, [(:barn, 4)]),
    ([:pumpkin, :golf, :ping_pong, :yarn, :bowling], -15, []),
    // At a half foot.
    ([:bowling, :ping_pong, :cannonball, :basketball, :croquet], -5, [(:porch, 1)]),
    ([:pumpkin, :croquet, :yarn, :marble, :ping_pong], 18, [(:barn, 3)]),
    // Inside the ring, for less than a millisecond.
    ([:rubber_bands, :cannonball, :jacks, :marble, :basketball], -13, []),
  )

  expect missed(balls, lean) == misses
  expect_as_solved(Drop(Stack.of(balls), lean).pea())
}
