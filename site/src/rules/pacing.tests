import ./balls { Ball }
import ./drop { Lean }
import ./stack { Stack }

test "any drop plays forward, and is over in 13 seconds" (balls: List<Ball>, lean: Lean) {
  played = Drop(Stack.of(balls), lean)
  var reached = 0
  for tenths in 0..130 {
    time = scene_at(played, F64(tenths) / 10.0).time_into(played.pea())
    expect reached <= time <= played.pea().duration
    reached = time
  }

  expect scene_at(played, 13.0) == :landed
}

test "an upright stack spills its balls clear of each other, but never moves the pea" {
  played = Drop(Stack.of([:pumpkin, :rubber_bands]), 0)
  expect List.filled_by(3, level => Scene.landed.place(played, level).x) == [-2.6, 2.4, 0.0]
  expect Scene.flying(0).place(played, 0).x == 0.0
}
