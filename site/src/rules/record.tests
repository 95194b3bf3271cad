import ./drop { Drop }
import ./stack { Stack }

fn tale_of(balls: [Ball], lean: Lean) -> Tale { Tale.of(Drop(Stack.of(balls), lean)) }

// The heights are worked out in drop.tests. A lean of 1° costs less than the 0.91 feet to spare.
test "a taller bounce takes the record, and one that only ties it doesn't" {
  var record = Record {}
  record.add(tale_of([:basketball, :baseball], 20))
  expect record == Record { feet: 37, balls: [:basketball, :baseball], lean: 20 }
  for lean in [0, 2] { record.add(tale_of([:basketball, :baseball], lean)) }
  record.add(tale_of([], 5))
  expect record == Record { feet: 40, balls: [:basketball, :baseball], lean: 0 }
}

test "the targets that are cleared are those that the storyteller says the pea rose past" (
  balls: List<Ball>,
  lean: Lean,
) {
  tale = tale_of(balls.sorted_by(ball => -ball.weight), lean)
  var record = Record {}
  if not tale.pea.is_dud() { record.add(tale) }
  for target in Target.all {
    expect record.has_cleared(target) == tale.tells(:rose_past(target))
  }
}
