fn speeds(column: Column) -> List<Int> { column.bodies.map(body => body.speed) }

test "the bottom ball meets the stone first" {
  column = Column.landing([:basketball, :pea])
  expect column.next_meeting() == Meeting { level: 0, wait: 100_000 }
  expect speeds(column.coasted(100_000).knocked(0)) == [8_000, -10_000]
}

test "a higher meeting comes first if it's sooner" {
  column = Column {
    bodies: [Body { ball: :golf, gap: 900, speed: -10 }, Body { ball: :pea, gap: 900, speed: -40 }],
  }

  expect column.next_meeting() == Meeting { level: 1, wait: 30 }
}

test "the last knock jams two balls, at the speed that keeps their momentum" {
  column = Column {
    bodies: [
      Body { ball: :yarn, gap: 5, speed: 100 },
      Body { ball: :jacks, gap: 0, speed: -100, knocks: most_knocks - 1 },
    ],
  }

  expect speeds(column.knocked(1)) == [50, 50]
}

test "jammed balls are hit as one" {
  column = Column {
    bodies: [
      Body { ball: :croquet, gap: 5, speed: 1000 },
      Body { ball: :yarn, gap: 0, speed: 0 },
      Body { ball: :jacks, gap: 0, speed: 0, knocks: most_knocks },
    ],
  }

  expect speeds(column.knocked(1)) == [770, 920, 920]
}
