fn speeds(column: Column) -> List<Int> { column.bodies.map(body => body.speed) }

fn body(ball: Ball, gap: Int, speed: Int, knocks: Int = 0) -> Body {
  Body { ball, gap: Integer.from_int(gap), speed, knocks }
}

fn column_of(bodies: [Body]) -> Column { Column { bodies, hair: Integer.from_int(1) } }

fn wait_of(distance: Int, speed: Int) -> Wait {
  Wait { distance: Integer.from_int(distance), speed }
}

test "the bottom ball meets the stone first" {
  column = Column.landing([:basketball, :pea])
  expect column.next_meeting() == Meeting { level: 0, wait: wait_of(1, landing_speed) }
  expect speeds(column.coasted(wait_of(1, landing_speed)).knocked(0))
    == [800_000_000, -1_000_000_000]
}

test "a higher meeting comes first if it's sooner, by however little, but not if they tie" {
  column = column_of([body(:golf, 900, -10), body(:pea, 900, -40)])
  expect column.next_meeting() == Meeting { level: 1, wait: wait_of(900, 30) }
  expect column_of([body(:golf, 1, -1000), body(:pea, 1, -2001)]).next_meeting()?.level == 1
  expect column_of([body(:golf, 1, -1000), body(:pea, 1, -2000)]).next_meeting()?.level == 0
}

test "the last knock jams two balls, at the speed that keeps their momentum" {
  column = column_of([body(:yarn, 5, 100), body(:jacks, 0, -100, knocks: most_knocks - 1)])
  expect speeds(column.knocked(1)) == [50, 50]
}

test "jammed balls are hit as one" {
  column =
    column_of([body(:croquet, 5, 1000), body(:yarn, 0, 0), body(:jacks, 0, 0, knocks: most_knocks)])
  expect speeds(column.knocked(1)) == [770, 920, 920]
}
