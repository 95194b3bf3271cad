// The whole bounce: every collision, from the first touch of the stone until the balls have parted.
import ./balls { Ball }
import ./column { Body, Column, Wait, closing, energy, most_knocks }
import ./knock_laws

// The ball at `level` meets whatever is under it. The wait is since the collision before.
pub data Collision { wait: Wait, level: Size, before: Column, after: Column }

pub fn Collision.ball(self) -> Ball { @before.bodies[@level].ball }

pub type Bounce { pub readonly start: Column, pub readonly collisions: List<Collision> }
  // Collisions are handled in time order. Each is reached by coasting forward from the one before,
  // and no Column has balls that overlap, so none can have been skipped on the way.
  claim every i in 0..@collisions.size { follows_on(@start, @collisions, i) }
  claim every collision in @collisions { is_real(collision) }
  // None creates energy, and so the balls never have more than they landed with.
  claim every collision in @collisions {
    energy(collision.after.bodies) <= energy(collision.before.bodies) <= energy(@start.bodies)
  }
  // The same balls leave as landed, in the same order.
  claim column_after(@start, @collisions, @collisions.size).balls() == @start.balls()
  // None is left over at the end.
  claim column_after(@start, @collisions, @collisions.size).has_parted()

// The column once this many collisions have happened.
fn column_after(start: Column, collisions: [Collision], count: Size) -> Column {
  require count <= collisions.size
  claim never panics

  if count == 0 { start } else { collisions[count - 1].after }
}

spec fn follows_on(start: Column, collisions: [Collision], i: Size) -> Bool {
  (earlier, wait) = (column_after(start, collisions, i), collisions[i].wait)
  wait.distance.value() >= 0 and wait.speed > 0 and earlier.coasts_to(collisions[i].before, wait)
}

// The two were closing and were touching, no lower pair was, and they were knocked as the laws say.
spec fn is_real(collision: Collision) -> Bool {
  (before, after, level) = (collision.before.bodies, collision.after.bodies, collision.level)
  level < before.size
    and before[level].gap.value() == 0
    and closing(before, level) > 0
    and (every lower in 0..level { before[lower].gap.value() > 0 or closing(before, lower) <= 0 })
    and knock_laws.are_kept(before, after, level)
    and collision.after.hair == collision.before.hair
}

// Each collision uses up one of these, which is why the bounce ends.
spec fn knocks_left(bodies: [Body]) -> Int { bodies.sum(body => most_knocks - body.knocks) }

proof fn one_knock_fewer(was: [Body], now: [Body], level: Size) {
  require now.size == was.size
  require every i, body in was {
    now[i].knocks == body.knocks + (if i == level { 1 } else { 0 })
  }

  claim knocks_left(now) == knocks_left(was) - (if level < was.size { 1 } else { 0 })

  if was.size > 0 {
    one_knock_fewer(was[..was.size - 1], now[..now.size - 1], level)
  }
}

// Drops these balls, which are listed from the bottom up.
pub fn Bounce.of(balls: [Ball]) -> Bounce {
  claim terminates
  claim result.start == Column.landing(balls)
  claim result.start.balls() == balls and result.start.is_landing()

  start = Column.landing(balls)
  var collisions = List<Collision>(), now = copy start
  while now.next_meeting() is some(meeting) {
    decreases knocks_left(now.bodies)
    invariant identical(now, column_after(start, collisions, collisions.size))

    // Each collision so far came by coasting from the one before, which is the time order.
    invariant every i in 0..collisions.size { follows_on(start, collisions, i) }
    invariant every collision in collisions { is_real(collision) }
    invariant now.balls() == balls
    invariant energy(now.bodies) <= energy(start.bodies)

    // No collision so far has added energy, so none has left more than the balls landed with.
    invariant every collision in collisions {
      energy(collision.after.bodies) <= energy(collision.before.bodies) <= energy(start.bodies)
    }

    before = now.coasted(meeting.wait)
    after = before.knocked(meeting.level)
    proof one_knock_fewer(now.bodies, after.bodies, meeting.level)
    collisions.push(Collision { wait: meeting.wait, level: meeting.level, before, after })
    now = after
  }

  Bounce { start, collisions }
}

pub fn Bounce.after(self, count: Size) -> Column { column_after(@start, @collisions, count) }

// The balls as they leave.
pub fn Bounce.end(self) -> Column {
  claim result == if @collisions.last() is some(last) { last.after } else { @start }

  @after(@collisions.size)
}
