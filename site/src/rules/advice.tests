import ../helpers { tall_balls }
import ./balls { chest }
import ./drop { Drop }
import ./flight { Flight }

expect tip(Stack()).starts_with("A pea can't")

expect tip(Stack.of([:bowling, :yarn, :croquet]))
  .starts_with("The croquet ball outweighs the ball of yarn")

expect tip(Stack.of([:pumpkin, :cannonball])).starts_with("The prize pumpkin soaks")
expect tip(Stack.of([:golf, :jacks])).contains("too close in weight")
expect tip(Stack.of([:bowling, :golf])).starts_with("There's room")
expect tip(Stack.of([:rubber_bands, :bowling, :croquet, :golf, :marble])).starts_with("The golf")
expect tip(Stack.of(tall_balls)).contains("fine a stack")

fn upright(balls: [Ball]) -> Flight { Drop(Stack.of(balls), 0).pea() }

// The figure that the player is shown.
fn shown(pea: Flight) -> F64 {
  if pea.is_dud() { 0.0 } else { pea.peak().y.floor() }
}

// Checks the tip for every order of the balls that are left, on top of `lower`. `sorted` is the
// pea's flight with them all from heavy to light. Returns how many orders there were.
fn check_orders(lower: [Ball], left: [Ball], sorted: Flight) -> Int {
  if left.is_empty() {
    check_tip(lower, sorted)
    return 1
  }

  left.sum(next => check_orders(lower + [next], left.filter(ball => ball != next), sorted))
}

fn check_tip(balls: [Ball], sorted: Flight) {
  (said, own) = (tip(Stack.of(balls)), upright(balls))
  says_to_sort = said.ends_with("Heavy goes at the bottom.")
  if says_to_sort { expect sorted.peak().y > own.peak().y }
  expect says_to_sort == (shown(sorted) > shown(own))
  if not says_to_sort and balls != chest.filter(ball => balls.has(ball)) {
    dullest = balls.sorted_by(ball => ball.bounciness)[0]
    expect said == "The {dullest.noun()} soaks up the bounce. Try something livelier."
  }
}

// The chest is listed from heavy to light, so each handful from it is too.
test "for every stack, the tip says to put heavy at the bottom just when that sends the pea higher" {
  set_time_limit(5m)
  var count = 0
  for bits in 0..(1 << chest.size) {
    handful = chest.filter(ball => (bits >> Int(ball)) & 1 == 1)
    if handful.size <= 5 { count += check_orders([], handful, upright(handful)) }
  }

  expect count == 108_385
}
