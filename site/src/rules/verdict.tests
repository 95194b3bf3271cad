import ./drop { Lean, most_lean }
import ./stack { Stack }

fn verdict_on(dare: Dare, balls: [Ball], lean: Lean) -> Text {
  Verdict.of(dare, Drop(Stack.of(balls), lean)).text()
}

// Each kind of verdict, and each way of missing. A lean is in half degrees.
test verdict_on {
  :twos_company, [:bowling, :jacks], 0                     => "13 ft too low"
  :twos_company, [:rubber_bands, :marble], 0               => "17 ft too low"
  :twos_company, [:rubber_bands, :croquet, :marble], 0     => "Against the terms"
  :twos_company, [:rubber_bands, :jacks], 13               => "1 ft too low"
  :twos_company, [:rubber_bands, :jacks], 0                => "Dare won!"
  :lone_hand, [:rubber_bands], -17                         => "Missed the ring by 34 ft"
  :lone_hand, [:rubber_bands], 0                           => "Missed the ring by 26 ft"
  :lone_hand, [:rubber_bands], 12                          => "Missed the ring by 6 ft"
  :lone_hand, [:bowling], 20                               => "Missed the ring by 1 ft"
  :needle, [:cannonball, :basketball, :yarn, :marble], 23  => "178 ft too far east"
  :needle, [:cannonball, :basketball, :yarn, :marble], -21 => "5 ft too far east"
  :needle, [:cannonball, :basketball, :yarn, :marble], -24 => "1 ft too far west"
  :needle, [:rubber_bands, :yarn, :golf, :ping_pong], -15  => "1 ft too far east"
  :pocketful, [:croquet], 0                                => "Missed the ring by 123 ft"
  :pocketful, [:croquet, :ping_pong], 0                    => "Against the terms"
  :pumpkin_pie, [:pumpkin, :rubber_bands, :bowling, :croquet, :cannonball], 0 => "A dud"
  :twos_company, [:pumpkin, :rubber_bands, :bowling, :croquet, :cannonball], 0 => "Against the terms"
  :topsy_turvy, [:bowling, :ping_pong, :rubber_bands, :croquet, :marble], 0 => "Against the terms"
  :noon_express, [:rubber_bands, :basketball, :jacks], 16  => "20 ft too far west"
  :big_gun, [:rubber_bands, :cannonball, :croquet, :jacks, :marble], 22 => "Missed the ring by 8 ft"
}

expect Verdict.missed(:off_the_ring, 1_941).text() == "Missed the ring by 1,941 ft"

// A dare that's added later has to be given a row here.
table winning(dare: Dare) -> (List<Ball>, Lean) {
  :lone_hand    => ([:rubber_bands], 17)
  :twos_company => ([:rubber_bands, :jacks], 12)
  :pocketful    => ([:jacks, :marble, :ping_pong], 14)
  :pumpkin_pie  => ([:pumpkin, :bowling, :croquet, :jacks, :marble], 0)
  :needle       => ([:bowling, :yarn, :marble, :ping_pong], -22)
  :topsy_turvy  => ([:ping_pong, :bowling, :rubber_bands, :croquet, :marble], 0)
  :noon_express => ([:rubber_bands, :basketball, :jacks], 17)
  :big_gun      => ([:rubber_bands, :cannonball, :croquet, :jacks, :marble], 23)
}

test "every dare can be won" {
  for dare in Dare.all {
    (balls, lean) = winning(dare)
    expect verdict_on(dare, balls, lean) == "Dare won!"
  }
}

// The feet up and the feet east that her ending gives.
fn figures(tale: Tale) -> (Int, Int) {
  numbers = tale.ending.replace(",", "").words().list().filter_map(word => word.to_int())
  out = numbers.get(1) else 0
  (numbers[0], if tale.ending.contains("west") { -out } else { out })
}

// Judges a drop that kept the terms as a listener would, from nothing but her words.
fn expect_as_told(dare: Dare, played: Drop) {
  (tale, verdict) = (Tale.of(played), Verdict.of(dare, played))
  expect (verdict == :dud) == tale.ending.starts_with("Thud")
  if verdict == :dud { return }

  (up, east) = figures(tale)
  match dare.goal {
    :clear(target) => {
      expect (verdict == :won) == tale.lines.any(line => line.text.contains(target.name))
      expect verdict
        == if up >= target.height { :won } else { :missed(:too_low, target.height - up) }
    }
    :land(west_end, east_end) => {
      off = min((east - west_end).abs(), (east - east_end).abs())
      how: Miss = if east < west_end { :too_far_west } else { :too_far_east }
      expect verdict == if west_end <= east <= east_end { :won } else { :missed(how, off) }
    }
    :ring(target) => expect (verdict == :won) == tale.tells(:ringed(target))
  }
}

test "a verdict agrees with her tale" (balls: List<Ball>, lean: Lean) {
  played = Drop(Stack.of(each(balls, balls.sorted_by(ball => -ball.weight))), lean)
  for dare in Dare.all {
    if dare.terms.are_kept_by(played.stack) { expect_as_told(dare, played) }
  }
}

// Few generated drops come near a goal. These meet each one, and miss it narrowly.
test "a winning stack's verdict agrees with her tale at every lean" {
  set_time_limit(2m)
  dare = Dare.all[each(0..Dare.all.size)]
  for lean in -most_lean..=most_lean { expect_as_told(dare, Drop(Stack.of(winning(dare).0), lean)) }
}

test "her figure for a near miss is the verdict's, at every lean of a winning stack" {
  set_time_limit(2m)
  (dare, target): (Dare, Target) =
    each((:lone_hand, :barn), (:pocketful, :pine), (:big_gun, :mountain))
  var told = 0
  for lean in -most_lean..=most_lean {
    played = Drop(Stack.of(winning(dare).0), lean)
    for line in Tale.of(played).lines {
      if line.event is :missed(miss) and miss.target == target {
        figure = line.text.words().list().filter_map(word => word.to_int())[0]
        expect Verdict.of(dare, played).text() == "Missed the ring by {figure} ft"
        told += 1
      }
    }
  }

  expect told > 0
}
