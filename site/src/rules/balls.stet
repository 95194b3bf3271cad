// The balls in the chest, and the pea that rides on top of them.
import json { Json }

// Everything is weighed in peas, and there are a hundred peas to the ounce.
pub type Weight = Int where 1 <= it <= 400_000

// The share of its speed, in percent, that a ball keeps when it bounces off stone.
pub type Bounciness = Int where 0 <= it <= 100

// The widths are in inches, and have grown in the telling.
pub table Ball | label: Str         | weight: Weight | bounciness: Bounciness | inches: F64 {
  pumpkin      | "Prize pumpkin"    | 320_000        | 25                     | 28.0
  rubber_bands | "Rubber-band ball" | 144_000        | 95                     | 26.0
  cannonball   | "Cannonball"       | 51_200         | 60                     | 20.0
  bowling      | "Bowling ball"     | 19_200         | 92                     | 19.0
  basketball   | "Basketball"       | 2_200          | 80                     | 19.0
  croquet      | "Croquet ball"     | 1_600          | 91                     | 15.0
  baseball     | "Baseball"         | 500            | 55                     | 13.0
  yarn         | "Ball of yarn"     | 300            | 15                     | 14.0
  golf         | "Golf ball"        | 160            | 85                     | 11.0
  jacks        | "Jacks ball"       | 100            | 97                     | 10.0
  marble       | "Marble"           | 20             | 95                     | 8.0
  ping_pong    | "Ping-pong ball"   | 10             | 90                     | 9.0
  pea          | "Pea"              | 1              | 96                     | 6.0
}

pub Ball is Json

// What there is to choose from, heaviest first.
pub const chest: List<Ball> = Ball.all.filter(ball => ball != :pea)

// The ball's name as it's written inside a sentence.
pub fn Ball.noun(self) -> Text { @label.lower_ascii() }

// In feet.
pub fn Ball.radius(self) -> F64 { @inches / 24.0 }

pub fn Ball.weight_text(self) -> Text {
  ounces = F64(@weight) / 100.0
  if ounces < 16.0 { "{plain(ounces)} oz" } else { "{plain((ounces / 16.0).round_to(1))} lb" }
}

fn plain(number: F64) -> Text {
  if number == number.round() { number.to_fixed(0) } else { "{number}" }
}

expect Ball.pumpkin.weight_text() == "200 lb"
expect Ball.basketball.weight_text() == "1.4 lb"
expect Ball.croquet.weight_text() == "1 lb"
expect Ball.golf.weight_text() == "1.6 oz"
expect Ball.pea.weight_text() == "0.01 oz"
