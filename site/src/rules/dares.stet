// Aunt Tabitha's dares. Each has terms for the stack, which don't count the pea, and a goal.
import json { Json }

import ./balls { Ball }
import ./flight { Point }
import ./landmarks { Target }
import ./stack { Stack }

// In peas.
const pound = 1_600

pub type Terms = balls_at_most(Int) | pounds_at_most(Int) | using(Ball) | at_bottom(Ball)

// A landing's range is in whole feet east of the millstone, and includes both its ends.
pub type Goal = clear(Target) | ring(Target) | land(west_end: Int, east_end: Int)

pub table Dare | label: Str               | terms: Terms           | goal: Goal {
  lone_hand    | "Lone hand"              | :balls_at_most(1)      | :ring(:barn)
  twos_company | "Two's company"          | :balls_at_most(2)      | :clear(:steeple)
  pocketful    | "Pocketful"              | :pounds_at_most(1)     | :ring(:pine)
  pumpkin_pie  | "Pumpkin pie"            | :using(:pumpkin)       | :clear(:geese)
  needle       | "Needle in the haystack" | :using(:yarn)          | :land(-92, -88)
  topsy_turvy  | "Topsy-turvy"            | :at_bottom(:ping_pong) | :clear(:kite)
  noon_express | "Noon express"           | :balls_at_most(3)      | :land(415, 425)
  big_gun      | "Big gun"                | :using(:cannonball)    | :ring(:mountain)
}

pub Dare is Json

pub fn Terms.are_kept_by(self, stack: Stack) -> Bool {
  match self {
    :balls_at_most(count) => stack.balls.size <= count
    :pounds_at_most(pounds) => stack.balls.sum(ball => ball.weight) <= pounds * pound
    :using(ball) => stack.balls.has(ball)
    :at_bottom(ball) => stack.balls.first() == ball
  }
}

pub fn Terms.text(self) -> Text {
  match self {
    :balls_at_most(count) => "{counted(count, "ball")} at most."
    :pounds_at_most(pounds) => "{counted(pounds, "pound")} at most, in all."
    :using(ball) => "Use the {ball.name}."
    :at_bottom(ball) => "The {ball.noun()} at the bottom."
  }
}

fn counted(count: Int, noun: Str) -> Text {
  match count {
    1 => "One {noun}"
    2 => "Two {noun}s"
    3 => "Three {noun}s"
    else => "{count} {noun}s"
  }
}

// What the camera looks at, to show the goal.
pub fn Goal.spot(self) -> Point {
  match self {
    :clear(target) | :ring(target) => target.ring()
    :land(west_end, east_end) => Point { x: F64(west_end + east_end) / 2.0, y: 0.0 }
  }
}

pub fn Goal.text(self) -> Text {
  match self {
    :clear(target) => "Clear the {target.name}."
    :ring(target) => "Hit the {target.name}'s ring."
    :land(west_end, east_end) if east_end < 0 => "Come down {-east_end} to {-west_end} feet west."
    :land(west_end, east_end) => "Come down {west_end} to {east_end} feet east."
  }
}
