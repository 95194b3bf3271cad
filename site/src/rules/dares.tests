test "the eight dares read as they were set" {
  expect Dare.all.map(dare => "{dare.label}: {dare.terms.text()} {dare.goal.text()}") == [
    "Lone hand: One ball at most. Hit the barn's ring.",
    "Two's company: Two balls at most. Clear the steeple.",
    "Pocketful: One pound at most, in all. Hit the pine's ring.",
    "Pumpkin pie: Use the pumpkin. Clear the geese.",
    "Needle in the haystack: Use the yarn. Come down 88 to 92 feet west.",
    "Topsy-turvy: The ping-pong ball at the bottom. Clear the kite.",
    "Noon express: Three balls at most. Come down 415 to 425 feet east.",
    "Big gun: Use the cannonball. Hit the mountain's ring.",
  ]
}

fn kept_by(balls: [Ball]) -> List<Dare> {
  Dare.all.filter(dare => dare.terms.are_kept_by(Stack.of(balls)))
}

// The croquet ball weighs exactly a pound, so the pea would tip the scale if it counted.
test kept_by {
  []                                => [:lone_hand, :twos_company, :pocketful, :noon_express]
  [:croquet]                        => [:lone_hand, :twos_company, :pocketful, :noon_express]
  [:croquet, :ping_pong]            => [:twos_company, :noon_express]
  [:ping_pong, :croquet]            => [:twos_company, :topsy_turvy, :noon_express]
  [:pumpkin, :cannonball, :yarn]    => [:pumpkin_pie, :needle, :noon_express, :big_gun]
  [:baseball, :yarn, :golf, :jacks] => [:pocketful, :needle]
}
