// Aunt Tabitha's words. A sentence about a sight names that landmark and no other, and one about a
// near miss names its target only if the pea had passed it. Her opening and her ending name none.
import ./flight { Flight, whole_feet }
import ./landmarks { Place, Target }
import ./near_misses { NearMiss }
import ./sightings { Sight }
import ./stack { Stack }

// She has two ways to tell each height, so that her tales don't all sound the same.
pub type Voice = dry | grand

// What she says until there's a drop to tell of.
pub const greeting: List<Text> = [
  "Pull up a chair. When a big ball bounces, it hands its hurry to the little one on top, and that one hands it to a littler one still.",
  "You do the dropping, child, and I'll tell folks what the pea did.",
]

pub fn opening(stack: Stack) -> Text {
  if stack.balls.is_empty() { return "I once saw a pea dropped all by its lonesome." }
  pile = stack.balls.reversed().map(ball => " on a {ball.noun()}").join("")
  "I once saw a pea{pile}, and down they all came."
}

pub fn sentence(sight: Sight, voice: Voice) -> Str {
  match sight {
    :rose_past(target) => rising(target, voice)
    :ringed(target) => ringing(target)
    :went_past(place) => passing(place)
  }
}

pub fn near_miss(miss: NearMiss) -> Text {
  (ring, whereabouts, upshot) = missing(miss.target)
  named = if miss.had_passed_target { "{ring} {whereabouts}" } else { "{ring}" }
  "It missed {named} by {feet(miss.feet)}, and {upshot}."
}

pub const thud = "Thud. That pea never rose an inch, and I won't say it did."

pub fn ending(pea: Flight, passed_nothing: Bool) -> Text {
  if pea.is_dud() { return thud }

  east = pea.landing().x
  (out, side) = (whole_feet(east), if east < 0.0 { "west" } else { "east" })
  spot = if out == 0 { "right where it started" } else { "{feet(out)} to the {side}" }
  oath = if passed_nothing { "Even I can't stretch that." } else { "And that's the honest truth." }
  "It got {feet(pea.peak_feet())} up, and came down {spot}. {oath}"
}

fn feet(count: Int) -> Text { count.with_noun("foot", "feet") }

// The pea may be a long way from the target, so these speak of height alone.
table rising(target: Target, voice: Voice) -> Str {
  :porch    | :dry   => "That pea got higher than the porch roof without so much as a good morning."
  :porch    | :grand => "Up went the pea, higher than the porch roof, whistling as it went."
  :barn     | :dry   => "It got higher than the barn, and the cows all quit chewing."
  :barn     | :grand => "It rose higher than the barn, and the hens laid square eggs for a week."
  :windmill | :dry   => "It climbed higher than the windmill like it was late for supper."
  :windmill | :grand => "It got higher than the windmill, which turned backward out of pure surprise."
  :pine     | :dry   => "It outgrew the old pine, which had three hundred years' head start."
  :pine     | :grand => "It shot above the old pine, and the squirrels took off their hats."
  :steeple  | :dry   => "It rose above the steeple, and the parson lost his place."
  :steeple  | :grand => "It sailed higher than the steeple, nearer to heaven than any of us."
  :kite     | :dry   => "It flew higher than the Tucker boy's kite, and didn't need a string."
  :kite     | :grand => "It rose above the Tucker boy's kite, and left it looking like a postage stamp."
  :geese    | :dry   => "It got above the geese, who asked it the way south."
  :geese    | :grand => "It flew higher than the geese, and they voted to follow it."
  :mountain | :dry   => "It looked down on Bald Mountain, and saw where the name came from."
  :mountain | :grand => "It climbed higher than Bald Mountain, and grew a beard of frost."
  :balloon  | :dry   => "It got higher than the Professor's balloon, and he checked his instruments twice."
  :balloon  | :grand => "It went above the Professor's balloon, and he gave up science on the spot."
  :clouds   | :dry   => "And then it got as high as the clouds. One whole mile, or I'm a teapot."
  :clouds   | :grand => "And then, a full mile up, that little pea was as high as the clouds."
}

table ringing(target: Target) -> Str {
  :porch    => "It parted the fur of the cat on the porch, who has not spoken to me since."
  :barn     => "It spun the rooster on the barn so fast that we had four winds at once."
  :windmill => "It shaved the owl on the windmill, who is still asking who did it."
  :pine     => "It looked in on the nest in the pine, and the crow tried to hatch it."
  :steeple  => "It whistled through the bell on the steeple, and the town went to church on a Tuesday."
  :kite     => "It threaded that kite as neat as a buttonhole."
  :geese    => "It flew in formation with the geese, and honked better than most."
  :mountain => "It went between the horns of the mountain goat, who never even blinked."
  :balloon  => "It called in at the balloon, and stirred the Professor's tea."
  :clouds   => "It poked a hole in the clouds, and it rained pea soup till Thursday."
}

// What she calls each ring, where it is, and what came of missing it.
table missing(target: Target) -> (Str, Str, Str) {
  :porch    => ("the cat's ring", "on the porch", "she never so much as opened an eye")
  :barn     => ("the rooster's ring", "on the barn", "he's been crowing about it ever since")
  :windmill => ("the owl's ring", "on the windmill", "he didn't give a hoot")
  :pine     => ("the crow's ring", "in the old pine", "she had plenty to say about its aim")
  :steeple  => ("the parson's ring", "on the steeple", "he got a whole sermon out of it")
  :kite     => ("the Tucker boy's ring", "around his kite", "he's laughing yet")
  :geese    => ("the old gander's ring", "among the geese", "he told it to get a map")
  :mountain => ("the goat's ring", "on Bald Mountain", "he went right on chewing")
  :balloon  => ("the Professor's ring", "at his balloon", "he has the figures to prove it")
  :clouds   => ("the topmost ring", "up in the clouds", "we had no rain for a month")
}

table passing(place: Place) -> Str {
  :county_line => "It crossed the county line, where the sheriff had to let it go."
  :bridge      => "It went past the covered bridge, and never paid the toll."
  :haystack    => "It went past the haystack, and spotted the needle."
  :pump        => "It went past the pump, and didn't stop for a drink."
  :scarecrow   => "It went past the scarecrow, and scared him for a change."
  :railroad    => "It crossed the railroad, well ahead of the noon express."
}
