import ../helpers { tall_balls }
import ./balls { Ball }
import ./drop { Lean }
import ./landmarks { Place, Target }
import ./sightings { Sight }
import ./stack { Stack }

// Each landmark's name in the code is also the word that the storyteller uses for it.
fn word_for(sight: Sight) -> Text {
  match sight {
    :rose_past(target) | :ringed(target) => target.name
    :went_past(place) => place.name.replace("_", " ")
  }
}

fn landmarks_named(text: Str) -> List<Text> {
  words =
    Target.all.map(it => word_for(:rose_past(it))) + Place.all.map(it => word_for(:went_past(it)))
  words.filter(word => text.lower_ascii().replace("pumpkin", "").contains(word))
}

test "each sentence names its own landmark and no other" (voice: Voice) {
  sights = Target.all.flat_map(it => [Sight.rose_past(it), Sight.ringed(it)])
    + Place.all.map(it => Sight.went_past(it))
  for sight in sights {
    expect landmarks_named(wording.sentence(sight, voice)) == [word_for(sight)]
  }
}

// The ways to say that one thing is as high as another, wherever the two are.
const heights: List<Text> = ["higher than", "as high as", "above", "outgrew", "looked down on"]

// The words that may come between one of those and the target.
const titles = "the old tucker boy's bald professor's"

// Words that would put the pea at the target, even in the joke.
const nearness = "by past pass passed passing over overtook beyond through across cleared topped"
  + " reached touched brushed hit"

test "a line for a target compares the pea's height with it, and never puts the pea there" {
  target = Target.all[each(0..Target.all.size)]
  line = wording.sentence(:rose_past(target), each(Voice.dry, Voice.grand))
  words = line.lower_ascii().replace(",", "").replace(".", "").words().list()
  named_at = words.find(target.name) else panic("a line names its target")
  lead = words[..named_at].filter(word => not titles.words().list().has(word)).join(" ")
  expect heights.any(height => lead.ends_with(height))
  expect words.filter(word => nearness.words().list().has(word)) == []
}

test "the opening and the ending name no landmark" (balls: List<Ball>, lean: Lean) {
  tale = Tale.of(Drop(Stack.of(balls), lean))
  expect landmarks_named(tale.opening + tale.ending).is_empty()
}

test "a whole tale" {
  tale = Tale.of(Drop(Stack.of([:basketball, :baseball]), 20))
  expect tale.opening == "I once saw a pea on a baseball on a basketball, and down they all came."
  expect tale.lines.flat_map(line => landmarks_named(line.text)) == ["porch", "pump", "barn"]
  expect tale.told_by(800).size == 2
  expect tale.ending
    == "It got 37 feet up, and came down 35 feet to the east. And that's the honest truth."
}

test "she doesn't stretch a poor bounce" {
  expect Tale.of(Drop(Stack(), 0)).ending
    == "It got 5 feet up, and came down right where it started. Even I can't stretch that."
}

test "she admits it when the pea only slides off" {
  pea = Flight(Point { x: 1.0, y: 5.0 }, Point { x: 4.0, y: -0.8 }, 0.25)
  expect ending(pea, true) == "Thud. That pea never rose an inch, and I won't say it did."
}

// A pea that's thrown up at v feet a second rises v² / 64 feet.
test "she says Thud just when the pea rises less than an inch, and then names no landmark" (
  balls: List<Ball>,
  lean: Lean,
) {
  // Few stacks are duds, unless they have a heavy ball on top.
  for stack in [Stack.of(balls), Stack.of(balls.sorted_by(ball => ball.weight))] {
    tale = Tale.of(Drop(stack, lean))
    inches = 12.0 * max(tale.pea.velocity.y, 0.0).powi(2) / 64.0
    expect tale.ending.starts_with("Thud") == (inches < 1.0)
    if inches < 1.0 { expect tale.lines.is_empty() }
  }
}

test "a near miss gives its figure, and names its target only if the pea had passed it" {
  (feet, figure): (Int, Str) = each((1, " by 1 foot,"), (2, " by 2 feet,"))
  for target in Target.all {
    for had_passed_target in [true, false] {
      text = wording.near_miss(NearMiss { target, moment: 0, feet, had_passed_target })
      expect text.starts_with("It missed ") and text.contains(figure)
      expect landmarks_named(text).join(" ") == if had_passed_target { target.name } else { "" }
    }
  }
}

// This pea peaks at 15.2 feet, under the ring that rests on the 16-foot porch roof.
test "a near miss that's all she has to tell doesn't change her ending" {
  tale = Tale.of(Drop(Stack.of([:basketball, :bowling]), -24))
  expect tale.lines.map(line => line.text)
    == ["It missed the cat's ring by 2 feet, and she never so much as opened an eye."]
  expect tale.ending.ends_with("Even I can't stretch that.")
}

test "a near miss is told in its turn, and not before the pea is closest" {
  tale = Tale.of(Drop(Stack.of([:cannonball, :jacks]), -24))
  expect tale.lines.flat_map(line => landmarks_named(line.text))
    == ["porch", "barn", "windmill", "windmill", "haystack"]
  expect tale.lines.map(line => line.is_near_miss()) == [false, false, false, true, false]
  expect tale.told_by(tale.pea.peak_time()).size == 3
  expect tale.told_by(2_550).size == 3 and tale.told_by(2_650).size == 4
}

test "she doesn't name a target before the pea is as high, even if it gets there soon after" {
  tale = Tale.of(Drop(Stack.of(tall_balls), 17))
  miss = tale.lines.find_where(line => line.is_near_miss()) else panic("there's no near miss")
  expect tale.lines[miss].text
    == "It missed the topmost ring by 192 feet, and we had no rain for a month."
  expect tale.lines[miss + 1].tells(:rose_past(:clouds))
}
