import ./flight { Point }

// Each landmark's name in the code is also the word that the storyteller uses for it.
fn word_for(sight: Sight) -> Text {
  match sight {
    :rose_past(target) | :ringed(target) => target.name
    :went_past(place) => place.name.replace("_", " ")
  }
}

pub fn landmarks_named(text: Str) -> List<Text> {
  words =
    Target.all.map(it => word_for(:rose_past(it))) + Place.all.map(it => word_for(:went_past(it)))
  words.filter(word => text.lower_ascii().replace("pumpkin", "").contains(word))
}

test "each sentence names its own landmark and no other" (voice: Voice) {
  sights = Target.all.flat_map(it => [Sight.rose_past(it), Sight.ringed(it)])
    + Place.all.map(it => Sight.went_past(it))
  for sight in sights {
    expect landmarks_named(sentence(sight, voice)) == [word_for(sight)]
  }
}

// The ways to say that one thing is as high as another, wherever the two are.
const heights: List<Text> = ["higher than", "as high as", "above", "outgrew", "looked down on"]

// The words that may come between one of those and the target.
const titles = "the old tucker boy's bald professor's"

// Words that would put the pea at the target, even in the joke.
const nearness = "by past pass passed passing over overtook beyond through across cleared topped"
  + " reached touched brushed hit"

test "a line for a target compares the pea's height with it, and never puts the pea there" {
  target = Target.all[each(0..Target.all.size)]
  line = sentence(:rose_past(target), each(Voice.dry, Voice.grand))
  words = line.lower_ascii().replace(",", "").replace(".", "").words().list()
  named_at = words.find(target.name) else panic("a line names its target")
  lead = words[..named_at].filter(word => not titles.words().list().has(word)).join(" ")
  expect heights.any(height => lead.ends_with(height))
  expect words.filter(word => nearness.words().list().has(word)) == []
}

test "a near miss gives its figure, and names its target only if the pea had passed it" {
  (feet, figure): (Int, Str) = each((1, " by 1 foot,"), (2, " by 2 feet,"))
  for target in Target.all {
    for had_passed_target in [true, false] {
      text = near_miss(NearMiss { target, moment: 0, feet, had_passed_target })
      expect text.starts_with("It missed ") and text.contains(figure)
      expect landmarks_named(text).join(" ") == if had_passed_target { target.name } else { "" }
    }
  }
}

test "she admits it when the pea only slides off" {
  pea = Flight(Point { x: 1.0, y: 5.0 }, Point { x: 4.0, y: -0.8 }, 0.25)
  expect ending(pea, true) == "Thud. That pea never rose an inch, and I won't say it did."
}
