// The storyteller's report of a drop.
import ./drop { Drop }
import ./flight { Flight, Point, nanos_per_ms }
import ./landmarks { Target }
import ./near_misses { NearMiss }
import ./sightings { Sight, Sighting, really_happened }
import ./wording { Voice }

pub type Event = passed(Sighting) | missed(NearMiss)
pub data Line { event: Event, text: Text }

// In nanoseconds from the bounce.
fn Line.moment(self) -> Size {
  match @event {
    :passed(sighting) => sighting.moment
    :missed(miss) => miss.moment
  }
}

pub fn Line.tells(self, sight: Sight) -> Bool {
  @event is :passed(sighting) and sighting.sight == sight
}

pub spec fn Line.misses(self, target: Target) -> Bool {
  @event is :missed(miss) and miss.target == target
}

pub fn Line.is_hit(self) -> Bool { @event is :passed(sighting) and sighting.sight is :ringed(_) }
pub fn Line.is_near_miss(self) -> Bool { @event is :missed(_) }

spec fn sightings_in(lines: [Line]) -> [Sighting] {
  lines.filter_map(line => if line.event is :passed(sighting) { some(sighting) } else { none })
}

pub type Tale {
  pub readonly played: Drop,
  pub readonly pea: Flight,
  pub readonly opening: Text,
  pub readonly lines: List<Line>,
  pub readonly ending: Text,
  voice: Voice,
}
  claim identical(@pea, @played.pea())
  // Each line is the sentence for a landmark that the pea really passed, or for a near miss.
  claim every line in @lines { is_true(line, @pea, @voice) }
  // She never credits the pea with a height or a distance that it hadn't reached.
  claim every line in @lines {
    if line.event is :passed(sighting) {
      is_no_boast(sighting.sight, @pea.at_moment(sighting.moment))
    }
  }
  // They're in the order that it passed them.
  claim every i in 1..@lines.size { @lines[i - 1].moment() <= @lines[i].moment() }
  // She leaves none out, and tells none twice.
  claim sightings.leaves_none_out(@pea, sightings_in(@lines))
  claim sightings.repeats_none(sightings_in(@lines))
  // Each near miss gets one line.
  claim every target: Target {
    @lines.count(line => line.misses(target))
      == if near_misses.nearly_hits(@pea, target) { 1 } else { 0 }
  }
  // She never says that the pea missed a ring that it hit.
  claim every line in @lines {
    if line.event is :missed(miss) {
      not sightings.ever_passes(@pea, :ringed(miss.target))
        and not @lines.any(other => other.tells(:ringed(miss.target)))
    }
  }
  // Nor does a near miss name a target that she hasn't seen it pass.
  claim every line in @lines {
    if line.event is :missed(miss) and miss.had_passed_target {
      any other in @lines {
        other.tells(:rose_past(miss.target)) and other.moment() <= miss.moment
      }
    }
  }
  // A dud ends with a thud, and no other drop does.
  claim (@ending == wording.thud) == @pea.is_dud()

spec fn is_true(line: Line, pea: Flight, voice: Voice) -> Bool {
  match line.event {
    :passed(sighting) =>
      really_happened(pea, sighting) and line.text == wording.sentence(sighting.sight, voice)
    :missed(miss) => near_misses.is_true_of(pea, miss) and line.text == wording.near_miss(miss)
  }
}

spec fn is_no_boast(sight: Sight, pea: Point) -> Bool {
  match sight {
    :rose_past(target) => F64(target.height) <= pea.y
    :went_past(place) => 0.0 <= place.east <= pea.x or pea.x <= place.east <= 0.0
    :ringed(target) => pea.distance_to(target.ring()) <= target.ring_radius
  }
}

pub fn Tale.of(drop: Drop) -> Tale {
  claim identical(result.played, drop) and identical(result.pea, drop.pea())
  claim sightings_in(result.lines) == sightings.along(drop.pea())

  // A near miss has no say in her ending.
  claim result.ending == wording.ending(drop.pea(), sightings.along(drop.pea()).is_empty())

  pea = drop.pea()
  voice: Voice = if pea.peak_feet() % 2 == 0 { :dry } else { :grand }
  seen = sightings.along(pea)
  var lines = seen.map(it => Line { event: :passed(it), text: wording.sentence(it.sight, voice) })
  for done, target in Target.all {
    invariant sightings_in(lines) == seen
    invariant every i in 1..lines.size { lines[i - 1].moment() <= lines[i].moment() }
    invariant every line in lines { is_true(line, pea, voice) }
    invariant every other: Target {
      lines.count(line => line.misses(other))
        == if Target.all[..done].has(other) and near_misses.nearly_hits(pea, other) { 1 } else { 0 }
    }

    miss = NearMiss.of(pea, seen, target) else continue
    turn = lines.partition_point(line => line.moment() <= miss.moment)
    lines.insert(turn, Line { event: :missed(miss), text: wording.near_miss(miss) })
  }

  Tale {
    played: drop,
    pea,
    opening: wording.opening(drop.stack),
    ending: wording.ending(pea, seen.is_empty()),
    lines,
    voice,
  }
}

// What she has said by this many milliseconds into the flight. She never gets ahead of the pea.
pub fn Tale.told_by(self, time: Size) -> List<Line> {
  claim result == @lines.filter(line => line.moment() <= time * nanos_per_ms)
  claim if time >= @pea.duration { result == @lines }

  // Nor does she fall behind. If the pea is past a landmark, she has told it.
  claim every sight: Sight {
    if time <= @pea.duration and sight.is_passed_at(@pea.at(time)) {
      any line in result { line.tells(sight) }
    }
  }

  claim every line in result {
    line.moment() <= time * nanos_per_ms
      and if line.event is :passed(sighting) { really_happened(@pea, sighting) }
  }

  claim every i in 1..result.size { result[i - 1].moment() <= result[i].moment() }

  // Any two lines are in order, so those that are left after filtering are too.
  prove every later in 0..@lines.size {
    every earlier in 0..later { @lines[earlier].moment() <= @lines[later].moment() }
  }

  @lines.filter(line => line.moment() <= min(time, @pea.duration) * nanos_per_ms)
}

pub fn Tale.tells(self, sight: Sight) -> Bool { @lines.any(line => line.tells(sight)) }
