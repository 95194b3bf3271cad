// How the latest drop did against the dare that it was let go on.
import ./playback
import ./prizes
import ./rules/dares { Dare }
import ./rules/drop { Drop }
import ./rules/verdict { Verdict }

// This outlasts the verdict, since a dared drop never gets a tip.
pub var was_dared = false

var judged: Verdict? = none

// "Dare won!" is praise, so it goes if another tab starts over. Any other verdict stays.
live is_due = @judged != :won or prizes.praised.any(prize => prize is :dare(_))
pub live verdict = if @is_due and not playback.scene.is_under_way() { @judged } else { none }

pub fn judge(played: Drop, dare: Dare?) {
  @was_dared = dare is not none
  @judged = dare.map(had => Verdict.of(had, played))
}

pub fn clear_verdict() { @judged = none }
