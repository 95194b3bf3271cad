// How the latest drop did against the dare that it was let go on.
import ./playback
import ./prizes
import ./rules/dares { Dare }
import ./rules/drop { Drop }
import ./rules/verdict { Verdict }
import ./setup

// This outlasts the verdict, since a dared drop never gets a tip.
pub var was_dared = false

var judged: Verdict? = none
pub live verdict = if playback.scene.is_under_way() or @is_win_given_up { none } else { @judged }

// Another tab can start over at any time.
live is_win_given_up = @judged == :won and setup.dare is some(dare) and not prizes.has_won(dare)

pub fn judge(played: Drop, dare: Dare?) {
  @was_dared = dare is not none
  @judged = dare.map(had => Verdict.of(had, played))
}

pub fn clear_verdict() { @judged = none }
