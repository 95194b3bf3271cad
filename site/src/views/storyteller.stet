// Aunt Tabitha, who tells the tale as it happens.
import ../art/portrait
import ../judging
import ../playback
import ../rules/advice
import ../rules/wording
import ../setup

pub view Storyteller() {
  <section class="panel storyteller">
    <div class="teller">
      <portrait.AuntTabitha/>
      <div><h2>"Aunt Tabitha tells it"</h2><small>"and she never once told a lie"</small></div>
    </div>
    <div class="tale" role="log" aria-label="The tale" tabindex="0" follow={playback.told.size}>
      if playback.tale is some(tale) {
        <p class="opening">{tale.opening}</p>
        for line in playback.told key line.text {
          <p class="line" class.ringer={line.is_hit()} class.near-miss={line.is_near_miss()}>
            {line.text}
          </p>
        }
        if not playback.scene.is_under_way() { <p class="ending">{tale.ending}</p> }
      } else {
        for paragraph in wording.greeting { <p>{paragraph}</p> }
      }
    </div>
    if playback.latest is some(played)
        and not judging.was_dared
        and not playback.scene.is_under_way() {
      is_leaning = played.lean != 0 or setup.lean != 0
      <p class="tip"><b>"Almanac tip: "</b>{advice.tip(played.stack, is_leaning: is_leaning)}</p>
    }
  </section>
}
