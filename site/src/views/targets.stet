// The ladder of targets, from the clouds down to the porch roof.
import icons { Icon }

import ../game
import ../prizes
import ../rules/landmarks { Target }

pub view Targets() {
  <section class="panel">
    <header>
      <h2>"Targets"</h2>
      <small class="score">
        "{prizes.record.cleared_count()} cleared · {prizes.record.ribbon_count().with_noun("ribbon")}"
      </small>
    </header>
    <ol class="ladder" reversed>
      for target in Target.all.reversed() { <li><Rung target={target}/></li> }
    </ol>
    <small class="hint">"Pick one to see its ring. Hit that for a ribbon."</small>
  </section>
}

// On a narrow screen, the picture may be a long way above the list.
fn show(target: Target) {
  game.look_at(target)
  Window.scroll_into_view("stage")
}

view Rung(target: Target) {
  live is_cleared = prizes.record.has_cleared(target)
  live has_ribbon = prizes.record.ribbons.has(target)

  <button class="plain" data-target={target.name} on.click={show(target)}>
    <span class="mark" class.cleared={@is_cleared}>
      <Icon name={if @is_cleared { icons.circle_check } else { icons.circle }}/>
    </span>
    <b>{target.label}</b>
    <span class="height">"{target.height.with_commas()} ft"</span>
    <span class="mark" class.ribbon={@has_ribbon}><Icon name={icons.award}/></span>
    if @is_cleared {
      <span class="sr-only">
        ", cleared" if @has_ribbon { ", ribbon won" }
      </span>
    }
  </button>
}
