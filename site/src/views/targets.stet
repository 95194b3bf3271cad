// The ladder of targets, from the clouds down to the porch roof.
import ../game
import ../rules/landmarks { Target }

pub view Targets() {
  <section class="panel">
    <header><h2>"Targets"</h2><small>"pick one to find its ring"</small></header>
    <ol class="ladder" reversed>
      for target in Target.all.reversed() { <li><Rung target={target}/></li> }
    </ol>
  </section>
}

view Rung(target: Target) {
  <button class="plain" data-target={target.name} on.click={game.look_at(target)}>
    <b>{target.label}</b>
    <span class="height">"{target.height.with_commas()} ft"</span>
  </button>
}
