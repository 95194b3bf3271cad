// The chest, and the stack that's built from it.
import icons { Icon }
import extra/sortable { Sortable }
import widgets/toasts

import ../art/ball_art { Badge }
import ../game
import ../rules/balls { Ball, chest }
import ../rules/stack { Stack, most_balls }
import ../setup

fn toggle(ball: Ball) {
  if not game.toggle(ball) { toasts.show("Five balls is the limit. Put one back first.") }
}

pub view Chest() {
  <section class="panel">
    <header><h2>"The chest"</h2><small>"weight · bounciness"</small></header>
    <div class="chest">
      for ball in chest {
        <button
          class="plain"
          aria-label={ball.label}
          aria-describedby="about-{ball.name}"
          aria-pressed={setup.stack.balls.has(ball)}
          on.click={toggle(ball)}
        >
          <Badge ball={ball}/>
          <b>{ball.label}</b>
          <small id="about-{ball.name}">{about(ball)}</small>
        </button>
      }
    </div>
  </section>
}

fn about(ball: Ball) -> Text { "{ball.weight_text()} · {ball.bounciness}%" }

// The list reads from the top down, as the stack stands.
pub view StackList() {
  live top_down = setup.stack.balls.reversed()

  fn reorder(move: sortable.Move<Ball>) {
    var order = copy @top_down
    move.apply(edit order, ball => ball)
    game.set_stack(Stack.of(order.reversed()))
  }

  // The tabindex gives this the focus when a ball that's put back takes its button with it.
  <section class="panel pile" tabindex="-1">
    <header>
      <h2>"Your stack"</h2>
      <small class="tally">
        "{@top_down.size} of {most_balls}" if @top_down.size > 1 { " · drag to reorder" }
      </small>
    </header>
    <div class="rider"><Entry ball={:pea}/></div>
    <Sortable
      items={@top_down}
      id={ball => ball}
      name={ball => ball.label}
      label="Your stack"
      on.move={reorder(value)}
    >
      view row(ball) {
        <Entry ball={ball}/>
        <button
          class="ghost icon small"
          aria-label="Put back the {ball.noun()}"
          on.click={toggle(ball)}
        >
          <Icon name={icons.x}/>
        </button>
      }
    </Sortable>
    if not setup.stack.is_full() { <p class="vacancy">"Pick a ball to slip under the pea."</p> }
  </section>
}

view Entry(ball: Ball) {
  <span class="entry">
    <Badge ball={ball}/><b>{ball.label}</b><small>{about(ball)}</small>
  </span>
}
