// The Tallest Bounce: drop a stack of balls, and see how far the pea on top goes.
import widgets/toasts

import ./views/bench
import ./views/controls { Controls }
import ./views/stage { Stage }
import ./views/storyteller { Storyteller }
import ./views/targets { Targets }

view Page() {
  <div class="light poster">
    <header class="masthead">
      <h1>"The Tallest Bounce"</h1>
      <p>"Stack them heavy to light, let go, and send one pea to the clouds."</p>
    </header>
    <main>
      <div class="bench"><bench.Chest/><bench.StackList/></div>
      <div class="middle"><Stage/><Controls/></div>
      <div class="telling"><Storyteller/><Targets/></div>
    </main>
    <toasts.ToastList/>
  </div>
}
