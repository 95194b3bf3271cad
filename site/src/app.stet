// The Tallest Bounce: drop a stack of balls, and see how far the pea on top goes.
import widgets/dialog
import widgets/toasts
import widgets/tooltips

import ./prizes
import ./sound
import ./views/bench
import ./views/controls { Controls }
import ./views/dare_card { DareCard }
import ./views/masthead { Masthead }
import ./views/stage { Stage }
import ./views/storyteller { Storyteller }
import ./views/targets { Targets }

// Forgetting the record can't be undone, so no handler does it without a yes.
claim before prizes.forget() {
  dialog.confirm("Forget your record, your ribbons and your best tries at the dares?") returned true
}

// Nor is there a way round. Counting a drop only adds to what's saved, and the sound has its own
// key.
claim never uses Storage.set except [prizes.count, prizes.forget, sound.save_muting]

view Page() {
  <div class="light poster">
    <Masthead/>
    <main>
      <div class="bench"><bench.Chest/><bench.StackList/></div>
      <div class="middle"><Stage/><Controls/><DareCard/></div>
      <div class="telling"><Storyteller/><Targets/></div>
    </main>
    <dialog.ConfirmDialog/>
    <toasts.ToastList/>
    <tooltips.Tooltips/>
  </div>
}
