// The player's record and best tries, which are kept in the browser.
import storage
import widgets/toasts

import ./rules/dares { Dare }
import ./rules/praise { Praise }
import ./rules/record { Record }
import ./rules/tale { Tale }
import ./rules/tries { Tries, Try }

live saved = storage.slot("record", Record {})

// These have their own key, since a tab from before the dares would drop them from the record's.
live saved_tries = storage.slot("tries", Tries())

// While a drop is under way, the page shows what was saved before it, to keep the suspense.
var before_drop: Record? = none
pub live record = @before_drop else @saved.value
var tries_before_drop: Tries? = none
live tries = @tries_before_drop else @saved_tries.value

live best_tries = Dare.all.filter_map(dare => @tries.best(dare))
pub live dares_won = @best_tries.count(best => best.verdict == :won)

pub fn best_try(dare: Dare) -> Try? { @best_tries.first_where(best => best.dare == dare) }

pub fn has_won(dare: Dare) -> Bool { best_try(dare)?.verdict == some(:won) }

// The record that was set by the drop that was awarded last. It's news only while it stands.
var feet_won: Int? = none
pub live is_new_record = @feet_won == some(@record.feet)

// A drop is saved as soon as it's let go, since the page may be closed before the pea lands.
pub fn count(tale: Tale, dare: Dare?) {
  if tale.pea.is_dud() { return }
  @before_drop = @saved.change(it => {
    before = copy it
    it.add(tale)
    before
  })

  if dare is some(had) and Try.of(had, tale.played.stack, tale.played.lean) is some(latest) {
    @tries_before_drop = @saved_tries.change(it => {
      before = copy it
      it.add(latest)
      before
    })
  }
}

// Shows what the drop that was counted has won. Another tab may have changed the record since.
pub fn award(tale: Tale) {
  @tries_before_drop = none
  @feet_won = none
  if tale.pea.is_dud() { return }
  before = @before_drop.take() else panic("a drop is counted before it's awarded")
  earned = Praise.of(tale, before, @record)
  if earned.is_record { @feet_won = @record.feet }
  for target in earned.ribbons {
    toasts.show("A blue ribbon for the {target.label.lower_ascii()}!", kind: :success)
  }

  if earned.completes_set {
    toasts.show(
      "That's every ribbon in the county. Nobody will ever believe you.",
      kind: :success,
      duration: 20s,
    )
  }
}

pub fn forget() {
  @saved.set(Record {})
  @saved_tries.set(Tries())
}
