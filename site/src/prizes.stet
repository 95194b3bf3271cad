// The player's record and best tries, which are kept in the browser.
import json { Json }
import storage
import widgets/toasts

import ./rules/dares { Dare }
import ./rules/praise { Praise }
import ./rules/record { Record }
import ./rules/tale { Tale }
import ./rules/tries { Tries, Try }

live saved_record = storage.slot("record", Record {})

// These have their own key, since a tab from before the dares would drop them from the record's.
live saved_tries = storage.slot("tries", Tries())

live shown_record = in_suspense(@saved_record)
live shown_tries = in_suspense(@saved_tries)
pub live record = @shown_record.value

// A drop is saved as soon as it's let go, since the page may be closed before the pea lands. To
// keep the suspense, `value` stays as it was before that change until `catch_up` is called.
helper in_suspense<T: Json + Copy + Owned>(saved: storage.slot<T>) {
  var before: T? = none
  pub live value = @before else saved.value

  pub fn change(make_change: pure fn(edit T)) {
    @before = saved.change(it => {
      was = copy it
      make_change(edit it)
      was
    })
  }

  pub fn catch_up() { @before = none }
}

live best_tries = Dare.all.filter_map(dare => @shown_tries.value.best(dare))
pub live dares_won = @best_tries.count(best => best.verdict == :won)

pub fn best_try(dare: Dare) -> Try? { @best_tries.first_where(best => best.dare == dare) }

pub fn has_won(dare: Dare) -> Bool { best_try(dare)?.verdict == some(:won) }

// The record that was set by the drop that was awarded last. It's news only while it stands.
var feet_won: Int? = none
pub live is_new_record = @feet_won == some(@record.feet)

pub fn count(tale: Tale, dare: Dare?) {
  if tale.pea.is_dud() { return }
  @shown_record.change(it => it.add(tale))
  if dare is some(had) and Try.of(had, tale.played.stack, tale.played.lean) is some(latest) {
    @shown_tries.change(it => it.add(latest))
  }
}

// Shows what the drop that was counted has won. Another tab may have changed the record since.
pub fn award(tale: Tale) {
  before = @record
  @shown_record.catch_up()
  @shown_tries.catch_up()
  @feet_won = none
  if tale.pea.is_dud() { return }
  earned = Praise.of(tale, before, @record)
  if earned.is_record { @feet_won = @record.feet }
  for target in earned.ribbons {
    toasts.show("A blue ribbon for the {target.label.lower_ascii()}!", kind: :success)
  }

  if earned.completes_set {
    toasts.show(
      "That's every ribbon in the county. Nobody will ever believe you.",
      kind: :success,
      duration: 20s,
    )
  }
}

pub fn forget() {
  @saved_record.set(Record {})
  @saved_tries.set(Tries())
}
