// The player's record and best tries, which are kept in the browser.
import json { Json }
import storage
import widgets/toasts

import ./rules/dares { Dare }
import ./rules/praise { Prize }
import ./rules/record { Record }
import ./rules/tale { Tale }
import ./rules/tries { Tries, Try }

live saved_record = storage.slot("record", Record {})

// These have their own key, since a tab from before the dares would drop them from the record's.
live saved_tries = storage.slot("tries", Tries())

live shown_record = in_suspense(@saved_record)
live shown_tries = in_suspense(@saved_tries)
pub live record = @shown_record.value

// A drop is saved as soon as it's let go, since the page may be closed before the pea lands. To
// keep the suspense, `value` stays as it was before that change until `catch_up` is called.
helper in_suspense<T: Json + Copy + Owned>(saved: storage.slot<T>) {
  var before: T? = none
  pub live value = @before else saved.value

  pub fn change(make_change: pure fn(edit T)) {
    @before = saved.change(it => {
      was = copy it
      make_change(edit it)
      was
    })
  }

  pub fn catch_up() { @before = none }
}

live best_tries = Dare.all.filter_map(dare => @shown_tries.value.best(dare))
pub live dares_won = @best_tries.filter(best => best.verdict == :won).map(best => best.dare)

pub fn best_try(dare: Dare) -> Try? { @best_tries.first_where(best => best.dare == dare) }

// What the latest drop won, and as much of that as the player holds.
var won: List<Prize> = []
pub live praised = praise.due(@won, @record, @dares_won)

// Saves a drop as it's let go. A dud changes nothing, and wins nothing.
pub fn count(tale: Tale, dare: Dare?) {
  @won = []
  if tale.pea.is_dud() { return }
  tried = if dare is some(had) { Try.of(had, tale.played.stack, tale.played.lean) } else { none }
  @shown_record.change(it => it.add(tale))
  if tried is some(latest) { @shown_tries.change(it => it.add(latest)) }

  // In suspense, the record is still the one that this drop had to beat.
  @won = praise.won_by(tale, @record, tried)
}

// Shows what the drop that was counted has won, now that it's over.
pub fn award() {
  @shown_record.catch_up()
  @shown_tries.catch_up()

  // A record that was lost in mid-air isn't news even if another tab sets it again.
  due = @praised
  @won.retain(prize => prize is not :record(_) or due.has(prize))
  for prize in due { announce(prize) }
}

fn announce(prize: Prize) {
  match prize {
    :ribbon(target) =>
      toasts.show("A blue ribbon for the {target.label.lower_ascii()}!", kind: :success)
    :every_ribbon => toasts.show(
      "That's every ribbon in the county. Nobody will ever believe you.",
      kind: :success,
      duration: 20s,
    )
    // The altimeter and the dare's card show these, for as long as they're praised.
    :record(_) | :dare(_) => {}
  }
}

pub fn forget() {
  @saved_record.set(Record {})
  @saved_tries.set(Tries())
}
