// The player's record, which is kept in the browser.
import storage
import widgets/toasts

import ./rules/landmarks { Target }
import ./rules/record { Record }
import ./rules/tale { Tale }

live saved = storage.slot("record", Record {})
pub live record = @saved.value

// Whether the drop that was judged last beat the record.
pub var is_new_record = false

pub fn judge(tale: Tale) {
  before = copy @record
  @saved.change(it => it.add(tale))
  @is_new_record = @record.feet > before.feet
  for target in Target.all {
    if tale.tells(:ringed(target)) and not before.ribbons.has(target) {
      toasts.show("A blue ribbon for the {target.label.lower_ascii()}!", kind: :success)
    }
  }

  if before.ribbon_count() < Target.all.size and @record.ribbon_count() == Target.all.size {
    toasts.show(
      "That's every ribbon in the county. Nobody will ever believe you.",
      kind: :success,
      duration: 20s,
    )
  }
}

pub fn forget() {
  @saved.set(Record {})
  @is_new_record = false
}
