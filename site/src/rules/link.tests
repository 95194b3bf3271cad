import ./balls { chest }

// Reads back the links to this stack and to all that can be built on it, and counts them.
fn read_back_all_from(stack: Stack, lean: Lean) -> Int {
  fields = query(stack, lean, none).strip_prefix("?stack=") else panic("it has no stack")
  (names, some(number)) = fields.cut_text("&lean=") else panic("it has no lean")
  expect read_stack(names) == stack and read_lean(number) == lean

  var count = 1
  for ball in chest {
    var taller = copy stack
    if taller.add(ball) {
      count += read_back_all_from(taller, (count + Int(ball)) % 49 - 24)
    }
  }

  count
}

test "the link to any stack reads back as that stack" {
  set_time_limit(2m)
  expect read_back_all_from(Stack(), 0) == 108_385
}
