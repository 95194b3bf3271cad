// The stack, the lean and the dare that the player has chosen, which are kept in the address. Views
// change them through game.stet, which first ends any drop that's under way.
import router

import ./rules/dares { Dare }
import ./rules/drop { Lean }
import ./rules/link
import ./rules/stack { Stack }

pub var stack = link.read_stack(router.query("stack") else "basketball-baseball")
pub var lean: Lean = link.read_lean(router.query("lean") else "") else 6
pub var dare = Dare.from_name(router.query("dare") else "")

pub fn set_stack(stack: Stack) { @stack = stack }
pub fn set_lean(lean: Lean) { @lean = lean }

pub fn set_dare(dare: Dare?) {
  @dare = dare
  write_address()
}

fn write_address() { router.replace(link.query(@stack, @lean, @dare)) }

// This waits for a pause, since a browser refuses to change its address as often as a slider moves.
task keep_in_address {
  restart on @stack, @lean

  await sleep(250ms)
  write_address()
}
