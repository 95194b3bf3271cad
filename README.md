# The Tallest Bounce

A tall tale with honest physics. Drop a stack of balls, so that each hands its rebound to the one above, and see whether the pea on top clears the porch roof or reaches the clouds. Aunt Tabitha tells everyone what it passed.

1. **Stack** up to five of the chest's twelve balls under the pea, and drag them into order.
2. **Lean** the stack up to 12° either way, and let it drop.
3. **Clear** ten targets, from 16 feet to a mile. Fly through a target's ring to win its ribbon.
4. **Replay** the bounce slowly, to see the speed and the energy pass through each knock.

Your record and ribbons are kept in the browser, and the link button shares a stack.

It's HTML and SVG, written in Stet, whose pages are experimental. It has only been tried in Chromium. These need Node 22.15 or later:

    stet run --watch    # serves the page, and prints its address
    stet test           # some of the tests need Chromium
    stet prove
    stet release        # writes the site to site/dist

## The rules that it keeps

The rules are in site/src/rules. The drawings are in art/, the rest of the markup is in views/, and the state is in the files beside those folders.

**Collisions are handled in time order** (column.stet, bounce.stet).
- Proved: each collision of a bounce is reached by coasting forward from the one before, with no ball passing into another or into the millstone. The two that collide were closing, and less than one tick from touching. The bounce always ends, and no collision is left over.
- Only tested: that no number overflows, which is checked for all 108,385 stacks that can be built, and that some rattling stacks end as a slow, separate simulation says.

**No collision creates energy** (impact.stet, column.stet, bounce.stet).
- Proved: the balls' energy after each collision is at most what it was before, and never more than they landed with. The bounce is in whole numbers, so that's exact, rounding included.
- Only tested: that momentum is kept, that a knock is as lively as it should be, and that turning the bounce into leaning flights adds no energy.

**Each ball appears only once** (stack.stet).
- Proved: no stack has a ball twice or more than five balls, whether it came from the chest, a link or a saved record. A ball from the chest is refused only if it's already there or the stack is full.

**The storyteller mentions only landmarks that the pea passed, in order** (sightings.stet, tale.stet).
- Proved: each landmark line of a tale is the sentence for something that the pea's flight had reached at that millisecond, and at none before. The lines are in that order, and the part that's told by a given moment has nothing from later. None of the listed sights that it reached is left out.
- Only tested: that each sentence names its own landmark and no other, that her opening and ending name none, that the list has every landmark, and that the flight is the right parabola.

It's also proved that adding a drop to the record never lowers it or takes a ribbon away. All that the page draws is only tested, as is the fact that every ring can be won. No test listens to the sound.

## Where the brief is silent

- The pea is always on top, and isn't one of the five.
- The stack falls six feet, and there's no air resistance.
- The millstone tips to face the stack, so every collision is along the stack's line. Gravity is left out while the balls are knocking. Of two collisions in the same tick, the lower comes first.
- A knock is as lively as the duller of its two balls. A light ball under a heavy one could rattle forever, so two things jam together at their twelfth knock.
- Once the stack has parted, nothing collides again. The balls pass in front of the scenery and of each other, and stay where they land. The spent ones are drawn spilling aside, which is only for show.
- The pea passes a target when its center gets as high, and a place on the ground when it gets as far. Each is told once, and not again on the way down.
- A drop that's skipped or interrupted still counts. With reduced motion, every drop is skipped.

## Stet's parts

The page uses the starter's look, extra/sortable, icons, and the dialog, toasts and tooltips widgets. It leaves these:
- **extra/data_table:** the targets are a fixed ladder of buttons, and the replay's speeds are a bar chart in the stack's order, so neither is a table.
- **tabs:** the replay needs more room than the picture has, so it's a dialog.
- **shortcuts:** there are none. Every control is a button or a slider that the keyboard already works.
