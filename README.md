# The Tallest Bounce

A tall tale with honest physics. Drop a stack of balls, so that each hands its rebound to the one above, and see whether the pea on top clears the porch roof or reaches the clouds. Aunt Tabitha tells everyone what it passed, and which rings it only just missed.

1. **Stack** up to five of the chest's twelve balls under the pea, and drag them into order.
2. **Lean** the stack up to 12° either way, and let it drop.
3. **Clear** ten targets, from 16 feet to a mile. Fly through a target's ring to win its ribbon.
4. **Replay** the bounce slowly, to see the speed and the energy pass through each knock.
5. **Take a dare** from Aunt Tabitha's eight, and see how near you come.

Your record, ribbons and best tries are kept in the browser, and your stack and dare are kept in the page's address, which the link button shares.

It's HTML and SVG, written in Stet, whose pages are experimental. It has only been tried in Chromium. These need Node 22.15 or later:

    stet run --watch    # serves the page, and prints its address
    stet test           # some of the tests need Chromium
    stet prove
    stet release        # writes the site to site/dist

## The rules that it keeps

The rules are in site/src/rules. The drawings are in art/, the rest of the markup is in views/, and the state is in the files beside those folders.

Three gaps are shared by the rules below:
- **The flight's formula is only tested.** The proofs take it as given, along with the checks for a dud and for being inside a ring. Tests cover where a ball starts, its speed at each lean, that leaning adds no energy, and its path, peak and landing. Two proofs about heights assume that the peak is above the ground. A flight ends at the last whole millisecond before the ground.
- **The proofs look at the pea once a millisecond.** That she misses nothing in between, such as a grazed ring or a closer pass, is only tested, against algebra.
- **What the page says and draws is only tested.** That includes the slow replay, and the wording of her lines and of the verdicts.

**Collisions are handled in time order** (column.stet, bounce.stet).
- Proved: each collision is the next to happen, between two things that are touching and closing. No ball passes into another or into the millstone. Time is never rounded, however quick a rattle gets. The bounce always ends, with no collision left over.
- Only tested: that no speed overflows, for all 108,385 stacks that can be built.

**No collision creates energy** (impact.stet, knock_laws.stet, column.stet, bounce.stet).
- Proved: the balls' energy after each collision is at most what it was before, and never more than they landed with. That's exact, rounding included.
- Proved: a knock changes the speed of only the two balls that meet, and any that are jammed to them. It's as lively as the duller of the two, or jams them if it's their twelfth. Momentum is kept, unless they're against the millstone. Each speed may be rounded by less than a billionth of the landing speed.
- Only tested: every stack bounces, knock for knock, as a separate model says, and the rounding changes no final speed by more than a millionth of the landing speed. Every stack of two balls, and four taller ones, also end as a simulation in small steps says, jams included.

**A drop is of the player's stack** (drop.stet, flight.stet).
- Proved: the bounce begins with that stack falling and the pea on top, and ends with the same balls in the same order. Each ball flies off from its own place, with the speed that the bounce left it. The flight that's told and scored is the pea's.

**Each ball appears only once** (stack.stet).
- Proved: no stack has a ball twice or more than five balls, whether it came from the chest, a link or a saved record. A ball from the chest is refused only if it's already there or the stack is full.
- Proved: a stack that's built from a link, the record or a reordering has the first five different balls listed, in their order, leaving out any pea. Putting a ball back leaves the rest in order.
- Only tested: that a link's text reads back as its stack, for every stack.

**The storyteller mentions only landmarks that the pea passed, in order** (sightings.stet, tale.stet).
- Proved: she tells of passing a height or a place, or of hitting a ring, only if the pea did. She tells each once, in the order that they first happened, and leaves none out. She's never ahead of the pea or behind it.
- Only tested: that each sentence names its own landmark and no other, that a target's line speaks of height alone, and that her opening and ending name no landmark. Also the figures in her ending.
- The exception is a near miss, which names a ring that the pea didn't hit. That it names the ring's target only if the pea had been that high is only tested.

**The foot of the picture shows only what she has told of the latest drop, in her order** (game.stet).
- Only tested: which line is there at each tenth of a second, for random drops with controls pressed along the way.

**A near miss is told truly, and wins nothing** (near_misses.stet, sightings.stet, tale.stet, record.stet, verdict.stet).
- Proved: she never tells a near miss of a ring that the pea hit. A near miss wins neither that ring's ribbon nor its dare. If that dare's verdict has a figure, it's the same as hers.
- Proved: a ring that wasn't hit gets one line if the pea came within the ring's radius of its edge, and otherwise none. The line comes at the moment when the pea was closest. Its figure is the distance to the edge, to the nearest foot but at least 1.

**The tale, the picture and the record agree on a dud** (flight.stet, tale.stet, record.stet).
- Proved: a dud ends with her "Thud" line, no other drop does, and a dud is never counted toward the record or the ribbons.
- Only tested: that the picture shows no height or praise for a dud, and that what's saved isn't touched.

**The record is what the pea earned** (record.stet, app.stet).
- Proved: counting a drop makes the record the greater of what it was and the pea's peak in whole feet. The record keeps the stack and the lean that first got there.
- Proved: counting a drop never takes a ribbon away, and gives one for just the rings that she says were hit.
- Proved: what's saved is changed only by counting a drop, keeping the sound's setting, or starting over. Starting over needs a yes to "Forget your record, your ribbons and your best tries at the dares?". Stet's proofs about a page's controls are experimental.
- Only tested: that the few lines which save a drop or the sound's setting (`prizes.count` and `sound.save_muting`) never lower the record, take a ribbon or worsen a best try. Also that the page saves each drop as it's let go.
- A saved record that's edited by hand is believed. If two tabs save within a few milliseconds, one drop can be lost from the record or the best tries.

**A drop is praised only for what it won and you still hold** (praise.stet, prizes.stet, game.stet).
- Proved, from the record as it was before the drop and as it is when the drop ends: a ribbon's message is due exactly when she says that its ring was hit, you lacked it, and you hold it. "That's every ribbon in the county" is due exactly when the drop won a ribbon that you lacked, and you hold all ten. "A new record!" is due exactly when the drop beat your record, and its height is the record now.
- Only tested: that the page goes by the right two records and shows what's due, however the drop is ended and whatever another tab does. Also that "A new record!" and "Dare won!" show only while you hold them.
- A ribbon's message that's already showing runs its time, even if you start over meanwhile.

**A dare is won only by a drop that kept its terms and met its goal** (dares.stet, verdict.stet).
- Proved: for each of the eight dares, the verdict is the first of these that's true: "Against the terms", "A dud", "Dare won!", or a miss by a foot or more. A height's or a landing's miss is the whole feet to the target, or to the range's nearer end.
- Only tested: that every dare can be won, and a ring's figure when it's too far off to be a near miss. Also that the page judges a drop by the dare that you had when you let go.

**A verdict never disagrees with her tale** (verdict.stet).
- Proved, for a drop that keeps the terms: it's "A dud" exactly when she says "Thud". Otherwise it wins a ring's dare exactly when she says that it hit that ring, and wins a height's dare only if she says that it got that high.
- Only tested: that she doesn't name a target that the pea was too low for, and that a verdict's figure fits the ones in her ending.

**A best try is never worsened, and drops again as it's shown** (tries.stet).
- Proved: a best try's verdict is the one that its own stack and lean get, and is a win or a miss. That holds even if it's edited by hand, since no verdict is saved.
- Proved: a try becomes the best exactly when it's the dare's first try, its first win, or a smaller miss than a best that's a miss. It changes no other dare's.
- Only tested: that the page saves each try as it's let go and shows it once it's over, that another tab doesn't undo it, and that the list's button builds it.

**Doing as "Heavy goes at the bottom" says sends an upright stack's pea higher** (advice.stet).
- Only tested, but for all 108,385 stacks: that the sorted stack's pea goes higher, and that the tip is given just when the rule under "Tips" says.

It's also only tested that every ring can be won, that the address keeps the stack and the dare, that no button loses the keyboard's place, and that a touch that scrolls does nothing else. No test listens to the sound, and touch is only emulated.

## The dares

A dare has terms, which don't count the pea, and a goal. All are open from the start, and you can have one at a time.

| Dare | Terms | Goal |
|-|-|-|
| Lone hand | One ball at most | Hit the barn's ring |
| Two's company | Two balls at most | Clear the steeple |
| Pocketful | One pound at most, in all | Hit the pine's ring |
| Pumpkin pie | Use the pumpkin | Clear the geese |
| Needle in the haystack | Use the yarn | Come down 88 to 92 feet west |
| Topsy-turvy | The ping-pong ball at the bottom | Clear the kite |
| Noon express | Three balls at most | Come down 415 to 425 feet east |
| Big gun | Use the cannonball | Hit the mountain's ring |

- Taking a dare leaves the stack and the lean alone, and shows its goal in the picture. Taking one or putting it down ends a drop under way, and clears the verdict.
- A drop tries only the dare that you had when you let go. In place of a tip, it gets the first verdict that fits: "Against the terms", "A dud", "Dare won!", or how far it missed. It counts toward the record and the ribbons like any other.
- Heights and landings are judged by the whole feet in her ending. Both ends of a landing's range win, and a miss is measured from the nearer. A ring is hit just as for a ribbon, and missed by the closest that the pea's center came to its edge, to the nearest foot but at least 1.
- Each dare keeps its best try: the first win, or else the miss with the smallest figure, the earlier on a tie. Duds and drops against the terms aren't tries. A try is saved when it's let go and shown once it's over, and only a yes to "Start over" loses it.
- The address and the copied link name your dare, and opening them takes it. An unknown dare is ignored.

## Near misses

- It's a near miss when the pea's center never enters a ring, but comes within that ring's own radius of its edge. That goes by the distance before it's rounded.
- Each gets one line in her tale, at the moment when the pea is closest, with the figure that a dare's verdict would give. She tells it with or without a dare or that ring's ribbon, and whether the drop is watched or skipped.
- It wins nothing, and nothing is saved of it. Her opening and ending take no account of it, so a pea that passed nothing else still gets "Even I can't stretch that."
- It comes to the foot of the picture as a hit does, but has a look of its own, and makes no sound.
- A pea can pass close under a ring without getting as high as its target, and she mentions only landmarks that it has passed. So she says "the rooster's ring on the barn" only if the pea has been as high as the barn by then, and otherwise just "the rooster's ring".

## The foot of the picture

- Each line for a ring, hit or nearly, has four seconds there. The next such line, or her ending, waits its turn, and until there is one the line stays.
- Nothing else waits. The flight, the tale, the sounds, the verdict and the prizes keep their timing, and you can drop again once the pea lands.
- A drop that's skipped or cut short shows her ending at once. Whatever clears her ending, such as a change of stack or lean, also clears the lines that are showing or waiting.
- The four seconds stand still while the tab is hidden, as the flight does.

## Tips

- "Heavy goes at the bottom" means the whole stack, from heavy to light. It's given only if the same balls in that order would get more whole feet than yours. Both stacks are compared upright, whatever the lean, and a dud counts as 0 feet.
- Any other stack that's out of order is told that its dullest ball "soaks up the bounce".
- The other tips are rules of thumb, and following one may not help.
- The tip says "Now lean it" only if the stack was dropped upright, and stands upright now.

## Where the brief is silent

- The pea is always on top, and isn't one of the five.
- The stack falls six feet, and there's no air resistance.
- The millstone tips to face the stack, so every collision is along the stack's line. Gravity is left out while the balls are knocking. Collisions are taken in exact time order, and of two at the very same moment, the lower comes first.
- A knock is as lively as the duller of its two balls. A light ball under a heavy one could rattle forever, so two things jam together at their twelfth knock. Most tall stacks jam.
- Once the stack has parted, nothing collides again. The balls pass in front of the scenery and of each other, and stay where they land. The spent ones are drawn spilling aside, which is only for show.
- The pea passes a target when its center gets as high, wherever it is. So Aunt Tabitha speaks only of its height, and never says that it went by or over the target, or touched it.
- The pea passes a place on the ground when it gets as far. It wins a ring when its center is inside, however briefly. Each landmark is told once, and not again on the way down. A near miss is of the ring, so it may name a target that she has already told of.
- A drop is a dud if the pea rises less than an inch above where it left the stack. It ends with a "Thud", has no height, and changes nothing that's saved, but it has its trail, its tip and its slow replay. Every other drop's height is measured from the ground.
- A drop that isn't a dud counts as soon as it's let go, even if it's skipped or the page is closed, but what it won isn't shown until it's over. With reduced motion, every drop is skipped.
- A drop that's ended by starting over gets no praise at all.
- A record that's already saved is kept as it is, even if its stack would now give another height or be a dud.
- A ring's miss is measured along the pea's flight, so the stack's fall doesn't count.
- A verdict stays while the next stack is built. It goes when that's dropped, or at a yes to "Start over", which leaves you your dare. A win also goes if another tab starts over. Picking the dare that you have takes it afresh, and shows its goal again. A dared drop gets no tip even once its verdict is cleared.
- Pressing a best try's button in mid-air ends the drop first, and so builds that drop if it has become the best, as the record's button does.
- A touch that scrolls does nothing else. So a finger sets a slider, the lean's or the replay's, only once it lifts or has gone 16 pixels sideways.
- If "Skip ahead" has the focus when a drop ends, "Back to the stack" gets it, and pressing that gives it to "Let ’er drop!". A ball's "Put back" button leaves it on the stack's panel, and "Put it down" gives it to "Dares". A focus that's anywhere else stays there, and none of this scrolls the page.

## Stet's parts

The page uses the starter's look, extra/sortable, icons, and the dialog, toasts and tooltips widgets. It leaves these:
- **extra/data_table:** the targets and the dares are fixed lists of buttons, and the replay's speeds are a bar chart in the stack's order, so none is a table.
- **tabs:** the replay needs more room than the picture has, so it's a dialog. So is the list of dares, which on a phone would otherwise be far below the picture.
- **range_slider:** it has two thumbs, and each of these sliders has one.
- **shortcuts:** there are none. Every control is a button or a slider that the keyboard already works.
