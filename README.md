# The Tallest Bounce

A tall tale with honest physics. Drop a stack of balls, so that each hands its rebound to the one above, and see whether the pea on top clears the porch roof or reaches the clouds. Aunt Tabitha tells everyone what it passed, and which rings it only just missed.

1. **Stack** up to five of the chest's twelve balls under the pea, and drag them into order.
2. **Lean** the stack up to 12° either way, and let it drop.
3. **Clear** ten targets, from 16 feet to a mile. Fly through a target's ring to win its ribbon.
4. **Replay** the bounce slowly, to see the speed and the energy pass through each knock.
5. **Take a dare** from Aunt Tabitha's eight, and see how near you come.

Your record, ribbons and best tries are kept in the browser, and your stack and dare are kept in the page's address, which the link button shares.

It's HTML and SVG, written in Stet, whose pages are experimental. It has only been tried in Chromium. These need Node 22.15 or later:

    stet run --watch    # serves the page, and prints its address
    stet test           # some of the tests need Chromium
    stet prove
    stet release        # writes the site to site/dist

## The rules that it keeps

The rules are in site/src/rules. The drawings are in art/, the rest of the markup is in views/, and the state is in the files beside those folders.

**Collisions are handled in time order** (column.stet, bounce.stet).
- Proved: each collision of a bounce is reached by coasting forward from the one before, with no ball passing into another or into the millstone. The two that collide were closing, and exactly touching. Time is never rounded, however quick a rattle gets. The bounce always ends, and no collision is left over.
- Only tested: that no speed overflows, which is checked for all 108,385 stacks that can be built.

**No collision creates energy** (impact.stet, knock_laws.stet, column.stet, bounce.stet).
- Proved: the balls' energy after each collision is at most what it was before, and never more than they landed with. The bounce is in whole numbers, so that's exact, rounding included.
- Proved: a knock changes the speed of no ball but the two that meet and any that are jammed to them. The two part as lively as the duller one, or jam at their twelfth knock, and momentum is kept unless they're against the millstone. Those allow for rounding each speed by less than a billionth of the landing speed.
- Only tested: every stack bounces, knock for knock, as a separate model with the same rounding of speeds says, and ends within a millionth of the landing speed of one that doesn't round them. Every stack of two balls, and four taller ones, also end as a slow simulation in small steps says, and 43 of those stacks jam.

**A drop is of the player's stack** (drop.stet, flight.stet).
- Proved: the bounce begins with that stack falling and the pea on top, and ends with the same balls in the same order. Each ball's flight is worked out from its own place in the stack and the speed that this bounce left it with, and the flight that's told and scored is the pea's.
- Only tested: the working out itself, which is in floats. That's where a ball starts, its speed in feet per second at each lean, that leaning adds no energy, and that the flight is the right parabola, with the right peak and end.

**Each ball appears only once** (stack.stet).
- Proved: no stack has a ball twice or more than five balls, whether it came from the chest, a link or a saved record. A ball from the chest is refused only if it's already there or the stack is full.
- Proved: a stack that's built from a list, as it is for a link, the record or a reordering, has the list's first five different balls in their order, leaving out any pea. Putting a ball back leaves the rest in order.
- Only tested: that a link's text reads back as its stack, which is checked for every stack.

**The storyteller mentions only landmarks that the pea passed, in order** (sightings.stet, tale.stet).
- Proved: each landmark line of a tale is the sentence for something that the pea's flight had reached at that nanosecond. It hadn't a nanosecond earlier, nor at any whole millisecond before. The lines are in the order of those moments, and none is told twice.
- Proved: no landmark that the pea had reached at a whole millisecond is left out. The part that's told by a given moment is exactly the lines up to that moment.
- Where that stops: the claims and the code share one formula for the flight and one test for being inside a ring, and the claims don't look at every moment between two milliseconds.
- Only tested: that the heights, the places and the rings are passed when algebra says and in its order, even by a pea that's in and out of a ring within a millisecond. Also that each sentence names its own landmark and no other, that her opening and ending name none, that each line for a target speaks of height alone, and the figures in her ending.

**A near miss is told truly, and wins nothing** (near_misses.stet, sightings.stet, tale.stet, record.stet, verdict.stet).
- Proved: she never tells a near miss of a ring that she says was hit, or that the pea was in at a whole millisecond. A near miss gives no ribbon for its ring, and doesn't win that ring's dare. If that dare's verdict has a figure, it's hers.
- Proved: any other ring gets one line if the closest approach that was found is within its radius of its edge, and otherwise none. The line is in order among the rest, at that approach's moment, and its figure is that distance to the nearest foot but at least 1, give or take a millionth of a foot. The pea really was that close at that moment, and no closer at any whole millisecond.
- Only tested: that it was no closer between two milliseconds either. The near misses, their figures and their moments are compared with algebra, down to calls that turn on a millionth of a foot. Also that a line's words give its figure, and name its target only if the pea had been that high, and where the page shows it.

**The tale, the picture and the record agree on a dud** (flight.stet, tale.stet, record.stet).
- Proved: a dud ends with her "Thud" line, no other drop does, and a dud is never counted toward the record or the ribbons.
- Only tested: that a dud is just a pea that rises less than an inch, since the claims and the code share that test. Also that the picture shows no height or praise for a dud, and that what's saved isn't touched.

**The record is what the pea earned** (record.stet, app.stet).
- Proved: counting a drop makes the record the greater of what it was and the pea's peak in whole feet, and keeps the stack and the lean that first got there. If the peak is above the ground, which is only tested, a raised record is a height that the flight really reached.
- Proved: counting a drop never takes a ribbon away, and gives one for just the rings in its tale.
- Proved: no control can save anything except by counting a drop, keeping the sound's setting or forgetting the record and the tries, and the page forgets only after a yes to "Forget your record, your ribbons and your best tries at the dares?". Claims about a page's handlers are experimental.
- Only tested: that the few lines of `prizes.count` and `sound.save_muting` do just those first two jobs, and so never lower the record, take a ribbon or worsen a best try. Also that the page saves each drop as it's let go, and praises it only for what it won, whatever another tab does. A saved record that's edited by hand is believed.

**A dare is won only by a drop that kept its terms and met its goal** (dares.stet, verdict.stet).
- Proved: a drop's verdict is "Against the terms" just if its stack breaks them, or else "A dud" just if it's one, or else "Dare won!" just if it met the goal. The claim spells out the eight dares apart from their table. Every miss is by a foot or more, and a height's or a landing's is the whole feet to the target or to the range's nearer end.
- Only tested: that every dare can be won, how far a ring was missed by, which is compared with algebra, and the verdicts' wording. Also that the page judges a drop by the dare that you had when you let go.

**A verdict never disagrees with her tale** (verdict.stet).
- Proved: of the drops that keep the terms, just the ones that she ends with "Thud" are "A dud". Any other wins a ring's dare just if she tells of that ring. If the peak is above the ground, a height's dare is won only if she tells of that height.
- Only tested: that she doesn't name a target that the pea was too low for, and that a verdict's figure fits the ones in her ending.

**A best try is never worsened, and drops again as it's shown** (tries.stet).
- Proved: a try's verdict is the one that its own stack and lean get, and is a win or a miss. That holds even for a saved try that's edited by hand, since no verdict is saved.
- Proved: counting a try makes it the best just if it's the dare's first try, its first win, or a miss with a smaller figure than a best that's a miss. It changes no other dare's.
- Only tested: that the page saves each try as it's let go and shows it once it's over, that another tab doesn't undo it, and that the list's button builds it. As with the record, a browser has no lock to stop two tabs that save within a few milliseconds from losing one drop.

All that the page draws is only tested, as are the facts that every ring can be won, that the address keeps the stack and the dare, and that no button loses the keyboard's place. No test listens to the sound.

## The dares

A dare has terms, which don't count the pea, and a goal. All are open from the start, and you can have one at a time.

| Dare | Terms | Goal |
|-|-|-|
| Lone hand | One ball at most | Hit the barn's ring |
| Two's company | Two balls at most | Clear the steeple |
| Pocketful | One pound at most, in all | Hit the pine's ring |
| Pumpkin pie | Use the pumpkin | Clear the geese |
| Needle in the haystack | Use the yarn | Come down 88 to 92 feet west |
| Topsy-turvy | The ping-pong ball at the bottom | Clear the kite |
| Noon express | Three balls at most | Come down 415 to 425 feet east |
| Big gun | Use the cannonball | Hit the mountain's ring |

- Taking a dare leaves the stack and the lean alone, and shows its goal in the picture. Taking one or putting it down ends a drop under way, and clears the verdict.
- A drop tries only the dare that you had when you let go. In place of a tip, it gets the first verdict that fits: "Against the terms", "A dud", "Dare won!", or how far it missed. It counts toward the record and the ribbons like any other.
- Heights and landings are judged by the whole feet in her ending. Both ends of a landing's range win, and a miss is measured from the nearer. A ring is hit just as for a ribbon, and missed by the closest that the pea's center came to its edge, to the nearest foot but at least 1.
- Each dare keeps its best try: the first win, or else the miss with the smallest figure, the earlier on a tie. Duds and drops against the terms aren't tries. A try is saved when it's let go and shown once it's over, and only a yes to "Start over" loses it.
- The address and the copied link name your dare, and opening them takes it. An unknown dare is ignored.

## Near misses

- It's a near miss when the pea's center never enters a ring, but comes within that ring's own radius of its edge. That goes by the distance before it's rounded.
- Each gets one line in her tale, at the moment when the pea is closest, with the figure that a dare's verdict would give. She tells it with or without a dare or that ring's ribbon, and whether the drop is watched or skipped.
- It wins nothing, and nothing is saved of it. Her opening and ending take no account of it, so a pea that passed nothing else still gets "Even I can't stretch that."
- The foot of the picture shows the latest line for a ring, hit or nearly, until her ending takes its place. A near miss has a look of its own, and makes no sound.
- A pea can pass close under a ring without getting as high as its target, and she mentions only landmarks that it has passed. So she says "the rooster's ring on the barn" only if the pea has been as high as the barn by then, and otherwise just "the rooster's ring".

## Where the brief is silent

- The pea is always on top, and isn't one of the five.
- The stack falls six feet, and there's no air resistance.
- The millstone tips to face the stack, so every collision is along the stack's line. Gravity is left out while the balls are knocking. Collisions are taken in exact time order, and of two at the very same moment, the lower comes first.
- A knock is as lively as the duller of its two balls. A light ball under a heavy one could rattle forever, so two things jam together at their twelfth knock. Most tall stacks jam.
- Once the stack has parted, nothing collides again. The balls pass in front of the scenery and of each other, and stay where they land. The spent ones are drawn spilling aside, which is only for show.
- The pea passes a target when its center gets as high, wherever it is. So Aunt Tabitha speaks only of its height, and never says that it went by or over the target, or touched it.
- The pea passes a place on the ground when it gets as far. It wins a ring when its center is inside, however briefly. Each landmark is told once, and not again on the way down. A near miss is of the ring, so it may name a target that she has already told of.
- A drop is a dud if the pea rises less than an inch above where it left the stack. It ends with a "Thud", has no height, and changes nothing that's saved, but it has its trail, its tip and its slow replay. Every other drop's height is measured from the ground.
- A drop that isn't a dud counts as soon as it's let go, even if it's skipped or the page is closed, but what it won isn't shown until it's over. With reduced motion, every drop is skipped.
- A record that's already saved is kept as it is, even if its stack would now give another height or be a dud.
- A ring's miss is measured along the pea's flight, so the stack's fall doesn't count.
- A verdict stays while the next stack is built. It goes when that's dropped, or at a yes to "Start over", which leaves you your dare. Picking the dare that you have takes it afresh, and shows its goal again. A dared drop gets no tip even once its verdict is cleared.
- Pressing a best try's button in mid-air ends the drop first, and so builds that drop if it has become the best, as the record's button does.
- The tip says "Now lean it" only if the stack was dropped upright, and hasn't been leaned since.
- If "Skip ahead" has the focus when a drop ends, "Back to the stack" gets it, and pressing that gives it to "Let ’er drop!". A ball's "Put back" button leaves it on the stack's panel, and "Put it down" gives it to "Dares". A focus that's anywhere else stays there, and none of this scrolls the page.

## Stet's parts

The page uses the starter's look, extra/sortable, icons, and the dialog, toasts and tooltips widgets. It leaves these:
- **extra/data_table:** the targets and the dares are fixed lists of buttons, and the replay's speeds are a bar chart in the stack's order, so none is a table.
- **tabs:** the replay needs more room than the picture has, so it's a dialog. So is the list of dares, which on a phone would otherwise be far below the picture.
- **shortcuts:** there are none. Every control is a button or a slider that the keyboard already works.
