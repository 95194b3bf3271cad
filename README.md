# The Tallest Bounce

This page is a game, a tall tale with honest physics. You drop a stack of balls, so that each hands its rebound to the one above, and see whether the pea on top clears the porch roof or reaches the clouds. Aunt Tabitha tells what it passed, and a slow replay shows the speed and the energy going through each knock.

## Running it

The page is HTML and SVG, written in Stet. With Node 22.15 or later, serve it from this folder:

    stet run

Open <http://127.0.0.1:8080/?stack=basketball-baseball&lean=20>. A link lists its stack from the bottom up. Its lean is in half degrees, and west is negative, so this one leans 10° east. Press **Let ’er drop!**, and she says:

    I once saw a pea on a baseball on a basketball, and down they all came.
    Up went the pea, higher than the porch roof, whistling as it went.
    It went past the pump, and didn't stop for a drink.
    It rose higher than the barn, and the hens laid square eggs for a week.
    It got 37 feet up, and came down 35 feet to the east. And that's the honest truth.

## The rules

### The stack

- You stack up to five of the chest's twelve balls, each only once, and drag them into order. The pea is always on top, and isn't one of the five.
- A stack from a link or a saved record has the first five different balls listed, in order, leaving out any pea. Putting a ball back leaves the rest in order.
- The stack leans up to 12° either way.

### The bounce and the flight

- The stack falls six feet onto a millstone that tips to face it, so every collision is along the stack's line. There's no air resistance, and no gravity while the balls are knocking.
- Collisions are taken in exact time order, and of two at the same moment, the lower comes first. None creates energy.
- A knock is as lively as the duller of its two balls. A light ball under a heavy one could rattle forever, so two things jam together at their twelfth knock. Most tall stacks jam.
- Once the stack has parted, nothing collides again. The balls pass in front of the scenery and each other, and stay where they land. The spent ones spill aside only for show.
- A flight ends at the last whole millisecond before the ground. Its height is measured from the ground, in whole feet.
- With reduced motion, every drop is skipped to its end.

### Targets, rings and her tale

- There are ten targets, from 16 feet to a mile. The pea passes one when its center gets as high, wherever it is. So she speaks only of its height, and never says that it went by, went over or touched the target.
- The pea passes a place on the ground when it gets as far.
- The pea hits a target's ring when its center is inside, however briefly. That wins a ribbon.
- She tells each of these once, when it first happens, and leaves none out. Her opening and her ending name no landmark.

### Near misses

- It's a near miss when the pea's center never enters a ring, but comes within the ring's radius of its edge, before any rounding.
- A ring is missed by the closest that the center came to its edge, to the nearest foot but at least 1. The stack's fall doesn't count.
- Each near miss gets one line with that figure, when the pea is closest. She tells it whatever dare or ribbons you have, and even if the drop is skipped. The line has a look of its own, and makes no sound.
- She says "the rooster's ring on the barn" only if the pea has been as high as the barn by then, even if that names the barn twice. Otherwise it's just "the rooster's ring".
- A near miss wins nothing, and isn't saved. Her opening and ending ignore it, so a pea that passed nothing still gets "Even I can't stretch that."

### Duds

- A drop is a dud if the pea rises less than an inch above where it left the stack.
- A dud ends with her "Thud", has no height, gets no praise and changes nothing that's saved. It still has its trail, its tip and its slow replay.

### The foot of the picture

- It shows only what she has told of the latest drop, in her order.
- Each line for a ring, hit or nearly, has four seconds there. The next such line, or her ending, waits its turn, and until there is one the line stays. The seconds stand still in a hidden tab, as the flight does.
- Nothing else waits. The flight, the tale, the sounds, the verdict and the prizes keep their timing, and you can drop again once the pea lands.
- A drop that's skipped or cut short shows her ending at once. Whatever clears her ending, such as a change of stack or lean, also clears the lines that are showing or waiting.

### Tips

- A drop gets a tip unless it was let go on a dare, even one whose verdict has been cleared.
- "Heavy goes at the bottom" means the whole stack. It's given just when the same balls from heavy to light would get more whole feet. Both stacks are compared upright, and a dud counts as 0 feet. Any other stack that's out of order is told that its dullest ball "soaks up the bounce".
- The tip says "Now lean it" only if the stack was dropped upright, and stands upright now.
- The other tips are rules of thumb, and may not help.

### Dares

A dare has terms, which don't count the pea, and a goal. All eight are open from the start, and you can have one at a time.

| Dare | Terms | Goal |
|-|-|-|
| Lone hand | One ball at most | Hit the barn's ring |
| Two's company | Two balls at most | Clear the steeple |
| Pocketful | One pound at most, in all | Hit the pine's ring |
| Pumpkin pie | Use the pumpkin | Clear the geese |
| Needle in the haystack | Use the yarn | Come down 88 to 92 feet west |
| Topsy-turvy | The ping-pong ball at the bottom | Clear the kite |
| Noon express | Three balls at most | Come down 415 to 425 feet east |
| Big gun | Use the cannonball | Hit the mountain's ring |

- Taking a dare, even the one that you have, shows its goal in the picture and leaves the stack and the lean alone. Taking one or putting it down ends a drop under way, and clears the verdict.
- A drop tries only the dare that you had when you let go. It gets the first verdict that fits: "Against the terms", "A dud", "Dare won!", or how far it missed. The verdict stays while you build the next stack, until that's dropped.
- Heights and landings go by the whole feet in her ending. Both ends of a landing's range win, and a miss is measured from the nearer. A ring is hit as for a ribbon, and a miss is measured as a near miss is.

### The record, ribbons and best tries

- The record is your tallest drop, with the stack and the lean that first got there. A drop on a dare counts toward it and the ribbons like any other.
- A dare's best try is its first win, or else its smallest miss, the earlier on a tie. Duds and drops against the terms aren't tries.
- These are saved in the browser as soon as you let go, even if you then skip the drop or close the page. They aren't shown until the drop is over.
- The record's button and a best try's build that stack again. In mid-air they end the drop first, and so build that drop if it has become the best.
- A saved record is believed, even if it was edited by hand, or its stack would now give another height or be a dud. A best try's verdict is always worked out afresh.
- Only a yes to "Start over" loses any of them. That also clears the verdict, but leaves you your dare.

### Praise

- A drop is praised only for what it won and you still hold, whatever another tab does. So a drop that's ended by starting over gets no praise.
- As it ends, a drop gets a message for each ribbon that you lacked, and "That's every ribbon in the county" if it won one and you hold all ten. A message that's already showing runs its time.
- "A new record!" shows while the height that beat your record is the record, provided that it was when the drop ended. "Dare won!" shows while you hold that dare's win.

### Links

- The page's address keeps your stack, lean and dare, and the link button shares them. Opening a link takes its dare, unless that's unknown.

### Keyboard and touch

- No button loses the keyboard's place. If "Skip ahead" has the focus when a drop ends, "Back to the stack" gets it, and pressing that gives it to "Let ’er drop!". "Put back" leaves it on the stack's panel, and "Put it down" gives it to "Dares". A focus that's anywhere else stays there, and none of this scrolls the page.
- A touch that scrolls does nothing else. So a finger sets a slider only once it lifts, or has gone 16 pixels sideways.

## Known limits

- In high-contrast mode the replay's bars are blank, though its figures show.
- On a screen 320 pixels wide, the title can run under the link button, and a ribbon's message can cover "Let ’er drop!".
- A reload within a quarter of a second of changing the stack or the lean loses that change.
- If two tabs save within a few milliseconds, one drop can be lost from the record or the best tries.
- Stet's pages are experimental. This one has only been tried in Chromium, with touch emulated.

## What's proved, and what's only tested

Three gaps run through all the proofs.

- **The flight's formula is only tested,** as are the checks for a dud and for being inside a ring. The proofs take them as given, and two about heights assume that the peak is above the ground.
- **The proofs look at the pea once a millisecond.** That she misses nothing in between, such as a grazed ring or a closer pass, is only tested, against algebra.
- **What the page says and draws is only tested,** including the slow replay and the wording of her lines and verdicts.

| Rules | Proved | Only tested |
|-|-|-|
| The stack | The rules for its balls hold however it's built. A ball is refused only if it's already there or the stack is full. | Every stack's link reads back as that stack. |
| Time order | Each collision is the next to happen, between things that are touching and closing. Time is never rounded, no ball passes into anything, and the bounce ends with no collision left over. | No speed overflows, for all 108,385 stacks. |
| Energy | No collision adds any, rounding included. A knock is as lively as the rules say, and changes only the balls that meet and those jammed to them. It keeps momentum, except against the millstone, and rounds a speed by under a billionth of the landing speed. | Every stack bounces as a separate model says, and rounding moves no final speed by over a millionth of the landing speed. Every stack of two, and four taller ones, end as a simulation in small steps says. |
| The flight | The bounce is of your stack, and keeps its order. Each ball flies from its own place at the speed that the bounce left it, and the pea's flight is the one that's told and scored. | Leaning adds no energy, and each ball's start, path, peak and landing are right. |
| Her tale | Apart from near misses, she tells just what the pea passed or hit, once each and in order, and is never ahead of it or behind. | Each sentence names only its own landmark, a target's speaks of height alone, and her opening and ending name none. Her ending's figures are right. |
| Near misses | Each gets one line, with the right moment and figure, and no other ring does. It wins no ribbon or dare, and a verdict's figure is the same as hers. | The line names its target only when it may. |
| Duds | Just the duds end in "Thud", and none counts toward the record or the ribbons. | The page shows no height or praise for one, and saves nothing. |
| Dares | The verdict is the first that fits, and a height's or a landing's miss is measured rightly. If the terms are kept, it agrees with her on duds and rings, and wins a height only if she tells of it. | Every dare and ring can be won, and a drop is judged by the right dare. A far miss of a ring has the right figure, the figures fit her ending, and she doesn't name a target that was too high. |
| The record | Counting a drop keeps the record as the rules say, adds just the ribbons that she tells of, and takes none away. Only counting a drop, muting, or a yes to starting over changes what's saved, by Stet's experimental proofs about controls. | The page saves each drop as it's let go. The few lines that save (`prizes.count` and `sound.save_muting`) lose no prize. |
| Best tries | A try becomes the best just when the rules say, and changes no other dare's. Its verdict is the one that its stack and lean get, even if it was edited by hand. | The page saves, shows and rebuilds it when it should, and another tab doesn't undo it. |
| Praise | From the record before a drop and the prizes held now, just what was won and is held is due. | The page goes by the right prizes and shows what's due, however the drop ends and whatever another tab does. |

The rules for the foot of the picture, tips, links, the keyboard and touch are only tested. "Heavy goes at the bottom" is tried on every stack. The notes that are chosen for her lines are tested, but no test listens to the page.

## Working on it

Run `stet test`, which needs Chromium, and `stet prove`. `stet run --watch` reloads as you edit, and `stet release` writes the site to site/dist. In site/src:

- rules/ has the rules as plain functions, with their claims.
- game.stet has the player's moves, and begins and ends each drop. The state is in the files beside it.
- views/ has the markup, and art/ has the drawings.
- A file's tests are next to it, and tests/ has a file for each rule that spans the page. They share helpers.tests.

The page uses the starter's look, extra/sortable, icons, and the dialog, toasts and tooltips widgets. It leaves these of Stet's parts:

- It has no use for **extra/data_table**, since the targets and the dares are fixed lists of buttons, and the replay's speeds are a bar chart.
- It has dialogs in place of **tabs**, since the replay needs more room than the picture has, and on a phone the dares would be far below it.
- Its sliders have one thumb, and **range_slider** has two.
- It has no **shortcuts**, since the keyboard already works every button and slider.
