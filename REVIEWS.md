# Reviews

## 2027-01-09, at 0f2b663

One small bug. Stacks are listed from the bottom up.

### The bug: a drop that won nothing is praised for another tab's last ribbon

- **Input:** have every ribbon but the clouds'. Open two tabs, both with rubber-band ball, bowling ball, croquet ball, jacks ball, marble. In the first, let go at 2.5° east, and switch to the second while the pea is in the air. There, drop at 3.5° east, which wins the clouds' ribbon. Go back to the first, and let its pea land.
- **Right answer:** only the second tab celebrates. The first drop hit no ring. README.md says that the page "praises it only for what it won, whatever another tab does", and that a near miss wins nothing.
- **What it did:** the first tab told its near misses of the clouds' and the mountain's rings, and then showed "That's every ribbon in the county. Nobody will ever believe you." It did the same for a lone pea that got 5 feet up. What's saved was right.

### For the owner to decide

- **A flight stops at the last whole millisecond before the ground.** So her landing figure is a foot short of the parabola's in 9 of 400 drops that I tried. By my model, that turns 14 drops' verdicts, all at Needle in the haystack. Croquet ball, basketball, yarn, jacks ball, ping-pong ball at 10° west would land 88.009 feet out, and gets "1 ft too far east". Bowling ball, croquet ball, yarn, rubber-band ball, marble at 10.5° west would land 93.007 feet out, and wins. It can cost a landmark's line too: bowling ball, basketball, jacks ball at 11° east would land at 420.003 feet, and she says 419 and leaves out the railroad. Her tale and the verdict still agree.
- **A ring's line can be gone from the picture before anyone could read it.** Croquet ball, golf ball, marble at 1° east nearly hits the barn's ring on the way down, and that line shows for about a tenth of a second. Hits do the same. The line stays in her tale, but on a phone that's far below the picture.
- **She may name the ring of a target that the pea never reached.** Basketball, bowling ball at 11° west gets 15 feet up, under the porch roof. She says "It missed the cat's ring by 2 feet", and ends "Even I can't stretch that." README.md allows it, but SPEC.md has her mention only landmarks that were passed.
- **Two tabs that let go at the same instant lose one drop,** as README.md warns. With scripted clicks, a ribbon was lost every time. A tenth of a second apart, none was, so a player is unlikely to see it.
- **A reload within a quarter of a second of changing the stack** brings back the stack from before.

### What I tried, and found right

All but the last was on the release build, in Chromium.

- 404 drops against my own model of the bounce and the flight. Apart from the landings above, every height, landmark, hit and near miss (63 of them) agreed, in order and figure. So did a ring that's grazed for less than a millisecond.
- Links with an empty stack, repeats, a pea, six balls, 5,000 names, bad escapes and impossible leans.
- Saved text that's cut short or edited, and storage that's full or blocked, which the page reports.
- Starting over from another tab in mid-air, and leaving in mid-air and coming back after another tab has saved.
- Dragging a ball in mid-air, removing one during a keyboard move, double clicks, dropping twice, and getting a stack back from the record.
- A phone both ways up, dark mode, reduced motion, and the longest replay, of 64 knocks. I didn't listen to the sound.
- The slow replay's gaps for all 108,385 stacks. None is negative or too large to draw.
