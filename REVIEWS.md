# Reviews

## 2027-01-09, at 0f2b663

One small bug. Stacks are listed from the bottom up.

### The bug: a drop that won nothing is praised for another tab's last ribbon

- **Input:** have every ribbon but the clouds'. Open two tabs, both with rubber-band ball, bowling ball, croquet ball, jacks ball, marble. In the first, let go at 2.5° east, and switch to the second while the pea is in the air. There, drop at 3.5° east, which wins the clouds' ribbon. Go back to the first, and let its pea land.
- **Right answer:** only the second tab celebrates. The first drop hit no ring. README.md says that the page "praises it only for what it won, whatever another tab does", and that a near miss wins nothing.
- **What it did:** the first tab told its near misses of the clouds' and the mountain's rings, and then showed "That's every ribbon in the county. Nobody will ever believe you." It did the same for a lone pea that got 5 feet up. What's saved was right.

### For the owner to decide

- **A flight stops at the last whole millisecond before the ground.** So her landing figure is a foot short of the parabola's in 9 of 400 drops that I tried. By my model, that turns 14 drops' verdicts, all at Needle in the haystack. Croquet ball, basketball, yarn, jacks ball, ping-pong ball at 10° west would land 88.009 feet out, and gets "1 ft too far east". Bowling ball, croquet ball, yarn, rubber-band ball, marble at 10.5° west would land 93.007 feet out, and wins. It can cost a landmark's line too: bowling ball, basketball, jacks ball at 11° east would land at 420.003 feet, and she says 419 and leaves out the railroad. Her tale and the verdict still agree.
- **A ring's line can be gone from the picture before anyone could read it.** Croquet ball, golf ball, marble at 1° east nearly hits the barn's ring on the way down, and that line shows for about a tenth of a second. Hits do the same. The line stays in her tale, but on a phone that's far below the picture.
- **She may name the ring of a target that the pea never reached.** Basketball, bowling ball at 11° west gets 15 feet up, under the porch roof. She says "It missed the cat's ring by 2 feet", and ends "Even I can't stretch that." README.md allows it, but SPEC.md has her mention only landmarks that were passed.
- **Two tabs that let go at the same instant lose one drop,** as README.md warns. With scripted clicks, a ribbon was lost every time. A tenth of a second apart, none was, so a player is unlikely to see it.
- **A reload within a quarter of a second of changing the stack** brings back the stack from before.

### What I tried, and found right

All but the last was on the release build, in Chromium.

- 404 drops against my own model of the bounce and the flight. Apart from the landings above, every height, landmark, hit and near miss (63 of them) agreed, in order and figure. So did a ring that's grazed for less than a millisecond.
- Links with an empty stack, repeats, a pea, six balls, 5,000 names, bad escapes and impossible leans.
- Saved text that's cut short or edited, and storage that's full or blocked, which the page reports.
- Starting over from another tab in mid-air, and leaving in mid-air and coming back after another tab has saved.
- Dragging a ball in mid-air, removing one during a keyboard move, double clicks, dropping twice, and getting a stack back from the record.
- A phone both ways up, dark mode, reduced motion, and the longest replay, of 64 knocks. I didn't listen to the sound.
- The slow replay's gaps for all 108,385 stacks. None is negative or too large to draw.

## 2027-01-09, a second review, at 3eea08b

One more small bug. The code hasn't changed since the review above, so what that found still stands.

### The bug: starting over in mid-air announces ribbons that the player doesn't have

- **Input:** with nothing saved, drop rubber-band ball, bowling ball, croquet ball, jacks ball, marble at 3.5° east. In the 12 seconds before the pea lands, press "How to play", "Start over" and "Forget them".
- **Right answer:** no ribbon is announced, since the player has just given them all up. The page already holds back the verdict here. It holds back the ribbon's message too when it's another tab that clears the record, and a test in prizes.tests has the rule: "a drop is only praised for what it won and still holds".
- **What it did:** after the yes, it showed "A blue ribbon for the clouds!", while the targets read "0 cleared · 0 ribbons". With the other nine ribbons saved beforehand, it also showed "That's every ribbon in the county. Nobody will ever believe you." What's saved was right.

### For the owner to decide

- **On a phone, scrolling the page can change the lean.** The slider spans the screen, between the picture and the chest. An upward swipe that began on its track scrolled the page, and also turned 3.5° east into 7.5° west. In mid-air, it ended the drop too. It's the browser's own slider, and the touch was emulated.
- **The tip "Heavy goes at the bottom" can make a stack much worse.** Croquet ball, yarn, pumpkin, basketball, golf ball, upright, gets 244 feet and that tip. The same balls from heavy to light get 15 feet. By my model, sorting lowers 6,162 of the 106,799 stacks that get the tip.
- **In high-contrast mode (forced colors), the replay's bars are blank,** for both speed and energy. Its figures still show.
- **On a screen 320 pixels wide,** the title runs under the link button, with this machine's fonts. At 320 by 568, a ribbon's message also covers "Let ’er drop!" until it goes.
- **"Now lean it" comes back** if a stack that was dropped upright is leaned and then stood up again. README.md says "hasn't been leaned since", and the test says "still stands so". The page seems right, and README.md loose.

### What I tried, and found right

All of it was on the release build, in Chromium.

- 2,168 random moves against my own model of the page: stacking, leaning, dares, "Build", the record's button, links, reloads and starting over, in mid-air and after. They had 701 drops, of which 487 were tries. Every verdict, best try, record and ribbon that I compared agreed.
- Winning all eight dares, reloading, and then building and winning each again from the list. Each goal's mark is in view on a phone.
- The slow replay of 150 random stacks, 3,717 knocks in all. Every speed, jam and total of energy agreed with my model, and the energy never rose.
- The notes that the page plays, by logging them, though I didn't listen. There are none for a near miss, when it's muted in mid-air, or for a win whose dare is put down in mid-air.
- The focus through every dialog and a ribbon's message, reordering by touch, a double tap on a dare, and large text.
- Scrolling back through a long tale and dropping again, Back and Forward between two links, and clearing the site's storage from another tab.
- Letting go of the tallest stack on a ring's dare, which took 0.4 seconds with the processor slowed six times.
