# Reviews

## 2027-01-08, of 92c0399

I found three small bugs, and no lost afternoon, wrong replay, parted pair or panic.

### What I tried

- **About 390 whole afternoons,** through a caller that isn't committed. Some were left alone, and the rest had random cones and cheers, cones along the diner's kerb, or a cone kept beside the slowest rider. In every one, all 240 parked, all 26 pairs were side by side, and a whole shine was the last mark. I also ran 130 of them on the program from before friends sat together, and they had the same marks and moment of dinner.
- **The built page in Chromium:** a reload, Back and Forward, another site and back, Take over while a replay was coming back, double clicks, a pinch down to nothing, a lost GPU, refused storage, a full scrapbook of 143 pages, Save picture and odd addresses. A link with nearly 12,000 cones dropped and cleared, of 92,774 characters, replayed, outlasted a reload and got its page.
- **The layout** in 41 sizes of window, with and without touch. Nothing covered a followed rider.
- **Slips in a scratch copy,** to see what the proofs miss. `stet prove` still passed when a tab's place was saved over scrapbook pages, a replay was taken over at once, the saved afternoon had no cones or cheers, and consecutive seats were on opposite sides of a table. It refused a call that cleared storage.

### Bugs, worst first

1. **Rewind runs off the top of a small phone that's held sideways.** On a 568x320 touch screen, play seed 8 to dinner with no card open, and press Zoom in. Rewind should be wholly in the window, since that's one of the ten sizes that the controls are meant to fit. Follow the action appears under it and pushes it up, so the top 8 of its 37 pixels are cut off. It can still be used.
2. **The clock says pm after midnight.** Leave any seed running for 24 minutes at 1×, or five at 5×. After 11:59 pm the tally should read 12:00 am. On seed 8 it read "12:00 pm · 240 of 240 seated".
3. **A cone beside the slowest rider holds dinner just past four and a half minutes.** On seed 6, clear the cones before every tick, and drop one 2 metres from that rider's back axle, 40° to the right of the line to their goal. Take that to be (72, -3.5) while they're fetching white, and otherwise the cherry plus (-2.3, 2.6). README.md says that everybody is parked within 270 seconds, even with a cone in a rider's way on every tick. Dinner was served at tick 8,134, or 271.1 seconds, and seed 2 took 270.6. Nobody would do that by hand, and the worst that I got by moving a cone once a second was 265 seconds.

### For the owner to decide

- **An older link can replay with a slightly different shine,** as README.md's first limit says, though a replay is meant to have exactly the marks that it had. On seed 8, cheer riders 52 to 238 at tick 5,820, and the slowest at tick 6,000. The older program left 277,179 marks and this one leaves 277,197. Only the shine differs, and it's just as long.
- **Rosa's story is cut off on a 568x320 touch screen,** partway through its third line, until the card is scrolled. README.md allows that, but case 6 of the ticket asks for her whole card at that size, and a real phone has a touch screen. Her name, her table and the buttons all show. The story also has to scroll in some larger windows, such as 960x540, and none of it shows at 700x520 with touch after dinner.
- **A seed above 4,294,967,295 starts seed 0 without saying so,** and the address keeps the number that was typed. So any longer number, such as a date with its time, gives the same meatloaf. README.md doesn't give the range.

## 2027-01-08, a second review, of bf365e2

I looked where the review above didn't, and found four bugs. Two can change or lose the viewer's cones without saying so. The code is as it was at 92c0399, and I didn't try the bugs above again.

### What I tried

- **1,100 whole afternoons, measuring the meal,** each on its own seed, from 50 to about 3.6 billion. They had no cones, or a row along the kerb by the beds, a wall across the picture, two rings round the cherry, a block on the pudding, a dozen scattered afresh over the plate every two or ten seconds, a dozen dropped late, or cheers for the slowest. All met README.md's figures, with at least 68% of the peas close. Each had a whole shine, and dinner within 230 seconds. No axle went through a table, or strayed among the bungalows.
- **Double clicks and double taps on controls that vanish or move** when they're pressed, in the built page in Chromium. Remove it doesn't appear under a double click on Remove, in any of 16 windows.
- **The rest of the page:** the keyboard alone, a held Enter, cancelled and three-finger touches, toasts on a phone, a larger default font, windows from 200x150 to 5120x1440, other pixel densities, a frozen tab, no WebGPU, the same link opened twice, Save picture just before Tomorrow, and a handmade link with the most extreme places. I had no other browser, and no real GPU or phone.

### Bugs, worst first

1. **A double click on Follow the action drops a cone on the painting.** At 1280x800 on seed 2, pause at 4:10, press Zoom in four times, and double-click Follow the action, with 180 ms between the clicks. Only the view should change, since README.md says that looking around never changes the afternoon. The page dropped a cone at (57.7, 61.1), where the button had been, and saved it in the afternoon. Clearing it two seconds later doesn't undo it: that dinner has 283,702 marks, against 290,651 with no cone. The same happens with a card's Close, the scrapbook's Close, and Take over in a wide window, when the car park is under them. The first three do it with a double tap at 390x800 too. A single click drops nothing.
2. **After Take over, a reload can swap the viewer's cone for the one that they dropped from the replay.** Open `/?replay&seed=2#AgHYBACQvwW4jgM81248e14`, which has one cone, at (90, 51) at 20 seconds, and press Show all. At 4:01, take the GPU away by destroying its device. In the two seconds before it's back, press Take over and tap (55, 50). Ride on to 4:12, pause and reload. The afternoon should come back with the cone on the chicken, and exactly the marks that it had. It came back with no cone there, one in the mash, and a different painting. This is rare: with the GPU working, four tries at tapping as early as I could all kept the cone.
3. **A double tap on Watch again can end the replay as it starts.** On a 390x660 touch screen, finish seed 2 with some cones, and tap Watch again twice, 180 ms apart, just left of its middle. A replay should run. The second tap pressed Take over, which appears in the same place, so seed 2 started with none of the cones, and went on to get a scrapbook page. That happened in one try of three on an idle machine, and in both tries with the processor slowed four times. It never happened with a mouse. The original afternoon isn't harmed.
4. **A refused cone's toast covers the zoom buttons on a small phone that's held sideways.** On a 568x320 touch screen, start seed 2 and tap a bed. The controls should stay usable, since that's one of the ten sizes that they're meant to fit. "Cones belong on the car park." lay over Zoom in, Zoom out and Show all for five seconds. A second kind of refusal adds another toast, and the two hide most of the car park and the remark. Without touch, the buttons can still be pressed.
