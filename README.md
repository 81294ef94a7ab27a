# Tyre Tracks to Dinner

At four o'clock the diner flips its sign, and 240 retirees race their scooters through the flowerbeds and onto the car park. Their skids make a chalk sketch, and then an old-master still life of today's special. After about three and a half minutes, the slowest of them adds the shine on the cherry. It's written in Stet, and needs a browser that has WebGPU.

    stet run    # serves it at http://127.0.0.1:8080
    stet prove --thorough && stet test --thorough --scripts

- **Drop cones.** Tap the car park, and the detours leave a swirl. Tap a cone to pick it up. If a cone is refused, the reason takes the remark's place for five seconds, or until the next message.
- **Pick a rider** to meet them, cheer them on, ride along, or see which tracks are theirs. Pressing it again changes nothing, and Someone else moves on. Each of the eight ways of driving has its own paintwork. The slowest rider has a blue balloon.
- **Friends sit together.** The two of each pair get neighbouring seats at one table, among everybody else. From when they head in, each one's card names the table and the other friend. If two would be parted, both go to the next table, and the next rider who comes alone takes the seat that they passed over. Someone whose seat changes in that way crosses the car park as they always did, and then drives along the terrace's edge.
- **Drag, pinch or scroll** to look at the treads. On the canvas, the arrow keys, +, - and 0 do the same, and Enter taps the ring in the middle.
- **A double click or tap** only does what its first press meant. If you press a control and something else takes its place, a second press within half a second and 30 pixels does nothing. A control that stays where it is counts both. A press outside the scrapbook closes it, and so counts as a control.
- **Ride along** starts at a close-up, and keeps your rider in the middle. A zoom then only changes how close you are, and picking someone else carries on with them, just as close. A drag, an arrow key, Show all or 0 ends the ride, and leaves the card and Their tracks as they were.
- **Left alone,** the camera follows the action, with the diner's whole sign in view whenever a wide shot has the tables. A tall window has no room for those, so after the shine it follows the slowest rider to their table, stays four seconds, and goes back to the picture.
- **Rewind** the finished picture to its sketch, or go on to **Tomorrow**. The seed in the address, as in `/?seed=1`, chooses the riders and one of 36 menus.

## Keeping an afternoon

An *afternoon* is a seed, with every cone that was dropped, lifted or cleared and every cheer, each at its moment, until dinner is served. Looking around, a refused cone and anything after dinner are no part of it.

- **A reload, Back and Forward** return to the afternoon or replay that was there. An unfinished one comes back paused, with every cone and cheer, and at most five seconds of riding lost. A finished one comes back as it was when dinner was served. A plain seed in a new tab starts afresh. While the GPU is away the riders wait, but a cone, a cheer or Take over still counts, and is saved.
- **Save picture** downloads the painting in its frame, as far as Rewind shows it, as a PNG that's 2,400 pixels wide.
- **Watch again** starts a replay, and **Copy link** copies an address that starts it in any browser. That takes up to 12 characters for each cone or cheer. A damaged link says so, and its plain seed starts instead, or seed 0. A link that's made by hand plays without any cone that would be refused.
- **In a replay,** nobody can move cones or cheer until dinner, and Pick a rider only picks. **Take over** drops the rest of it, and makes a new afternoon from that moment. Back returns to the replay.
- **The scrapbook** gets a page for each afternoon that's played through to dinner, newest first and never twice. A page only leaves when it's removed, and then stays out until that afternoon is played through again. Pages that can't be read go at the back, and can still be opened if only the picture is lost.
- **The beds** get a rut wherever a wheel goes through them, and keep their colours. Rewind and Their tracks leave the ruts alone.

## Limits

- **A link doesn't say whether it's from before friends sat together,** so every link and page plays the same way: friends sit together, and the shine waits for them. In one from before then, a late cheer or cone can make the shine's strides slightly different. That's the last exception to "exactly the marks that it had".
- **Scooters may overlap each other and the cones.** Only the middle of the back axle keeps out of a cone, so a cone on the plate has somebody's basket under it about 6% of the time. Scooters lean away from each other, but in mid-afternoon 10 to 20 of them are overlapping.
- **All twelve cones may stand on the peas,** which are then rougher, though still peas. As few as 57% have been close to their colour, against about 76% with no cones.
- **An afternoon is brought back by riding it again,** which takes about ten seconds for a finished one on our test machine. Meanwhile the page shows a progress bar, and no village.
- **The scrapbook has room for about 130 pages** in Chromium, or fewer if they have thousands of cones and cheers. It's in the browser's local storage, so clearing the site's data empties it. Its pictures come from the riders' coarse copy of the paint, and are too small to show treads.
- **Links and pages hold what was done, and not the marks.** So how the riders drive must never change, or it would repaint them all.
- **In any short window, a long story may scroll** within its card. What the rider is doing stays in sight, with the buttons.
- **A seed that isn't a whole number from 0 to 4,294,967,295 starts seed 0.**
- **Dinner may take five minutes** if a cone is moved beside the slowest rider on every tick. It has taken 272 seconds on seed 6.
- **On an upright phone,** the controls for a replay or a dinner take the place of the menu's second line.
- **On a 568x320 touch screen,** zooming in after dinner pushes the top 8 pixels of Rewind out of the window.
- **On a very busy page,** the scrapbook's question may let a stray second press through.

## The rules

The riders move thirty times a second. Each of those moments is a *tick*, and a wheel's move in one tick is a *stride*. The *study* is the dinner that the riders have in mind.

The proofs are about the afternoon that the program works out. It's only tested that the page draws it faithfully, shows its words, and takes a tap to mean the right place. Where the riders steer is only tested too.

**Every mark comes from a wheel that rolled there, in a colour that it drove through.** A tread fills in a bed, holds its colour while it rolls freely, and gives it up under braking.
- Proved: an afternoon starts with clean tyres and no marks, and a wheel only gains a colour in that colour's bed. No two beds overlap, and none is on the car park.
- Proved: each new mark is a stride that one of its rider's wheels has just taken, in the colour that the wheel held. It joins on to the stride before it, and records the braking at each end. Neither the riders nor the viewer can change an earlier mark.
- Proved: a wheel that holds a colour always marks as it skids, and uses some up unless it's in a bed.
- Proved: a stride is under three metres, and a wheel stays within 56 cm of the middle of its axle, whatever the cones and the cheering. A longer step is cut short.
- Only tested: that the axle stays under its scooter. The tread's pattern and the wet sheen are added as a mark is drawn.

**Everybody gets a table.**
- Proved: every rider who asks for a seat gets one, no two riders are given the same seat, and nobody's seat is changed. Someone who's seated stays seated.
- Only tested: that they all do ask, and are parked there within four and a half minutes, even if a cone is put in a rider's way on every tick. With a cone kept just beside the slowest rider, they're parked within five minutes, which is tried on seed 6.

**Each pair of friends ends up side by side at one table,** whatever the seed, cones and cheers.
- Proved: when either sets off for dinner, both do, and their seats have consecutive numbers at one table. That holds in whatever order the riders ask.
- Only tested: that those seats are next to each other, and that the two do set off and park there. On each of seeds 0 to 23, at least fifteen tables have a pair. Those seeds also have the marks and the moment of dinner that they had before friends were seated together.

**A card never says that a rider is at a table with someone who's at another.**
- Proved: once a rider is heading in or parked, their card gives the number of their own table. It names their friend, whose seat is at that table, or nobody if they came alone.
- Only tested: that this line is in sight on a small phone.

**The slowest rider's shine is the last mark.**
- Proved: only the slowest rider decides to start the shine, and only with a white tyre. They neither start it nor go in to dinner until all the others are seated.
- Only tested: that they do start it, and leave a whole white comma on a red cherry, after which nobody leaves a mark.

**The meal stays recognisable despite the cones.**
- Proved: there are at most twelve cones, all on the car park, and each is at least six metres from the others and from the middle of the study's cherry. That holds all afternoon, including after the cones are cleared. A cone is refused only if it would break one of those limits.
- Proved: when the viewer is dropping cones, a tap less than three metres from one picks up that cone and no other. Any other tap drops one there, unless it's refused.
- Only tested: that the riders paint the cherry where the study has it, that nobody drives their axle into a cone, that the sketch is whole except beside the cones, and that the meal survives. Over 65% of the food, the sauce, the mash, the crockery and the cloth each end up close to their intended colour. So do over 90% of the backdrop, over 58% of the peas, and over 65% of those that no cone hides. Any grapes count as peas. That's measured on the riders' coarse copy of the paint, and on the screen for just one afternoon, with no cones.

The tests play 26 whole afternoons with cones, and check the rules for marks, tables, the shine and the meal on each, and that friends end up side by side. The cones are packed onto a dish, set round the cherry, dropped at random or aimed at one rider, and six of the afternoons have cheering too. Other afternoons can do a little worse. Of 324 more with cones, everybody had a table and the shine was whole in every one. The worst left 57% of the peas close, or 66% of the ones in sight, and another left 69% of the sauce.

**Only the latest message about cones shows, wholly in the window and clear of every control.**
- Only tested: each of the five messages, in ten sizes of window from 320x520 and 568x320 up, with and without touch. The refusals are tried before and after dinner.

**Detours put swirls in the mash.**
- Only tested: round two cones in the mash and one on the chicken, over half of the finished picture's paint runs in rings, and they differ enough from each other to be seen. Skids that are a fifth lighter fail. That's measured on one seed, from the marks and the riders' copy of the paint.

**On a ride, the middle of your rider's scooter stays on the screen and uncovered,** once the camera has reached them, at any zoom and any pace.
- Only tested: that the camera keeps them in the middle, and that no control, card or remark comes within 15 pixels of it. That's tried at ten sizes of window from 320x520 and 568x320 up, through three afternoons, one of them on a touch screen. The controls for a replay and a dinner, a link to select and the page's notices are tried too, and only the open scrapbook covers the village. A message about cones is hidden while there's a card. The ring that shows where Enter taps goes round your rider, and someone who's still in their garage is under its roof.

**Looking around never changes the afternoon.** The same seed, cones and cheers paint the same marks.
- The camera's code can only read the afternoon, which the compiler checks. A tap on a rider isn't just a look, since it cheers them.
- Only tested: that the picture is the same with and without each move of the view, and that 27 afternoons' marks are those that they have always had.

**Pressing a control twice never drops or lifts a cone, cheers a rider or ends a replay,** unless that's what the control is for.
- Only tested: every button is pressed twice, by a mouse at 1280x800 and a finger at 390x660, with a card, the scrapbook or its question open, in a replay and at dinner. Both sides of the half second and the 30 pixels are tried too. A page that's too busy to hear the second press at once has only been tried by hand.

**An afternoon that's brought back or replayed has exactly the marks that it had.**
- Proved: each cone that's dropped, lifted or cleared before dinner, and each cheer, is noted with its moment. A refused cone isn't, and nor is anything after dinner.
- Proved: the part of a link after its # reads back as exactly the seed, cones and cheers that it was made from. If any one byte of it is changed, none of it is read.
- Proved: while an afternoon is being played back, the viewer can't move a cone or cheer, and the playback never changes which rider they've picked. All that's proved above holds for any link or scrapbook page, however it was made.
- Proved: whenever the tab's place is brought up to date outside a replay, it has exactly what was noted and the moment that's been reached, whatever it held before. An unfinished replay's place keeps all that's still to come.
- Only tested: that the place is brought up to date and stored in time, with or without a GPU, that all that was noted goes into the link and the scrapbook, and that a replay runs until dinner or Take over.
- Only tested: that playing it back does each thing at its moment, and so paints the same marks. That's compared mark for mark, with over 2,000 cones and cheers, and by saving the picture in two browsers, which are both Chromium. A link that's cut short or has the wrong seed is only tested too, and so are a reload, Back, Forward and Take over.
- Only tested: that a link or page keeps its marks from one version of the program to the next. Six afternoons with cheers near dinner are checked against a hash of every part of every mark, five of them live, brought back at the shine and replayed.

**A page leaves the scrapbook only when it's removed.**
- Proved: nothing that's stored is deleted unless the viewer has just said yes to a question. A new page is only written where no readable page was found. Nothing else writes to storage, except to save a tab's place in its afternoon.
- Only tested: that saving a tab's place never overwrites a page, that only the page that was asked about goes, that each dinner gets a page, their order, and that two tabs keep each other's.

**Every rut lies where a wheel went.**
- Proved: an afternoon starts with no ruts. Each new one is a stride that one of its rider's wheels has just taken, and starts or ends in a bed. Riding never changes the earlier ones.
- Only tested: that every stride in a bed leaves a rut, and that the geraniums stay red.

The views that the camera chooses by itself are only tested too, in 150 shapes of window.

The page's tests run on a software GPU, so its frame rate on a real one hasn't been measured.

## The code

It's all in site/src.

- rules/ has the proved rules, in whole numbers. The claims in ride/, wishes.stet and commentary.stet tie them to the riders and the viewer.
- still_life/ composes the study, which is never drawn.
- ride/ moves the riders. Start with afternoon.stet. Each rider tries a few strokes in their own style, and skids along whichever brings the paint nearest to the study, so they mend each other's accidents.
- draw/ has the shaders. There are no images, and each frame draws the painting afresh from the list of marks, and the ruts from theirs.
- camera.stet works out each view, and looking.stet knows whether the viewer is steering, riding along or neither.
- diary.stet is what the viewer did, day.stet plays it back, and link.stet writes it as text. visit.stet keeps the tab's place in its history, and scrapbook.stet stores the pages that album.stet shows.
- app.stet is the page, show.stet runs it, and presses.stet drops a stray second press. The tests that open it share tabs.tests, and look at its pixels.

The page uses Stet's look, dialogs, icons, extra/gestures and extra/zoomable's buttons. It leaves out `Zoomable` itself, which would enlarge the canvas's pixels where the camera redraws them sharply, and widgets/shortcuts, since extra/gestures already has the keys for the view. Messages go in the remark's place and not in toasts, since those pile up, could cover a followed rider, and have no room between the controls on a small phone. The page reads its own address, because Stet's router takes two entries in the history with one address for the same one, and two afternoons can share a seed. The scrapbook doesn't use `storage.records`, which would show a page that the browser had refused to store.
