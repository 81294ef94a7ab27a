# Tyre Tracks to Dinner

This is a web page to watch, and to meddle with. At four o'clock the diner flips its sign, and 240 retirees race their scooters through the flowerbeds and onto the car park. Their skids make a chalk sketch, and then an old-master still life of today's special. After about three and a half minutes, the slowest of them adds the shine on the cherry.

It's written in Stet, and needs a browser that has WebGPU.

    stet run                          # serves it at http://127.0.0.1:8080
    stet prove --thorough             # proves the claims, in a minute or two
    stet test --thorough --scripts    # runs every test, which can take an hour

## A first afternoon

1. Start `stet run`, and open <http://127.0.0.1:8080/?seed=2>. The *seed* chooses the riders and one of 36 menus, and this one is Somebody's Birthday Roast Chicken.
2. Watch for about a minute. When the clock reads 4:21 pm, the remark under the village says "It would be a shame if somebody dropped a cone in that mash."
3. Click the mash, which is the pale patch to the right of the chicken. A cone drops, and the riders swirl round it.
4. Press **5×**, and wait half a minute for "Everybody has a table. Dinner is served."
5. Press **Save picture**. The framed painting downloads as `somebodys-birthday-roast-chicken-2.png`, which is 2,400 pixels wide.

Then drag **Rewind** back to the sketch, which Save picture will save too, or press **Tomorrow** for the next seed. **Pick a rider** lets you meet someone, cheer them, ride along or see their tracks. Pressing it again changes nothing, and **Someone else** moves on. Each of the eight ways of driving has its own paintwork, and the slowest rider has a blue balloon.

## Some words

- A *tick* is a thirtieth of a second of riding, and a *stride* is a wheel's move in one tick.
- The *study* is the dinner that the riders have in mind.
- An *afternoon* is a seed, with each cheer and each cone that was dropped, lifted or cleared before dinner, at its moment.
- A *tab's place* is what a browser tab saves so that it can come back: its afternoon, how far that has got, and whether it's a replay.

## The rules

What's *proved* holds for every seed, cone and cheer, and for any link or scrapbook page, however it was made. All else here is *only tested*, on chosen examples. The proofs are about the afternoon that the program works out. They don't cover where the riders steer, or that the page shows it faithfully and takes a tap to mean the right place.

### Every mark and rut comes from a wheel that rolled there

A tread fills with colour in a bed, holds it while it rolls freely, and gives it up under braking. A wheel leaves a rut wherever it goes through a bed. The beds keep their colours, and Rewind and Their tracks leave the ruts alone.

These things are proved:
- An afternoon starts with clean tyres, no marks and no ruts. A wheel only gains a colour in that colour's bed. No two beds overlap, and none is on the car park.
- Each new mark or rut is a stride that one of its rider's wheels has just taken. A rut starts or ends in a bed. A mark has the colour that the wheel held, joins on to the stride before it, and records the braking at each end.
- Riding never changes an earlier mark or rut, and the viewer can't change a mark.
- A wheel that holds a colour always marks as it skids, and uses some up unless it's in a bed.
- A stride is under three metres, since a longer step is cut short, and a wheel stays within 56 cm of the middle of its axle.

It's only tested that the axle stays under its scooter, that every stride in a bed leaves a rut, and that the geraniums stay red. The tread's pattern and the wet sheen are added as a mark is drawn.

### Everybody gets a table, and friends sit side by side

If two friends would be parted, both go to the next table, and the next rider who comes alone takes the seat that they passed over. Someone whose seat changes in that way crosses the car park, and then drives along the terrace's edge.

These things are proved:
- Every rider who asks for a seat gets one, no two get the same one, and nobody's is changed afterwards. Someone who's seated stays seated.
- When either friend sets off for dinner, both do, and their seats have consecutive numbers at one table.
- Once a rider is heading in or parked, their card gives the number of their own table. It names their friend, whose seat is at that table, or nobody if they came alone.

It's only tested that they all do ask, and park within four and a half minutes, even with a cone in a rider's way on every tick. It's also only tested that consecutive seats are next to each other, that at least fifteen tables have a pair on each of seeds 0 to 23, and that the card's line is in sight on a small phone.

### The slowest rider's shine is the last mark

It's proved that only the slowest rider decides to start the shine, and only with a white tyre. They neither start it nor go in to dinner until all the others are seated.

It's only tested that they do start it, and leave a whole white comma on a red cherry, after which nobody leaves a mark.

### Cones leave swirls, and the meal stays recognisable

These things are proved:
- When the viewer is dropping cones, a tap less than three metres from one picks up that cone and no other. Any other tap drops one there, unless it's refused.
- There are never more than twelve cones, all on the car park, and each is at least six metres from the others and from the middle of the study's cherry. A cone is refused only if it would break one of those limits.

These are only tested:
- The riders paint the cherry where the study has it, nobody drives their axle into a cone, and the sketch is whole except beside the cones.
- Over 65% of the food, the sauce, the mash, the crockery and the cloth each end up close to their intended colour. So do over 90% of the backdrop, over 58% of the peas or grapes, and over 65% of those that no cone hides. That's measured on the riders' coarse copy of the paint, in 26 afternoons with cones, and on the screen in just one, with none.
- Round three cones on seed 2, over half of the finished paint runs in rings, which differ enough from each other to be seen.
- The reason for a refusal takes the remark's place for five seconds, or until the next message, and is hidden while there's a card. Only the latest message about cones shows, wholly in the window and clear of every control. That's tried in ten sizes of window, from 320x520 and 568x320 up.

### Looking around never changes the afternoon

Drag, pinch or scroll to move the view. On the canvas, the arrow keys, +, - and 0 do the same, and Enter taps the ring in the middle. A tap on a rider isn't just a look, since it cheers them.

The compiler checks that the camera's code can only read the afternoon. These are only tested:
- The picture is the same with and without each move of the view.
- Left alone, the camera follows the action, with the diner's whole sign in view whenever a wide shot has the tables. A tall window has no room for those, so after the shine it follows the slowest rider to their table, stays four seconds, and goes back to the picture.
- **Ride along** starts at a close-up. A zoom then only changes how close you are, and picking someone else carries on just as close. A drag, an arrow key, Show all or 0 ends the ride, but keeps the card and Their tracks.
- Once the camera has reached your rider, they stay in the middle at any zoom and pace, and no control, card or remark comes within 15 pixels. That's tried in the same ten sizes. Only the open scrapbook or their own garage's roof covers them, and Enter's ring goes round them.

### A double press only does what its first press meant

If you press a control and something else takes its place, a second press within half a second and 30 pixels does nothing. So a double press never drops or lifts a cone, cheers a rider or ends a replay, unless the control is for that. A control that stays where it is counts both presses. A press outside the scrapbook closes it, and so counts as a control.

This is only tested, by pressing every button twice with a mouse and with a finger. A page that's too busy to hear the second press at once has only been tried by hand.

### An afternoon that's brought back or replayed has exactly the marks that it had

The same seed, cones and cheers paint the same marks, and **a link or scrapbook page keeps its marks from one version of the program to the next.** Those hold what was done and not the marks, so how the riders drive must never change.

- **A reload, Back and Forward** return to the tab's place. An unfinished afternoon comes back paused, with every cone and cheer, and at most five seconds of riding lost. A finished one comes back as it was when dinner was served. A plain seed in a new tab starts afresh.
- **While the GPU is away** the riders wait, but a cone, a cheer or Take over still counts, and is saved.
- **Watch again** starts a replay, and **Copy link** copies an address that starts it in any browser. That takes up to 12 characters for each cone or cheer. A damaged link says so, and its plain seed starts instead, or seed 0. A link that's made by hand plays without any cone that would be refused.
- **A replay** runs until dinner, and Pick a rider only picks. **Take over** drops the rest of it, and makes a new afternoon from that moment. Back then returns to the replay.

These things are proved:
- Each cheer, and each cone that's dropped, lifted or cleared, is noted with its moment. A refused cone isn't, and nor is anything after dinner.
- The part of a link after its # reads back as exactly the seed, cones and cheers that it was made from. If any one byte of it is changed, none of it is read.
- While an afternoon is being played back, the viewer can't move a cone or cheer, and the playback never changes which rider they've picked.
- Whenever the tab's place is brought up to date outside a replay, it has exactly what was noted and the moment that's been reached. An unfinished replay's place keeps all that's still to come.

It's only tested that the place is brought up to date and stored in time, that all that was noted goes into the link and the scrapbook, and that a reload, the history and the buttons work as described. It's also only tested that playing back paints the same marks. For later versions, 33 afternoons are pinned to a hash of their marks.

### A page leaves the scrapbook only when it's removed

The scrapbook gets a page for each afternoon that's played through to dinner, newest first and never twice. A page that's removed stays out until that afternoon is played through again. Pages that can't be read go at the back, and can still be opened if only the picture is lost.

It's proved that nothing that's stored is deleted unless the viewer has just said yes to a question, and that a new page is only written where no readable page was found. Nothing else writes to storage, except to save a tab's place.

It's only tested that saving a tab's place never overwrites a page, that only the page that was asked about goes, that each dinner gets a page in the right order, and that two tabs keep each other's.

## Limits

- **Scooters may overlap each other and the cones.** Only the middle of the back axle keeps out of a cone, so a cone on the plate has somebody's basket under it about 6% of the time. Scooters lean away from each other, but in mid-afternoon 10 to 20 of them are overlapping.
- **Cones can do a little more harm than the tests allow.** All twelve may stand on the peas, which are then rougher, though still peas. As few as 57% have been close to their colour, against about 76% with no cones.
- **Dinner may take five minutes** if a cone is moved beside the slowest rider on every tick. It takes 272 seconds on seed 6.
- **An afternoon is brought back by riding it again,** which takes about ten seconds for a finished one on our test machine. Meanwhile the page shows a progress bar, and no village.
- **A link or page doesn't say which version made it.** If that version didn't seat friends together, they sit together anyway and the shine waits for them, so a late cheer or cone can make the shine's strides slightly different.
- **The scrapbook has room for about 130 pages** in Chromium, or fewer if they have thousands of cones and cheers. It's in the browser's local storage, so clearing the site's data empties it. Its pictures come from the riders' coarse copy of the paint, and are too small to show treads.
- **A seed that isn't a whole number from 0 to 4,294,967,295 starts seed 0.**
- **In any short window, a long story may scroll** within its card. What the rider is doing stays in sight, with the buttons.
- **On an upright phone,** the controls for a replay or a dinner take the place of the menu's second line.
- **On a 568x320 touch screen,** zooming in after dinner pushes the top 8 pixels of Rewind out of the window.
- **On a very busy page,** the scrapbook's question may let a stray second press through.
- **The frame rate on a real GPU hasn't been measured,** since the page's tests run on a software one, in Chromium.

## The code

It's all in site/src.

- rules/ has the proved rules, in whole numbers. The claims in ride/, wishes.stet and commentary.stet tie them to the riders and the viewer.
- still_life/ composes the study, which is never drawn.
- ride/ moves the riders. Start with afternoon.stet. Each rider tries a few strokes in their own style, and skids along whichever brings the paint nearest to the study, so they mend each other's accidents.
- draw/ has the shaders. There are no images, and each frame draws the marks and the ruts afresh from their lists. The two share band.stet and batches.stet.
- diary.stet is what the viewer did, day.stet plays it back, and link.stet writes it as text. visit.stet keeps the tab's place, and scrapbook.stet stores the pages that album.stet shows.
- app.stet is the page, and stage.stet is its canvas with what lies over it. notice.stet chooses the message to show, and presses.stet drops a stray second press.
- show.stet runs the afternoon a frame at a time, and screen.stet finds a GPU and draws it. camera.stet works out each view, and looking.stet knows whether the viewer is steering, riding along or neither.

These .tests files have each rule's tests. They share playing.tests, which plays an afternoon, and tabs.tests, which works the page. To run one, give its path, as in `stet test site/src/ride/sketch.tests`.

| Rule | Tests |
|-|-|
| Marks and ruts | rules/wheel, ride/scooter, ride/ruts, draw/ruts |
| Tables, friends and the shine | rules/seating, ride/afternoon, ride/friends, ride/routes, commentary, card |
| Cones and the meal | ride/meal, ride/sketch, ride/detour, taps, notice |
| All of those, whatever the viewer does | ride/mischief |
| Looking around | looking, riding_along, camera, framing, layout |
| A double press | presses |
| Bringing back and replaying | day, link, visit, keepsakes, ride/pinned |
| The scrapbook | scrapbook |
| The rest of the page | app, controls, screen |

The page uses Stet's look, dialogs, icons, extra/gestures and extra/zoomable's buttons. It leaves out these parts:
- `Zoomable` itself would enlarge the canvas's pixels, where the camera redraws them sharply.
- widgets/shortcuts isn't needed, since extra/gestures already has the keys for the view.
- Toasts pile up, could cover a followed rider, and have no room between the controls on a small phone.
- The router takes two entries in the history with one address for the same one, but two afternoons can share a seed.
- `storage.records` would show a scrapbook page that the browser had refused to store.
