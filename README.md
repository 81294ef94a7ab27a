# Tyre Tracks to Dinner

At four o'clock the diner flips its sign, and 240 retirees race their scooters through the flowerbeds and onto the car park. Their skids make a chalk sketch, and then an old-master still life of today's special. After about three and a half minutes, the slowest of them adds the shine on the cherry. It's written in Stet, and needs a browser that has WebGPU.

    stet run    # serves it at http://127.0.0.1:8080
    stet prove --thorough && stet test --thorough --scripts

- **Drop cones.** Tap the car park, and the detours leave a swirl. Tap a cone to pick it up.
- **Pick a rider** to meet them, cheer them on, ride along, or see which tracks are theirs. Each of the eight ways of driving has its own paintwork. The slowest rider has a blue balloon.
- **Drag, pinch or scroll** to look at the treads. On the canvas, the arrow keys, +, - and 0 do the same, and Enter taps the middle.
- **Rewind** the finished picture to its sketch, or go on to **Tomorrow**. The seed in the address, as in `/?seed=1`, chooses the riders and one of 36 menus.

## The rules

**Every mark comes from a wheel that rolled there, in a colour that it drove through.** A tread fills in a bed, holds its colour while it rolls freely, and gives it up under braking.
- Proved: on any journey, each mark runs from where the wheel was to where it now is, and has the colour of a bed that the wheel has already been in. A loaded wheel always marks as it skids, and each mark uses up some of its load. No two beds overlap, and none is on the car park. Only rules/wheel.stet can make a mark.
- Checked on every call: a wheel moves less than three metres at a time.
- Only tested: that the wheels stay with their scooters, and that the marks and the beds are drawn in the right places and colours. The shaders add the tread's pattern and the wet sheen.

**Everybody gets a table.**
- Proved: every rider who asks for a seat gets one, no two share a seat, and nobody is moved.
- Only tested: that they all do ask and drive there, even while cones are being dropped on them, and that the slowest rider's shine is the last mark.

**The meal stays recognisable despite the cones.**
- Proved: there are at most twelve cones, all on the car park, and each is at least six metres from the others and from the spot that's given as the cherry's. A cone is refused only if it would break one of those limits.
- Only tested: that scooters go round cones, and that the meal survives. On eight afternoons, with twelve cones either on the main course or moved about at random, over 65% of the food ends up close to its intended colour. That's measured on the riders' coarse copy of the paint, and not on the screen.

Scooters lean away from each other, but they can overlap. The page's tests run on a software GPU, so its frame rate on a real one hasn't been measured.

## The code

It's all in site/src.

- rules/ has the proved rules, in whole numbers.
- still_life/ composes the *study*: the dinner that the riders have in mind, which is never drawn.
- ride/ moves the riders. Start with afternoon.stet. Each rider tries a few strokes in their own style, and skids along whichever brings the paint nearest to the study, so they mend each other's accidents.
- draw/ has the shaders. There are no images, and each frame draws the painting afresh from the list of marks.
- app.stet is the page, and show.stet runs it. app.tests looks at its pixels.

The page uses Stet's look, toasts, icons, extra/gestures and extra/zoomable's buttons. It leaves out `Zoomable` itself, which would enlarge the canvas's pixels where the camera redraws them sharply, and widgets/shortcuts, since extra/gestures already has the keys for the view.
