# Reviews

## 2027-01-09, at c8fb3c5

Two bugs were found, both on players' sites. No lost data, panic or wrong star was found. "A new site" below is "Make a site" from two bare floors.

### Bugs

**1. A girder can't be dragged to a pivot if it reaches across a hoist's track.**

- *Input.* On a new site, add a pivot, which comes at 10 m across and 5 m up. Add a hoist, and set its Across to 12 and its Start to 4. Add two girders, of 5 m. Under Plan, hang B at "Hoist 2 at 3.5 m" from the list. Then drag A from the yard by its middle, and let go right on the pivot.
- *Right answer.* A hangs at "Pivot 1 at 2.5 m". README says to drag a girder to a pivot, this one is free, and the list hangs it there without complaint.
- *What it did.* A stays in the yard, and the page says "Another girder is hanging there." It did so at all six heights tried, from 4.7 to 5.3 m.
- *With the hoist free,* the girder goes to the wrong place instead. Let go 5 cm above the pivot, it hangs at "Hoist 2 at 4.5 m", a meter lower. If it's hung on the pivot from the list, and then slid half a meter to the right and 10 cm up, it jumps to "Hoist 2 at 4.0 m". A pivot and a hoist that are left where they're added do the same. On the nine, it happened only to a girder that was held 30 cm below its pivot, on nights 6 and 9.

**2. He can fall from below the net, and then lies below the ground.** Only the picture is wrong.

- *Input.* On a new site, set Floor 1's Height to 2.1. Add a pivot at 6.15 m across and 2 m up, and a girder of 5 m. Hang it at "Pivot at 0.0 m", and let him walk.
- *Right answer.* He comes down into the net from above, and stays above the ground. SPEC.md has a misstep land him in the safety net, and README says that a fall always ends there.
- *What it did.* The girder's end rests on the ground, so he walks down past the net, which is 0.9 m up. At 7.3 s he steps off 0.2 m above the ground, and the verdict is "Into the net". He's then drawn lying below the ground's line, with the net pulled down after him. He fell from below the net on 74 of 8,000 drawn sites.

### For the owner to decide

- **Should the whole site fit a phone that's held sideways?** README says that it doesn't. At 800 by 390, "Let him walk" leaves the top fifth off the screen, and shows the yard. So on night 4 he sets out with only his legs in sight.
- **Should a wall that misses his hands stop him?** Only a wall at 1.20 m above his foot does. On a level floor, he walks through one that stands 1.15 m high, and puts his head through one that starts 1.25 m up, and wins.
- **Should he get into bed from a girder that lies on its floor?** On a new site, stretch Floor 2's left end to 6 m, add a hoist at 17 m across and 5.5 m up, and hang a girder of 5 m by its middle. He walks right through his bed, 20 cm above its floor, and off the site. The verdict says only that there was nothing ahead of him.
- **Should he stay in the picture on a high site?** On a new site, raise Floor 1 to 8 m, and add a pivot at 6.15 m across and 7.9 m up. Hang a girder of 8 m by its left end, with a counterweight of 20 bricks from "A at 4.5 m". He walks up into the crane, until only his legs show. The slow replay does follow him.
- **Should he always cross between floors that are 0.70 m apart?** On a new site with Floor 2's left end at 6.70 m, he does with the door at 2.00 m. With the door at 2.05 m he falls, with a gap of 0.71 m, since his last pace ends a centimeter short of the edge.
- **Should an empty foreman's plan count as borrowed?** On a received night that's won with nothing hung, "Use the foreman's plan" and a walk earn the star.

### What was tried

- In Chromium: 700 random steps in two tabs on nights 8 and 9, with changes, Undo, Redo, Clear, borrowing, reloads, "Put aside" and "Bring back". All 71 plans that were brought back were as they had been put aside, and the other night's plan never changed.
- Also there: double clicks, full storage, blank, huge and half-typed fields, odd titles sent by link, a damaged link, the same link twice, and enlarging and turning a phone around a walk.
- On 8,000 drawn sites and plans: putting the plan aside, saving it and reading it back, playing the night, and laying out its verdict and replay. Every plan came back whole, and nothing panicked.
- A search for slow rigs, with four girders wedged together while he paces. The worst night took 1.7 s to work out in a native build, and a page test that plays it took 12 s. The longest step found, in which the girder moved away, was 0.78 m.
- Not tried: other browsers, a real touch screen, and the sound.

## 2027-01-09, at 85f5cd1

This looked where the review above didn't. The code is the same, so that review's findings still stand. Two more bugs were found, both small, and both in the fields under Site. No lost data, panic or wrong star was found.

### Bugs

**1. A typed change is refused without its reason, if the next thing is a click and not Enter.**

- *Input.* On a new site, type 25 in Bricks, and click Plan.
- *Right answer.* The page says "A delivery has 0 to 20 bricks.", for long enough to be read. README says that a change that breaks a limit "is refused with its reason".
- *What it did.* The pile has 0 bricks, and nothing says why. The reason showed only while the mouse button was down, and for about 10 ms after a tap.
- *The same happens* with "+ Girder", "+ Pivot", "Let him walk", or a piece on the canvas. Type a title of 42 characters and click "+ Pivot", and it's "My site" again without a word. Type 5.95 for Floor 2's left end and click "Let him walk", and he falls at the old gap of 8.00 m.

**2. A click is lost if it follows typing that moves the panel.**

- *Input.* On a new site, type "The long way round to a good sleep" in Title, and click "+ Wall".
- *Right answer.* The title changes, and a wall is added.
- *What it did.* The title changed, and no wall was added. The heading grew to two lines during the press, and the button moved away. It did so by mouse at 1,280 by 800, and by touch at 390 by 800.
- *While Share's link is showing,* even a short title does it, and so does Height, Bricks or a girder's length. Presses on "+ Hoist", "+ Pivot", "+ Girder", "Remove girder A" and Plan were all lost that way. None went to the wrong button.

### For the owner to decide

- **Should he climb through the middle of a solid floor?** On a new site, set Floor 2's Height to 7.5 and its left end to 3. Add a pivot at 6.15 m across and 4.9 m up. Hang a girder of 6 m by its left end, with a counterweight of 12 bricks from "A at 6.0 m". It makes a ramp up to the floor's underside. He walks up it, comes out on top some 7 m from the floor's nearest edge, and wins in 12.5 s. README's rules allow it, but seeming to fall through a floor was once called a fault.
- **Is a step of 1.10 m too long?** His stride is 0.70 m, and the longest that README mentions is 0.87 m. Have floors from 0 to 3.75 m at 6.2 m up, and from 16.8 to 20 m at 4.1 m up, with the door at 2 m. Add a pivot at 10.3 m across and 5.2 m up, and a hoist at 17.35 m across that starts at 5 m and travels from 2 to 8 m. Hang a girder of 7 m at "Pivot 1 at 6.0 m" and one of 8 m at "Hoist 2 at 5.5 m". Tie "B at 8.0 m" to "A at 1.5 m", and hang an empty bucket at "A at 2.5 m". B sinks as he steps to it, and at 8.2 s he lands 1.10 m from where he took off. On another site he landed 12 cm off a girder's end.
- **Should a pinch empty your hand?** On night 2 on a phone, hang A, tie the rope's first end to it, and pinch to enlarge the whole site. The rope goes back to the yard. It stays in the hand if the site is enlarged by the + button, or was enlarged already.

### What was tried

All of this but the searches was on the release build in Chromium, with its own mouse, key and touch events.

- Fingers: dragging, tapping, long presses, pinching, and dragging off the canvas. Screens from 320 to 1,366 pixels wide.
- Leaving a field by clicking elsewhere, a decimal comma, half a brick, the arrow keys in fields and lists, Ctrl+Z after Clear, and Ctrl+Z and Escape in a dialog.
- A tab that was frozen, or left and returned to by Back, while another changed its plan. Storage that's blocked, or cleared by another tab.
- Links with stray or escaped characters, huge numbers, deep nesting and 60,000 changes, and one that's opened over a dialog. Each was opened, or refused with a sentence.
- 200 links in a row, and 300 sites beside 146 received nights. The list kept its order, and a click took about 0.1 s.
- 4,280 crowded rigs, of which the slowest took 0.1 s to show with its ghosts.
- The sound's notes start with his walk, and muting or skipping stops them.
- Searches in native code, for long steps, landings off a girder, and passing through a wall or a floor: 45,000 plans on the nine, and more on drawn sites. The nine kept within README's figures. Night 8 can be won with 4 bricks, one fewer than the foreman's.
- Not tried: other browsers, a physical touch screen, a screen reader, and listening to the sound.
