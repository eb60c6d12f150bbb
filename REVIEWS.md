# Reviews

## 2027-01-09, at c8fb3c5

Two bugs were found, both on players' sites. No lost data, panic or wrong star was found. "A new site" below is "Make a site" from two bare floors.

### Bugs

**1. A girder can't be dragged to a pivot if it reaches across a hoist's track.**

- *Input.* On a new site, add a pivot, which comes at 10 m across and 5 m up. Add a hoist, and set its Across to 12 and its Start to 4. Add two girders, of 5 m. Under Plan, hang B at "Hoist 2 at 3.5 m" from the list. Then drag A from the yard by its middle, and let go right on the pivot.
- *Right answer.* A hangs at "Pivot 1 at 2.5 m". README says to drag a girder to a pivot, this one is free, and the list hangs it there without complaint.
- *What it did.* A stays in the yard, and the page says "Another girder is hanging there." It did so at all six heights tried, from 4.7 to 5.3 m.
- *With the hoist free,* the girder goes to the wrong place instead. Let go 5 cm above the pivot, it hangs at "Hoist 2 at 4.5 m", a meter lower. If it's hung on the pivot from the list, and then slid half a meter to the right and 10 cm up, it jumps to "Hoist 2 at 4.0 m". A pivot and a hoist that are left where they're added do the same. On the nine, it happened only to a girder that was held 30 cm below its pivot, on nights 6 and 9.

**2. He can fall from below the net, and then lies below the ground.** Only the picture is wrong.

- *Input.* On a new site, set Floor 1's Height to 2.1. Add a pivot at 6.15 m across and 2 m up, and a girder of 5 m. Hang it at "Pivot at 0.0 m", and let him walk.
- *Right answer.* He comes down into the net from above, and stays above the ground. SPEC.md has a misstep land him in the safety net, and README says that a fall always ends there.
- *What it did.* The girder's end rests on the ground, so he walks down past the net, which is 0.9 m up. At 7.3 s he steps off 0.2 m above the ground, and the verdict is "Into the net". He's then drawn lying below the ground's line, with the net pulled down after him. He fell from below the net on 74 of 8,000 drawn sites.

### For the owner to decide

- **Should the whole site fit a phone that's held sideways?** README says that it doesn't. At 800 by 390, "Let him walk" leaves the top fifth off the screen, and shows the yard. So on night 4 he sets out with only his legs in sight.
- **Should a wall that misses his hands stop him?** Only a wall at 1.20 m above his foot does. On a level floor, he walks through one that stands 1.15 m high, and puts his head through one that starts 1.25 m up, and wins.
- **Should he get into bed from a girder that lies on its floor?** On a new site, stretch Floor 2's left end to 6 m, add a hoist at 17 m across and 5.5 m up, and hang a girder of 5 m by its middle. He walks right through his bed, 20 cm above its floor, and off the site. The verdict says only that there was nothing ahead of him.
- **Should he stay in the picture on a high site?** On a new site, raise Floor 1 to 8 m, and add a pivot at 6.15 m across and 7.9 m up. Hang a girder of 8 m by its left end, with a counterweight of 20 bricks from "A at 4.5 m". He walks up into the crane, until only his legs show. The slow replay does follow him.
- **Should he always cross between floors that are 0.70 m apart?** On a new site with Floor 2's left end at 6.70 m, he does with the door at 2.00 m. With the door at 2.05 m he falls, with a gap of 0.71 m, since his last pace ends a centimeter short of the edge.
- **Should an empty foreman's plan count as borrowed?** On a received night that's won with nothing hung, "Use the foreman's plan" and a walk earn the star.

### What was tried

- In Chromium: 700 random steps in two tabs on nights 8 and 9, with changes, Undo, Redo, Clear, borrowing, reloads, "Put aside" and "Bring back". All 71 plans that were brought back were as they had been put aside, and the other night's plan never changed.
- Also there: double clicks, full storage, blank, huge and half-typed fields, odd titles sent by link, a damaged link, the same link twice, and enlarging and turning a phone around a walk.
- On 8,000 drawn sites and plans: putting the plan aside, saving it and reading it back, playing the night, and laying out its verdict and replay. Every plan came back whole, and nothing panicked.
- A search for slow rigs, with four girders wedged together while he paces. The worst night took 1.7 s to work out in a native build, and a page test that plays it took 12 s. The longest step found, in which the girder moved away, was 0.78 m.
- Not tried: other browsers, a real touch screen, and the sound.
