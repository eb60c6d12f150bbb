# Girders for a Sleepwalker

This is a puzzle game that runs in a browser. A man in pajamas strolls across a building site, fast asleep, and you have to get him to his bed. You have no motors, so you hang girders, ropes and buckets of bricks until his own weight swings each girder into place. If he lands in the safety net, a slow replay shows every balance changing and measures the gap. There are nine nights to solve, and you can make more and send them to friends.

After a first game come [the rules](#the-rules), [what's proved](#whats-proved), [what's only tested](#whats-only-tested) and [the code](#the-code).

## Running it

You need Stet, whose pages are experimental. Run the first of these in this folder, and open http://127.0.0.1:8080.

    stet run --watch                 # serves the game
    stet release                     # writes it to site/dist, for any static host
    stet prove --thorough            # proves the claims
    stet test --thorough --scripts   # runs the tests

## A first game

On night 1, his door is on the left, and his bed is on a lower floor across a gap.

1. In the list beside the site, change girder A from "In the yard" to "Pivot at 2.0 m". It now hangs by the hole that's 2 m from its left end. A dashed ghost shows where it will come to rest, which is with its long end down.
2. Press **+ Bucket**. The bucket hangs at "A at 0.0 m", which is the short end.
3. Press the bucket's **+** until it holds 13 bricks, and press **Let him walk**. The bucket is so heavy that he hardly tips the girder, and he walks off its end into the net. The verdict says that the gap was 1.64 m, and that his stride is 0.70 m.
4. Press **Back to the plan**, press **−** until the bucket holds 3 bricks, and let him walk again. The girder stays level until he has passed the pivot, and then lowers him to the far floor. He crosses in 11.2 s, and you earn the night's star.

**Next night** takes you on. If you get stuck, **Ask the foreman** has a hint.

## The rules

### Making a plan

- Drag a **girder** from the yard to a pivot, where it turns, or to a hoist, where it slides up and down.
- Hang a **bucket** from any hole, and press + and − to fill it. Each brick is always in one bucket or in the pile.
- Tie a **rope** to a hole. It runs over the crane's pulleys to a hole in another girder, or to a counterweight if you put its other end in the open.
- Drop a part in the yard to take it down. Two clicks do the same as a drag, and Escape or a right click empties your hand. The list beside the site does all of this from the keyboard.
- Where parts overlap, a press goes to the button that shows there, and otherwise to the nearest part.
- **Undo**, or Ctrl+Z, goes back up to 200 steps. It's forgotten on a reload or on another night, so a plan that was replaced is then gone, unless it was put aside.

**Where a dragged girder goes.** A girder reaches across a pivot or a hoist that's within 30 cm of its height and no more than 10 cm past its end holes, counting a hoist where it starts. If it already hangs on one of those, it stays on that one. Otherwise it goes to the free one that's nearest the pointer. If there's none, it tries whichever is nearest one of its holes, within 1.2 m, and anywhere along a hoist's track will do for that. If it doesn't fit on the one that's picked, it's refused, and no other is tried.

**Crowded buckets.** A bucket that would crowd an earlier one hangs below it on a line, with its own − and +. If that would put it in the ground, its line leads aside. Neither changes how it pulls, and once things move, one bucket may still pass in front of another. A bucket at the very side of a site has a button off the canvas, and is filled from the list.

### How he walks

- He sets out from his door, and wins when he comes to his bed on the bed's own floor. If he's still walking after 90 seconds, the alarm clock rings.
- He goes exactly 2 cm across in every tick, which is a sixtieth of a second.
- He turns around if and only if his hands meet a wall. They reach 0.60 m ahead of him, at 1.20 m above his foot. He walks in front of anything that isn't a wall.
- A foothold is any point on top of a floor, or of a girder that slopes by no more than 3 in 5. He slips on a steeper one, and steps up onto a girder that lies over his path.
- He steps across only to a foothold that's ahead of him and within his stride of 0.70 m. That's measured in a straight line from his foot as the step begins, so a drop or a rise counts. He then finishes the step even if the girder moves, or retraces it if a wall turns him.
- He falls only if what he's on ends or is too steep, and no foothold that's at least 2 cm ahead is within his stride. The gap goes from his foot to the nearest such foothold, and is rounded up to a centimeter.
- Once he turns at the same wall a second time, the page says that he's pacing. It shows the rest four times as fast, however it ends, though a slow replay is still slow.

### How the girders move

- They move solely by gravity, ropes and contact. Pivots and hoists have friction, and a pivot has a stop at 38 degrees. A rope is tied so that it's just taut while the girders are as the plan shows them.
- Girders hit floors, walls, props, the ground and each other. Buckets and ropes hang clear of all those, except that a counterweight stops at the ground and at its pulley. A contact is foreseen by one tick, so a fast end can be slowed by a corner that it then misses by about a centimeter.
- The girders have up to a minute to settle before he sets out, which is shown in one second. About one random plan in 300 is still creeping then, and its ghost shows where it is as he sets out.

### Falls and the replay

- A fall always ends in the net, since he topples off the front of the site, and is drawn nearer as he does. If he goes by a floor or a girder that was too far to step down to, an arrow and a note show that, and the verdict says so.
- From less than 1.15 m up he can't drop into the net, so he tips back into it as if it were a hammock. Only the picture differs, and the verdict and the sound go by a drop.
- A replay stops at the misstep. If he tipped back, its last picture shows him lying on the net, with a faint figure where he stepped off.
- A replay's figures are the forces that really move the girders, though the push of a floor, a prop or a stop isn't shown.
- A replay keeps him, both ends of the gap, and every gauge, rope's figure and bucket in the picture, and closes in only as far as that allows. A gauge or a label that would cover a bucket, another figure or the misstep moves aside, and the lines of the gap and the stride pass behind it.

### Ticks, stars and borrowing

A win earns a tick, or a star if the plan is your own and uses no more bricks than the foreman's. A star is never taken away.

After **Use the foreman's plan**, the plan is borrowed until no girder is hung, whether by Clear or by hand. It stays so through changes, reloads and other tabs, and Undo, Redo and Bring back restore a plan as borrowed or not, just as it was. The same plan built by hand is your own, and so is a saved plan that doesn't say whose it is. It's accepted that a foreman's plan that hangs nothing isn't borrowed, and so can earn the star.

### Keeping plans

- Plans, copies, ticks, stars and sites are kept in the browser, and are the same in every tab. Undo can take back another tab's change, and a tab that's showing a walk catches up afterward.
- **Put aside** keeps a copy of the plan, once a girder is hung. Each of the nine and each received night has room for one copy, and only putting another aside alters it.
- **Bring back** replaces the whole plan with the copy. That's one step for Undo, unless the plan is already the same, and putting it aside is none.

### Seeing the site

- You can enlarge the site up to four times, with the buttons above it, a pinch, Ctrl and the wheel, or + and − while it has the focus. Move around it with two fingers, the wheel or the arrow keys, or by dragging where there's nothing to pick up. That changes nothing in the plan. To carry a part a long way, tap it, move around, and tap where it goes.
- **Let him walk** shows the whole site, and scrolls to it if it's off the screen. You can enlarge it again while you watch, and going back to the plan restores the view that you had there.
- On a phone that's held sideways, a walk or a replay fits one screen, with its buttons, slider and verdict beside the picture. That's any window that's wider than it's high, and under 1,152 by 512 pixels. The plan keeps its larger picture, which may be taller than the screen, and going back to it scrolls to "Let him walk".

### Making a site

**Make a site** starts from two bare floors, or from a copy of any site and its delivery, with an empty plan. Add, move, resize and remove pieces under **Site**, by dragging them or in the fields. Then plan under **Plan**, and let him walk as on any night. Your own sites earn no ticks or stars, and are listed under **Sites** until you delete them.

A site has these limits:

- Its title has 1 to 40 Unicode code points, not counting spaces at its ends.
- It has at most 6 floors, 4 walls, 4 props, and 4 pivots and hoists together.
- Pieces are on a 5 cm grid, within its width, and at heights from 2 to 8 m, though a wall's top may reach 9. A dragged piece stops at the site's sides.
- Floors and props are at least 0.5 m wide, and walls are at least 2 m tall. Walls are 0.5 m thick, floors 0.3 m and props 0.25 m. Only floors are kept from overlapping, and a hoist starts within its travel.
- The door and the bed each stand on a floor, at least 1 m from its ends. On one floor, they're at least 2 m apart.
- The delivery has at most 4 girders of 2 to 8 whole meters, 4 buckets, 3 ropes and 20 bricks.

A change that breaks a limit, or withdraws parts that the plan is using, is refused with its reason. Otherwise the plan stays, and one Undo restores the site, the plan and whether it can be shared.

- The door and the bed move with their floor, and stay where they are when it's stretched.
- A girder moves with its pivot or hoist. One that loses its support or no longer fits is taken down, with its buckets and ropes. If two collide, the one that changed goes.
- A girder that's shortened keeps its left end's holes. It's taken down if that cuts off the hole that it hangs by, and otherwise the change is refused if it cuts off one with a bucket or a rope.
- Removing a girder, a pivot or a hoist renames the later ones.

**Typed entries.** What's typed in a field is taken by Enter, or by whatever you click next, before that click does its own work. So a click on Undo takes the entry back, and one on Redo says that there's nothing left to redo. A length goes to the nearest 5 cm. If the entry is refused, or is blank or not a number, the reason stays until the next click or key after that. Scrolling and typing a correction don't count.

### Sharing a site

- **Share** shows and copies a link, once you've won on the site as it stands. The link holds the whole night, so it needs no server and never changes. Your win with the fewest bricks, the earliest on a tie, is its foreman's plan.
- Changing anything in the site but its title calls for a new win. So does changing it back by hand, though Undo brings the old win back. Undoing a step of the plan never undoes a win.
- Opening a link adds a received night to the list, with an empty plan and no hint. Borrowing, ticks and stars work as on the nine. It can be copied, but not edited or deleted, since its link always has to return to its plan and award.
- A link with the same site and foreman's plan as a received night returns to that night, which keeps the title that it first came with. Any other makes a new night, even if it has the same pieces or parts in another order.
- A link that can't be read, breaks a limit, or has a plan that can't be built or doesn't win is refused, and nothing is saved. So a received night can be won with the bricks that its star allows. Browsers may round sines differently, so a win by a hair could be refused in another one.

## Accepted limits

- He walks through a wall that's wholly above or below his hands.
- He walks past his bed if he's on a girder that lies over its floor.
- He can climb through a floor, if a girder leads up to its underside.
- He can land 1.10 m from where he took off, on a girder that moves as he steps to it. On the nine, some wins have steps of 0.87 m, and he can land 4 cm off a girder. Keep a new site's walls away from its gaps, since a step that a wall turns back can end well clear of the girder that he left.
- He can miss a gap of 0.70 m, if his last pace ends a centimeter short of the edge.
- He can leave the top of the picture on a high site, though the slow replay follows him.
- His cap's tassel can dip below the ground's line as he bounces.
- A pinch can empty your hand.

## What's proved

The proofs hold for every input. They cover the game's rules, and not the page that uses them.

- **His walk.** In every tick of any night that's played to its end, he keeps [the rules](#how-he-walks) for his pace, turning, stepping across and falling, and the gap is measured as they say. He starts at his door, wins only at his bed, and the alarm never rings early. A foothold is there as he begins a step, but nothing is proved about where its girder is when he lands.
- **Bricks and parts.** The buckets and the pile always add up to what was delivered, even in a saved plan. No plan uses more parts than it was given or alters its delivery, and every bucket and rope is on a girder that's hung. A change moves no bricks but those of the buckets that it fills or takes down, and a refused change leaves the plan as it was. A bucket can be filled whenever the pile has the bricks.
- **Forces.** The force that's worked out for a rope or a contact is never negative, and no weight, rope or hanger changes in the night.
- **Stars.** A borrowed plan stays so through every change that leaves a girder hung. A win earns a star if and only if its plan isn't borrowed and has few enough bricks. Neither a win nor saving a plan takes a star away.
- **Copies.** A copy gives back the very plan that was put aside, and is borrowed if and only if that was.
- **Your sites.** None ever breaks the limits, and a site that keeps them passes the check. Its plan is always a plan for the site as it stands, and a bucket keeps its hole and its bricks if and only if its girder is still hung.
- **The win that's shared.** Changing the site drops it, and changing the title or the plan keeps it. Another win replaces it if and only if that was on the same site and used fewer bricks.
- **Links.** No link is accepted unless its site keeps the limits and its foreman's plan wins. That's because the plan is played out as a check each time that a link is opened.
- **Other nights.** A received night is never altered or removed, and a new site gets a number that no other has. Saving or deleting a site leaves the other sites as they were. Saving a plan leaves every other night's plan, and all ticks and stars. Putting one aside leaves every other night's copy, and a win leaves every other night's tick or star.

## What's only tested

- **The page.** Only tests, which drag the parts and read back figures and pixels, show that the buttons, drags and Undo act on the right plan and night, that no two nights are saved under one name, and that what's saved comes back after a reload or in another tab. They try eight sizes of sideways phone, and thirteen kinds of click after good entries and bad.
- **His walk.** The proofs take the floors, walls and girders as the game has worked them out, in millimeters. Working those out is only tested, and so is his stepping up onto a girder.
- **Plans.** Tests cover where a part may go, where a dragged girder goes among drawn pivots and hoists, and that buckets and their buttons keep apart. They also win every night with the foreman's plan.
- **Stars and copies.** It's only tested that a star allows the foreman's number of bricks, and that Clear, Undo and Redo leave a copy alone.
- **Your sites.** Tests cover what counts as a title, that a change within the limits is accepted and does what was asked, that the right girders come down, that ropes stay tied, that the door and the bed move with their floors, and that saving keeps the best win.
- **Links.** It's only tested that a good link is accepted, and arrives as it was sent.
- **Falls and the replay.** Tests hold the film to the recording. On drawn plans they check the replay's layout, that the verdict names whatever he falls past, and that he ends on top of the net with neither it nor his feet below the ground.
- **How the girders move, and the replay's figures.** Thirty-nine plans are held to a recorded moment and gap, and some figures are worked out by hand. The rest is left to an audit.

The audit works out the weights and clearances for itself. It follows every tick of the foreman's nine nights, of drawn plans and of 100 drawn sites that a player could make, and checks these things:

- Any force or movement that gravity and friction don't explain has a taut rope or a contact that acts that way. The push of a fixed thing is checked only by this and by the next.
- The rig doesn't gain a joule of energy, apart from what he brings by walking on it.
- No rope stretches, and nothing sinks into anything, by 5 mm.
- Each side of a balance is that girder's weights and the pulls that its ropes show, and is more only where another girder bears on it.
- A girder that's clear of fixed things moves just as its balance drives it, apart from taking up a hair of stretch. On a player's site it may be 2 mm out in a tick when a body is caught between two things, since the game stops short of the exact forces there.
- Each rope pulls just hard enough to stay taut. That isn't checked while something is on the move within 5 mm of a fixed thing, or while two girders are joined twice and could jam.

The tests draw only a few hundred plans, so after a change to machine.stet or constraints.stet, run `stet test site/src/rules --for 10m`.

The game has been tried only in Chromium, with emulated touch. Nobody has listened to the sound, and only its timing is tested.

## The code

**site/src/rules** has no vars or views.

- levels.stet has the nine nights. plan.stet and change.stet keep a plan's rules, design.stet says whose it is, and hand.stet says what the pointer does to it.
- walker.stet moves him, and machine.stet moves the girders within constraints.stet. night.stet records all that, film.stet and fall.stet turn it into pictures, and replay.stet and framing.stet lay out the replay.
- blueprint.stet has a player's site, and its parts in blueprint/ check its limits, make it playable and outline its pieces. revision.stet changes one, refit.stet carries its plan over, and project.stet keeps those with the best win.
- letter.stet is a link's format, which must stay readable. shelf.stet and drawer.stet are the sites and copies that are saved.

**site/src** has the page, which starts in app.stet, and **site/src/paint** draws on its canvas. These hold its state, and the files beside them have the views, the words and the sound.

- workshop.stet has the open night or site, and Undo. library.stet and progress.stet save them.
- handling.stet is the player's hand, which carries a part in carrying.stet or drags a piece in dragging.stet.
- drawing_board.stet has the chosen piece, typing.stet takes entries, and refusals.stet says which reasons show and for how long.
- projector.stet shows a night, and viewfinder.stet enlarges the site.

A file's tests are beside it under the same name, and they share helpers.tests and rules/samples.tests. conduct.stet and bylaws.stet state his rules and a site's limits for the proofs, and audit.tests and geometry.tests are the tests' own physics. They repeat the code's numbers on purpose, so don't merge them with it.

The page uses Stet's look, icons, shortcuts, undo, dialogs, tabs and gestures, and extra/zoomable's rules and buttons. It leaves out extra/zoomable's frame, whose drags would compete with dragging parts. It leaves out extra/data_table, since the parts are a few rows of unlike controls and the list of sites is only names. The night buttons aren't tabs, since they restart a game and don't switch panels. Refusals go in the line of advice under the site, and in a note at the top of the screen when that line can't show them. They aren't toasts, which would cover the controls, and which go by a timer or their own button and not by the player's next click.
