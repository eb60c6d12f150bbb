# Girders for a Sleepwalker

A puzzle in nine nights, and in any more that you make or are sent. A man in pajamas strolls across a building site, and you have no motors. Hang girders, ropes and buckets of bricks so that his own weight swings each girder into place, and he reaches his bed. If he lands in the net, a slow replay shows every balance changing and measures the gap.

    stet run --watch    # serves it at http://127.0.0.1:8080
    stet release        # writes the site to site/dist

It's written in Stet, whose pages are experimental. It has been tried only in Chromium.

## How to play

- Drag a **girder** from the yard to a pivot, where it turns, or to a hoist, where it slides up and down. A dashed ghost shows where it will come to rest.
- One rule says where a girder goes. Look first at the pivots and hoists that it reaches across, within 30 cm of its height, counting a hoist where it starts. If it already hangs on one of those, it stays on that one. Otherwise it goes to the free one that's nearest the pointer. If there's none, it tries whichever is nearest one of its holes, within 1.2 m, and anywhere along a hoist's track will do for that.
- Hang a **bucket** from any hole, and press + and − to fill it.
- Tie a **rope** to a hole. It runs over the crane's pulleys to a hole in another girder, or to a counterweight if you put its other end in the open.
- Drop a part in the yard to take it down. Two clicks do the same as a drag, Escape empties your hand, and Ctrl+Z undoes. The list beside the site does all of this from the keyboard.
- Press **Let him walk**. A win earns a tick, or a star if the plan is your own and uses no more bricks than the foreman's. He also has a hint, and a plan that you can borrow. Plans, ticks and stars are kept in the browser.
- **Put aside** keeps a copy of the plan, once a girder is hung, and **Bring back** replaces the whole plan with it. Each of the nine and each received night has room for one copy, which is kept in the browser, the same in every tab. Only putting another aside alters it. Bringing it back is one step for Undo, and putting it aside is none. A copy of a borrowed plan is still borrowed.
- Once he turns at the same wall a second time, the page says that he's pacing, and shows the rest four times as fast.
- **Enlarge the site**, up to four times, with the buttons above it, a pinch, Ctrl and the wheel, or + and − while it has the focus. Move around it with two fingers, the wheel or the arrow keys, or by dragging where there's nothing to pick up. That changes nothing in the plan. To carry a part a long way, tap it, move around, and tap where it goes. **Let him walk** shows the whole site, which can be enlarged again while you watch, and going back to the plan restores the view that you had there.

## Making and sharing a site

- **Make a site** starts from two bare floors, or from a copy of any site and its delivery, with an empty plan. Add, move, resize and remove pieces on a 5 cm grid, by dragging them or in the fields under **Site**. Then plan under **Plan**, and let him walk as on any night. Your own sites earn no ticks or stars. They're listed under **Sites** and kept in the browser, the same in every tab, until you delete them.
- A site has a title of 1 to 40 characters, and at most 6 floors, 4 walls, 4 props, and 4 pivots and hoists together. Pieces stay within its width, at heights from 2 to 8 m, though a wall's top may reach 9. Floors and props are at least 0.5 m wide, and walls at least 2 m tall. Floors don't overlap, and a hoist starts within its travel.
- The door and the bed each stand on a floor, at least 1 m from its ends, and move with it. On one floor, they're at least 2 m apart. The delivery has at most 4 girders of 2 to 8 whole meters, 4 buckets, 3 ropes and 20 bricks.
- A change that breaks a limit, or withdraws parts that the plan is using, is refused with its reason. Otherwise the plan stays, and a girder moves with its pivot or hoist. One that loses its support or no longer fits is taken down, with its buckets and ropes. If two collide, the one that changed goes. One Undo restores the site, the plan and whether it can be shared.
- What's typed in a field is taken by Enter, or by whatever you click next, which still does its own work. If the entry is refused, or is blank or not a number, the reason stays until the next click or key after that. Scrolling and typing a correction don't count.
- **Share** shows and copies a link, once you've won on the site as it stands. Your win with the fewest bricks, the earliest on a tie, is the foreman's plan. Changing anything but the title calls for a new win. The link holds the whole night, so it needs no server and never changes.
- Opening a link adds a received night to the list, with an empty plan and no hint. It can be copied but not edited, and borrowing, ticks and stars work as on the nine. The same link always returns to the same night, and a different site or foreman's plan makes another. A link that can't be read, breaks a limit, or has a plan that can't be built or doesn't win is refused, and nothing is saved.

## The rules

The proofs cover the game's rules, and not the page that uses them. So for every rule below, it's only tested that the buttons, drags and Undo act on the right plan and the right night, that no two nights are saved under one name, and that what's saved comes back after a reload or in another tab.

The proofs about him cover every tick (a sixtieth of a second) of any night that's played to its end. They take the floors, walls and girders as the game has worked them out, in millimeters. Working those out from the site and the plan is only tested.

**He walks from his door to his bed.** It's proved that he sets out from his door, that he wins only at his bed, and that the alarm clock rings only after 90 seconds. He has to be on the bed's own floor, so he walks past the bed if he's on a girder that lies over that.

**He keeps a steady pace, and turns around only at a wall.** It's proved that he goes exactly 2 cm across in every tick, the way he faces, and that he turns if and only if his hands meet a wall. They reach 0.60 m ahead of him, at 1.20 m above his foot. He walks through a wall that's wholly above or below them.

**He steps across only when the next surface is within his stride.** It's proved that:

- A step goes from his foot to a foothold that's ahead of him and within 0.70 m. A foothold is any point on top of a floor, or of a girder that slopes by no more than 3 in 5.
- He finishes a step, or retraces it if a wall turns him. The foothold is there as he begins, but nothing is proved about where its girder is when he lands.
- He falls only if what he's on ends or is too steep, and there's no foothold within his stride that's at least 2 cm ahead.
- The gap at a fall goes from his foot to the nearest foothold that's at least 2 cm ahead, and is rounded up to a centimeter.

It's only tested that he steps up onto a girder that lies over his path.

**Each brick is in one bucket or the pile.** It's proved that the buckets and the pile always add up to what was delivered, that no change to a plan alters the delivery, and that every bucket and rope is on a girder that's hung. A change moves no bricks but those of the buckets that it fills or takes down, and a refused change leaves the plan as it was. Nor can a plan use more girders, buckets or ropes than it was given. That holds for a saved plan too. It's proved that a bucket can be filled whenever the pile has the bricks, but where a part may go is only tested.

**Girders move solely by gravity, ropes and contact.** This is only tested, apart from proofs that the force that's worked out for a rope or a contact is never negative, and that no weight, rope or hanger changes in the night. An audit follows every tick of the foreman's nine nights and of drawn ones, from letting go to the aftermath, and works out the weights and clearances for itself:

- Any force or movement that gravity and friction don't explain needs a taut rope or a contact that acts that way.
- The rig mustn't gain a joule of energy, apart from what he brings by walking on it.
- No rope stretches, and nothing sinks into anything, by 5 mm.

**The replay's figures are the forces that really move the girders.** This is only tested, by the same audit and by figures worked out by hand:

- Each side of a balance is that girder's weights and the pulls that its ropes show, and is more only where another girder bears on it.
- A girder that's clear of fixed things moves just as its balance drives it, apart from taking up a hair of stretch.
- Each rope pulls just hard enough to stay taut. That isn't checked in a tick when something is on the move within 5 mm of a fixed thing, or while two girders are joined twice and could jam.

The push of a floor, a prop or a stop isn't shown, and only its direction and the limit on energy are checked. Thirty-nine plans are held to the moment and the gap that they've always ended with. The gate draws only a few hundred plans, so after a change to machine.stet or constraints.stet, run `stet test site/src/rules --for 10m`.

The gate also audits 100 drawn sites of the kind that a player can make, and 24,000 passed when this was written. On those, a girder's movement may be up to 2 mm from what its figures say in a tick when a body is caught between two things, since the game stops short of the exact forces there.

**A player's site keeps its limits through every change.** It's proved that:

- No site of the player's own ever breaks the limits above, and a site that keeps them passes the check. What counts as a title is only tested.
- Its plan is always a plan for the site as it stands, so all that's proved about bricks holds. A bucket keeps its hole and its bricks if and only if its girder is still hung.
- Changing the site, apart from its title, drops the win that lets it be shared. Changing the title or the plan keeps it. Another win replaces it if and only if that was on the same site and used fewer bricks.

It's only tested that a change within the limits is accepted and does what was asked, that the right girders come down, that ropes stay tied, and that the door and the bed move with their floors. Each change is then saved, and it's only tested that saving keeps the best win.

**Every night that opens from a link can be won, with the bricks that its star allows.** That's checked each time that a link is opened, by playing out its foreman's plan, whose bricks are what a star allows. It's proved that no link is accepted unless that plan wins and the site keeps the limits. That a good link is accepted, and arrives as it was sent, is only tested. Browsers may round sines differently, so a win by a hair could be refused in another one.

**Making a site or opening a link never alters another night.** It's proved that a received night is never altered or removed, that a new site gets a number that no other has, that saving or deleting one site leaves the others as they were, that saving a plan leaves every other night's plan, and that a win leaves every other night's tick or star.

**A plan comes back just as it was put aside, whatever has been built since.** It's proved that a copy gives back the very plan that was put aside, with every girder, rope, bucket and brick in its place, and that it's borrowed if and only if it was before. That Clear, Undo and Redo leave the copy alone is only tested.

**Putting a plan aside or bringing it back never touches another night.** It's proved that putting a plan aside leaves every other night's copy as it was, and that saving the one that's brought back leaves every other night's plan, and all ticks and stars.

**A borrowed plan never earns a star, and a star is never taken away.** After "Use the foreman's plan", the plan is borrowed until no girder is hung, whether by Clear or by hand. It stays so through changes, reloads and other tabs, and Undo, Redo and "Bring back" bring a plan back as borrowed or not, just as it was. The same plan built by hand is your own, and so is a foreman's plan that hangs nothing, or any that was saved before there was such a rule. It's proved that a borrowed plan stays so through every change that leaves a girder hung, that a win earns a star if and only if its plan isn't borrowed and has few enough bricks, and that neither a win nor saving a plan takes a star away. That the number of bricks allowed is the foreman's is only tested.

Everything on the screen is only tested, by page tests that drag the parts and read back figures and pixels, and by tests that hold the film to the recording. On drawn plans, tests also check that buckets and their buttons keep apart, that a replay keeps every figure in the picture with no gauge or label over it, and that the verdict names whatever he falls past. A test wins every night with the foreman's plan. Nobody has listened to the sound, and only its timing is tested.

The same goes for these, which are only tested:

- A dragged girder goes where the rule above says, among drawn pivots and hoists.
- A sideways phone shows the whole walk and replay with their controls, on eight sizes of screen.
- Nothing that's typed or clicked is dropped without a reason that can be read. Thirteen kinds of click are tried after good entries and bad, by mouse and by emulated touch.
- A fall ends with him lying on top of the net, and neither his feet nor the net goes below the ground, from drawn sites and from girders that lead down to it.

## Accepted limits

- He walks through a wall that's wholly above or below his hands, and past his bed if he's on a girder that lies over its floor.
- A foreman's plan that hangs nothing isn't borrowed, so it can earn the star.
- He can climb through a floor, if a girder leads up to its underside.
- He can leave the top of the picture on a high site, though the slow replay follows him.
- He can land 1.10 m from where he took off, on a girder that moves as he steps to it.
- He can miss a gap of 0.70 m, if his last pace ends a centimeter short of the edge.
- A pinch can empty your hand.

## What was decided here

- A gap is measured in a straight line from his foot, so a drop or a rise counts. It's measured as he begins a step, which he then finishes even if the girder moves. So some wins on nights 6 and 7 have him land up to 0.87 m from where he took off, and on the nine sites he has been seen to land up to 4 cm off a girder. Keep a new site's walls away from its gaps, since a step that a wall turns back can end well clear of the girder that he left.
- He slips on a slope of more than 3 in 5. He walks in front of anything that isn't a wall.
- A fall always ends in the net, since he topples off the front of the site, and is drawn nearer as he does. If he goes by a floor or a girder that was too far to step down to, an arrow and a note show that, and the verdict says so.
- If a girder leads him down to less than 1.15 m up, he can't drop into the net, so he tips back into it as if it were a hammock. A replay still stops at the misstep, and its last picture then shows him lying on the net, with a faint figure where he stepped off.
- Girders hit floors, walls, props, the ground and each other. Buckets and ropes hang clear of all those, except that a counterweight stops at the ground and at its pulley. A contact is foreseen by one tick, so a fast end can be slowed by a corner that it then misses by about a centimeter.
- Pivots and hoists have friction, and a pivot has a stop at 38 degrees. A rope is tied so that it's just taut while the girders are as the plan shows them.
- The girders have up to a minute to settle before he sets out, which is shown in one second. He waits no longer, though about one random plan in 300 is still creeping then, and its ghost shows where it is as he sets out. If he's still walking after 90 seconds, the alarm clock rings.
- A girder reaches across a pivot or a hoist as far as it's drawn, which is 10 cm past its end holes. If it doesn't fit on the one that the rule picks, it's refused, and no other is tried.
- A click takes what was typed before it does its own work. So Undo then takes that entry back, and Redo says that there's nothing left to redo.
- Where parts overlap, a press goes to the button that shows there, and otherwise to the nearest part.
- A bucket that would crowd one that was hung before it, or lie right on top of it, hangs below it on a line, with its own − and + at its sides. If that would put it in the ground, its line leads aside. That doesn't change how it pulls. Once things move, one bucket may still pass in front of another.
- A replay keeps him, both ends of the gap, and every gauge, rope's figure and bucket in the picture, and closes in only as far as that allows. A gauge or a label that would cover a bucket, another figure or the misstep moves aside, and the lines of the gap and the stride pass behind it.
- Every tab shows the same plan for a night, and Undo can take back another tab's change. A tab that's showing a walk catches up afterward.
- Undo is forgotten on a reload or on another night, so a plan that was replaced by Clear or by the foreman's is then gone, unless it was put aside.
- A plan that's brought back wins its tick or star as it would have when it was put aside. So a borrowed one earns only a tick, or putting it aside would be a way to a star, and your own can earn the star even if it replaces the foreman's.
- Bringing back the very plan that's on the site changes nothing, and so isn't a step for Undo.
- "Let him walk" also scrolls the page to the site, if that's off the screen.
- On a phone that's held sideways, a walk or a replay fits one screen, with its buttons, slider and verdict beside the picture. That's any window that's wider than it's high, and under 1,152 by 512 pixels. The plan keeps its larger picture, which may be taller than the screen, and going back to it scrolls to "Let him walk".
- Once he's pacing, all the rest goes four times as fast, even if he then falls or reaches his bed. A slow replay is still slow.
- A link with the same site and foreman's plan as a received night returns to that night, which keeps the title that it first came with. The same pieces or parts in another order make another night. A received night can't be deleted, since its link always has to return to its plan and award.
- Changing a site back by hand calls for a new win, though Undo brings the old one back. Undoing a step of the plan never undoes a win.
- A title's characters are Unicode code points, not counting spaces at its ends. A typed length goes to the nearest 5 cm, and a dragged piece stops at the site's sides. Walls are 0.5 m thick, floors 0.3 m and props 0.25 m, and only floors are kept from overlapping.
- Stretching a floor leaves its door or bed where it is. A girder that's shortened keeps its left end's holes. It's taken down if that cuts off the hole that it hangs by, and otherwise the change is refused if it cuts off one with a bucket or a rope. Removing a girder, a pivot or a hoist renames the later ones.
- A bucket at the very side of a site has a button off the canvas, and is filled from the list.

## The code

- site/src/rules has no vars or views. walker.stet, plan.stet and machine.stet keep the rules above, night.stet records a night, design.stet says whose a plan is, drawer.stet keeps those that are put aside, framing.stet lays out a replay, and levels.stet has the puzzles.
- blueprint.stet there has a player's site and its limits, revision.stet changes one, refit.stet carries its plan over, and project.stet keeps those together with the best win. letter.stet is a link's format, which must stay readable, and shelf.stet is what's saved.
- conduct.stet and bylaws.stet state his rules and the limits for the proofs, and audit.tests and geometry.tests are the tests' own physics. They repeat the code's numbers on purpose, so don't merge them with it.
- site/src/paint draws on the canvas.
- workshop.stet, drawing_board.stet, projector.stet, viewfinder.stet, typing.stet, library.stet and progress.stet in site/src hold the state, and the files beside them have the views, the words and the sound.

The page uses Stet's look, icons, shortcuts, undo, dialogs, tabs and gestures, and extra/zoomable's rules and buttons. It leaves out extra/zoomable's frame, whose drags would compete with dragging parts. It leaves out extra/data_table, since the parts are a few rows of unlike controls and the list of sites is only names. The night buttons aren't tabs, since they restart a game and don't switch panels. Refusals go in the line of advice under the site, and in a note at the top of the screen when that line can't show them. They aren't toasts, which would cover the controls, and which go by a timer or their own button and not by the player's next click.
