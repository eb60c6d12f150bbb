# Girders for a Sleepwalker

A puzzle in nine nights. A man in pajamas strolls across a building site, and you have no motors. Hang girders, ropes and buckets of bricks so that his own weight swings each girder into place, and he reaches his bed. If he lands in the net, a slow replay shows every balance changing and measures the gap.

    stet run --watch    # serves it at http://127.0.0.1:8080
    stet release        # writes the site to site/dist

It's written in Stet, whose pages are experimental. It has been tried only in Chromium.

## How to play

- Drag a **girder** from the yard to a pivot, where it turns, or to a hoist, where it slides up and down. A dashed ghost shows where it will come to rest.
- Hang a **bucket** from any hole, and press + and − to fill it.
- Tie a **rope** to a hole. It runs over the crane's pulleys to a hole in another girder, or to a counterweight if you put its other end in the open.
- Drop a part in the yard to take it down. Two clicks do the same as a drag, Escape empties your hand, and Ctrl+Z undoes. The list beside the site does all of this from the keyboard.
- Press **Let him walk**. You earn a star by using no more bricks than the foreman, who also has a hint and a plan that works. Plans and stars are kept in the browser.

## The rules

**He keeps a steady pace, and turns around only at a wall.** It's proved that he moves exactly 2 cm across the site in every tick, and that he turns if and only if a wall is at arm's length. What counts as arm's length is only tested.

**He steps across only when the next surface is within his stride.** It's proved that he leaves a surface only for another that comes within 0.70 m of his foot, and that he falls only if there's no such point ahead. It's also proved that the gap at a fall is to the nearest point ahead that he could have stood on, rounded up to a centimeter. These proofs take the surfaces as they're given. Working those out from the girders is only tested, as are the heights along a slope and how steep is too steep.

**Each brick is in one bucket or the pile.** It's proved that the buckets and the pile always add up to what was delivered, that filling one bucket leaves the others alone, and that a refused change leaves the plan as it was. Nor can a plan use more girders, buckets or ropes than it was given. That holds for a saved plan too, which is rebuilt by the same functions.

**Girders move solely by gravity, ropes and contact.** One function moves them, and all that it's told is where his weight rests. It's proved that the force of a rope or a contact is never negative. The rest, including which way each force points, is only tested: against balances worked out by hand, and on generated rigs, which mustn't gain a joule of energy by themselves, or stretch a rope or sink into anything by 5 mm.

Everything on the screen is only tested, by page tests that drag the parts and read back figures and pixels. A test wins every night with the foreman's plan. Nobody has listened to the sound, and only its timing is tested.

## What was decided here

- A gap is measured in a straight line from his foot, so a drop or a rise counts. It's measured as he begins a step, which he then finishes even if the girder moves.
- He slips on a slope of more than 3 in 5. He walks in front of anything that isn't a wall, and a fall always ends in the net.
- Girders hit floors, walls, props, the ground and each other. Buckets and ropes hang clear of all those, except that a counterweight stops at the ground and at its pulley.
- Pivots and hoists have friction, and a pivot has a stop at 38 degrees. A rope is tied so that it's just taut while the girders are as the plan shows them.
- The girders settle before he sets out, which is shown in one second. If he's still walking after 90 seconds, the alarm clock rings.
- If two tabs change the same night's plan, the later change is the one that's kept.

## The code

- site/src/rules has no vars or views. walker.stet, plan.stet and machine.stet keep the rules above, night.stet records a night, and levels.stet has the puzzles.
- site/src/paint draws on the canvas.
- workshop.stet, projector.stet and progress.stet in site/src hold the state, and the files beside them have the views, the words and the sound.

The page uses Stet's look, icons, shortcuts and undo. It leaves out extra/data_table, since the parts are a few rows of unlike controls and not a table. It leaves out extra/zoomable, whose drags would compete with dragging parts, and widgets/tabs, since the night buttons restart a game and don't switch panels. Refusals go in the line of advice under the site and not in toasts, which would cover the controls.
