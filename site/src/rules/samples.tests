// Plans for tests to draw at random.
import random
import ./building { prop, wall }
import ./change { Change, build }
import ./choices { mounts_for }
import ./levels { Level, levels }
import ./plan { Column, Hook, Plan, Tie }

pub type Pick = Int where 0 <= it <= 999

// Rigs a level with all of its supplies, in a way that the picks decide.
pub fn any_plan(level: Level, picks: [Pick; 16]) -> Plan {
  var changes = List<Change>()
  for girder in 0..level.site.supplies.girders.size {
    mounts = mounts_for(build(level.site, changes), girder)
    if not mounts.is_empty() {
      changes.push(:hang(girder, mounts[picks[girder] % mounts.size]))
    }
  }

  holes = build(level.site, changes).holes()
  if holes.is_empty() { return Plan(level.site) }
  for rope in 0..2 {
    (from, to) = (holes[picks[3 + rope] % holes.size], holes[picks[5 + rope] % holes.size])
    changes.push(:add_tie(Tie { from, to }))
  }

  for index in 0..3 {
    column: Column? = if picks[7 + index] % 2 == 0 { none } else { 20 }
    changes.push(:add_bucket(Hook { hole: holes[picks[10 + index] % holes.size], column }))
    changes.push(:fill(index, picks[13 + index] % (level.site.supplies.bricks + 1)))
  }

  build(level.site, changes)
}

// A plan that's rigged at random mostly drops him at the first girder, and few levels have a wall.
// So half of these are the foreman's with other bricks, and half have more walls and props.
pub fn drawn_plan(seed: u32) -> Plan {
  var dice = random.new(seed)
  var level = levels[dice.below(levels.size)]
  door = level.site.place_of(level.site.door)
  if dice.below(2) == 0 {
    for left in [door.x - 1.0, 4.0 + F64(dice.below(60)) / 4.0, F64(dice.below(76)) / 4.0] {
      bottom = door.y + F64(dice.below(30) - 15) / 10.0
      level.site.blocks.push(
        if dice.below(4) == 0 {
          prop(left, left + 0.5, door.y + 1.3)
        } else {
          wall(left, bottom, bottom + 2.0)
        }
      )
    }
  }

  var picks: [Pick; 16] = [0; 16]
  for edit pick in picks { pick = dice.below(1000) }
  if dice.below(2) == 0 { return any_plan(level, picks) }

  bricks = level.site.supplies.bricks
  build(
    level.site,
    level.answer + List.filled_by(2, at => Change.fill(at, picks[at] % (bricks + 1))),
  )
}
