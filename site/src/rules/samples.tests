// Sites and plans that tests share: some to build by hand, and some to draw at random.
import random
import ./blueprint { Blueprint, Delivery, Piece, Stand, blueprint_of, starting_blueprint }
import ./building { prop, wall }
import ./change { Change, build, changed }
import ./choices { mounts_for }
import ./letter { Letter }
import ./levels { Level, levels }
import ./plan { Column, Hole, Hook, Mount, Plan, Tie }
import ./project { Project }

pub fn hang(girder: Size, hanger: Size, notch: Size) -> Change {
  :hang(girder, Mount { hanger, notch })
}

pub fn hole(girder: Size, notch: Size) -> Hole { Hole { girder, notch } }

pub const fullest_delivery = Delivery { girders: [8, 8, 8, 8], buckets: 4, ropes: 3, bricks: 20 }

// The two bare floors, with these pieces as well.
pub fn new_site_with(more: [Piece], take delivery: Delivery = Delivery {}) -> Blueprint {
  bare = starting_blueprint()
  Blueprint { ..bare, pieces: bare.pieces + more, delivery }
}

// A player's copy of one of the nine, with the foreman's plan on it. Nights count from 1.
pub fn copy_of_night(night: Size) -> Project {
  level = levels[night - 1]
  Project(level.title, blueprint_of(level.site)).planned(level.answer)
}

pub fn letter_of_night(night: Size) -> Letter {
  level = levels[night - 1]
  Letter { title: "Sent", blueprint: blueprint_of(level.site), plan: level.answer }
}

// The first night, with other numbers of bricks.
pub fn letter_with_bricks(delivered: Int = 14, in_bucket: Int = 3) -> Letter {
  var letter = letter_of_night(1)
  letter.blueprint.delivery.bricks = delivered
  letter.plan[2] = :fill(0, in_bucket)
  letter
}

pub type Pick = Int where 0 <= it <= 999

// Rigs a level with all of its supplies, in a way that the picks decide.
pub fn any_plan(level: Level, picks: [Pick; 16]) -> Plan {
  var changes = List<Change>()
  for girder in 0..level.site.supplies.girders.size {
    mounts = mounts_for(build(level.site, changes), girder)
    if not mounts.is_empty() {
      changes.push(:hang(girder, mounts[picks[girder] % mounts.size]))
    }
  }

  holes = build(level.site, changes).holes()
  if holes.is_empty() { return Plan(level.site) }
  for rope in 0..2 {
    (from, to) = (holes[picks[3 + rope] % holes.size], holes[picks[5 + rope] % holes.size])
    changes.push(:add_tie(Tie { from, to }))
  }

  for index in 0..3 {
    column: Column? = if picks[7 + index] % 2 == 0 { none } else { 20 }
    changes.push(:add_bucket(Hook { hole: holes[picks[10 + index] % holes.size], column }))
    changes.push(:fill(index, picks[13 + index] % (level.site.supplies.bricks + 1)))
  }

  build(level.site, changes)
}

// A plan that's rigged at random mostly drops him at the first girder, and few levels have a wall.
// So half of these are the foreman's with other bricks, and half have more walls and props.
pub fn drawn_plan(seed: u32) -> Plan {
  var dice = random.new(seed)
  var level = levels[dice.below(levels.size)]
  door = level.site.place_of(level.site.door)
  if dice.below(2) == 0 {
    for left in [door.x - 1.0, 4.0 + F64(dice.below(60)) / 4.0, F64(dice.below(76)) / 4.0] {
      bottom = door.y + F64(dice.below(30) - 15) / 10.0
      level.site.blocks.push(
        if dice.below(4) == 0 {
          prop(left, left + 0.5, door.y + 1.3)
        } else {
          wall(left, bottom, bottom + 2.0)
        }
      )
    }
  }

  var picks: [Pick; 16] = [0; 16]
  for edit pick in picks { pick = dice.below(1000) }
  if dice.below(2) == 0 { return any_plan(level, picks) }

  bricks = level.site.supplies.bricks
  build(
    level.site,
    level.answer + List.filled_by(2, at => Change.fill(at, picks[at] % (bricks + 1))),
  )
}

// A length on the grid. It's often at one extreme, where things are likeliest to go wrong.
fn drawn_length(edit dice: random.Rng, least: Int, most: Int) -> Int {
  match dice.below(8) {
    0 => least
    1 => most
    else => least + 5 * dice.below((most - least) / 5 + 1)
  }
}

// It keeps the limits by itself. Half are about as high as `level`, so that they meet each other.
pub fn drawn_piece(edit dice: random.Rng, level: Int) -> Piece {
  x = drawn_length(edit dice, 0, 1950)
  y = if dice.below(2) == 0 {
    drawn_length(edit dice, 200, 800)
  } else {
    drawn_length(edit dice, max(level - 60, 200), min(level + 20, 800))
  }

  match dice.below(7) {
    0 => :floor(x, drawn_length(edit dice, x + 50, min(x + 500, 2000)), y)
    1 => :prop(x, drawn_length(edit dice, x + 50, min(x + 150, 2000)), y)
    2 => :wall(x, min(y, 700), drawn_length(edit dice, min(y, 700) + 200, 900))
    3 | 4 => :pivot(x, y)
    else => :hoist(x, y, drawn_length(edit dice, 200, y), drawn_length(edit dice, y, 800))
  }
}

// Any site that a player could make. Most have a hanger for a girder that he can step onto.
pub fn drawn_blueprint(edit dice: random.Rng) -> Blueprint {
  (edge, level) = (drawn_length(edit dice, 200, 500), drawn_length(edit dice, 200, 800))
  var blueprint = Blueprint {
    pieces: [:floor(0, edge, level), :floor(1700, 2000, drawn_length(edit dice, 200, 800))],
    door: Stand { floor: 0, x: 100 },
    bed: Stand { floor: 1, x: 1850 },
    delivery: Delivery {
      girders: List.filled_by(min(dice.below(10), 4), _ => 2 + dice.below(7)),
      buckets: min(dice.below(8), 4),
      ropes: min(dice.below(6), 3),
      bricks: min(dice.below(40), 20),
    },
  }

  (x, y) = (edge + 15 + 50 * dice.below(6), max(level - 10, 200))
  blueprint.pieces.push(if dice.below(2) == 0 { :pivot(x, y) } else { :hoist(x, y, 200, y) })
  for _ in 0..dice.below(24) {
    blueprint.pieces.push(drawn_piece(edit dice, level))
    if blueprint.flaw() is not none { blueprint.pieces.truncate(blueprint.pieces.size - 1) }
  }

  blueprint
}

// Rigs a bare site with as much of its delivery as will go on it.
pub fn drawn_rigging(edit dice: random.Rng, take bare: Plan) -> Plan {
  var built = bare
  for girder in 0..built.mounts.size {
    mounts = mounts_for(built, girder)
    if mounts.is_empty() { continue }
    built = changed(built, :hang(girder, mounts[dice.below(mounts.size)]))
  }

  holes = built.holes()
  if holes.is_empty() { return built }
  for _ in 0..dice.below(12) {
    (from, to) = (holes[dice.below(holes.size)], holes[dice.below(holes.size)])
    change: Change = match dice.below(4) {
      0 => :add_tie(Tie { from, to })
      1 => :add_bucket(Hook { hole: from, column: 1 + dice.below(39) })
      else => :add_bucket(Hook { hole: from })
    }

    built = changed(built, change) catch _ { continue }
    if change is :add_bucket(_) {
      built = changed(built, :fill(built.buckets.size - 1, dice.below(built.pile + 1)))
    }
  }

  built
}

// A plan on a site that a player could make.
pub fn homemade_plan(seed: u32) -> Plan {
  var dice = random.new(seed)
  bare = Plan(drawn_blueprint(edit dice).site())
  drawn_rigging(edit dice, bare)
}

// A girder of this length hangs by its left end beside a low floor, and leads down toward the
// ground.
pub fn low_plan(length: Int, pivot_height: Int = 200) -> Plan {
  var blueprint =
    new_site_with([:pivot(615, pivot_height)], delivery: Delivery { girders: [length] })
  blueprint.pieces[0] = :floor(0, 600, pivot_height + 10)
  build(blueprint.site(), [hang(0, 0, 0)])
}

// The same, but a counterweight on this hole holds the girder's end a little way off the ground.
pub fn held_low_plan(length: Int, notch: Size, bricks: Int) -> Plan {
  var site = low_plan(length).site
  (site.supplies.buckets, site.supplies.ropes, site.supplies.bricks) = (1, 1, 10)
  build(site, [
    hang(0, 0, 0),
    :add_bucket(Hook { hole: hole(0, notch), column: 2 * length + 15 }),
    :fill(0, bricks),
  ])
}
