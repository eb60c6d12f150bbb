// What the slow replay shows: where it starts and stops, the gap, and each girder's history.
import ./building { Site }
import ./fall { Fall }
import ./figure { Figure }
import ./film { Shot, end_time, plain_drop, shot_at }
import ./machine { Balance }
import ./night { Night, place_of, spot_of, surfaces_of }
import ./vector { Vector }
import ./walker { Misstep }

pub const replay_speed = 1.0 / 3.0

// A replay starts a little before the misstep, or else a little before he first weighs on a girder.
pub fn replay_start(night: Night) -> Int {
  if night.ending is :in_net(_) { return max(night.last_tick() - 150, 0) }
  first = night.frames[0].balances
  stirred = night.frames.find_where(frame => differs(frame.balances, first)) else 0
  max(stirred - 20, 0)
}

fn differs(balances: [Balance], others: [Balance]) -> Bool {
  for body, balance in balances {
    if (balance.net() - others[body].net()).abs() > 5.0 { return true }
  }

  false
}

// The picture that the replay of a fall stops on. It has him at the misstep, unless he would then
// be standing under the net. In that case it has him as he ends up, and `faint` is where he stepped
// off.
pub data LastPicture { misstep: Misstep, him: Shot, faint: Figure? = none }

// It's none unless he fell.
pub fn last_picture(night: Night) -> LastPicture? {
  :in_net(misstep) = night.ending else return none
  stepping = shot_at(night, F64(night.last_tick()))
  match Fall(stepping.figure).manner {
    :drop => LastPicture { misstep, him: stepping }
    :tip_back => LastPicture {
      misstep,
      him: shot_at(night, end_time(night)),
      faint: stepping.figure,
    }
  }
}

// If there was nothing ahead of him, both ends are at his foot.
pub fn gap_ends(misstep: Misstep) -> (Vector, Vector) {
  (place_of(misstep.from.spot), place_of(misstep.nearest?.spot else misstep.from.spot))
}

// A floor or a girder that he fell past, and the tick of the fall in which his foot went by it.
pub data NearMiss { surface: Size, is_walkable: Bool, tick: Size }

// These are from the top down, among the girders as the last frame has them.
pub fn near_misses(site: Site, night: Night) -> List<NearMiss> {
  :in_net(misstep) = night.ending else return []
  surfaces = surfaces_of(site, night.rig, night.frames[night.last_tick()].pose)
  path = plain_drop(night).path().map(foot => spot_of(foot))
  var misses = List<NearMiss>()
  for tick in 1..path.size {
    (before, after) = (path[tick - 1], path[tick])
    for surface, top in surfaces {
      is_over = surface != misstep.from.surface and top.left.x <= after.x <= top.right.x
      if is_over and before.y > top.height_at(before.x) and after.y <= top.height_at(after.x) {
        misses.push(NearMiss { surface, is_walkable: top.is_walkable(), tick })
      }
    }
  }

  misses
}

// A body's balance at evenly spaced moments from the first tick to the last. Each is the median of
// the ticks around it, so that one jerk on a rope doesn't dwarf the rest.
pub fn balance_history(night: Night, body: Size, intervals: Int) -> List<Balance> {
  require intervals > 0

  List.filled_by(intervals + 1, sample => {
    tick = sample * night.last_tick() / intervals
    nearby = night.frames[max(tick - 3, 0)..min(tick + 4, night.frames.size)]
    balances = nearby.map(frame => frame.balances[body]).sorted_by(it => it.forward + it.backward)
    balances[balances.size / 2]
  })
}
