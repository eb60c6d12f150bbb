// Once he's only pacing, the rest of the night is hurried through.
import ./building { Site }
import ./night { Night, walls_of }
import ./walker { is_at_wall }

const hurry = 4.0

// The tick in which he turns at a wall that has turned him before, if he ever does.
pub fn pacing_start(site: Site, night: Night) -> Int? {
  walls = walls_of(site)
  var has_turned_at = List.filled(walls.size, false)
  for tick, frame in night.frames[..night.last_tick()] {
    for index, wall in walls {
      if not is_at_wall(frame.foot, frame.walker.facing, [wall]) { continue }
      if has_turned_at[index] { return tick + 1 }
      has_turned_at[index] = true
    }
  }

  none
}

// Where the film gets to from `time`, while this many ticks pass for whoever is watching.
pub fn time_after(time: F64, ticks: F64, pacing_from: Int?) -> F64 {
  start = pacing_from else return time + ticks
  unhurried = (F64(start) - time).clamp(0.0, ticks)
  time + unhurried + (ticks - unhurried) * hurry
}
