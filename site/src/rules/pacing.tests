import ./blueprint { Piece, starting_blueprint }
import ./change { build }
import ./levels { levels }
import ./night { play_night }
import ./plan { Hole, Hook, Mount, Plan }
import ./samples { new_site_with }

fn turns(night: Night) -> List<Int> {
  List
    .filled_by(night.last_tick(), tick => tick + 1)
    .filter(tick => night.frames[tick].walker.facing != night.frames[tick - 1].walker.facing)
}

test "he's pacing from his second turn at one wall, and not from his first at another" {
  built = build(levels[2].site, [
    :hang(0, Mount { hanger: 0, notch: 10 }),
    :add_bucket(Hook { hole: Hole { girder: 0, notch: 16 } }),
    :fill(0, 12),
  ])
  night = play_night(built)
  expect turns(night)[..3].map(tick => (tick + 3) / 6) == [95, 208, 320]
  expect pacing_start(built.site, night) == turns(night)[2] and night.last_tick() == 5400
}

test "one turn isn't pacing, even where two walls stand in one place" {
  blueprint = new_site_with(List.filled(2, Piece.wall(500, 500, 700)))
  night = play_night(Plan(blueprint.site()))
  expect turns(night).size == 1 and pacing_start(blueprint.site(), night) is none
}

test "he never paces on the foreman's nights" {
  level = levels[each(0..levels.size)]
  expect pacing_start(level.site, play_night(level.foremans_plan())) is none
}

test "only the time after he starts pacing goes four times as fast" {
  expect time_after(90.0, 6.0, none) == 96.0 and time_after(90.0, 6.0, 100) == 96.0
  expect time_after(98.0, 6.0, 100) == 116.0 and time_after(200.0, 6.0, 100) == 224.0
}
