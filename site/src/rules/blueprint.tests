import ./levels { levels }
import ./night { gap_in_centimeters, play_night }
import ./plan { Plan }
import ./samples { new_site_with }

fn with_second_floor(left: Int, top: Int = 500) -> Blueprint {
  Blueprint { ..starting_blueprint(), pieces: [:floor(0, 600, 500), :floor(left, 2000, top)] }
}

test "a copy of a night keeps the limits, and is the very same site" {
  site = levels[each(0..levels.size)].site
  expect blueprint_of(site).flaw() is none
  expect blueprint_of(site).site() == site
}

test "on a new site he falls, until the second floor is stretched to within his stride" {
  expect with_second_floor(1400) == starting_blueprint()
  for (left, gap) in [(1400, 800), (675, 75)] {
    night = play_night(Plan(with_second_floor(left).site()))
    expect night.last_tick() == 200
    expect night.ending is :in_net(misstep) and gap_in_centimeters(misstep) == gap
  }

  won = play_night(Plan(with_second_floor(670).site()))
  expect won.ending == :in_bed and won.last_tick() == 749
}

test "each limit allows its very edge, and gives its own reason just past it" {
  cases: List<(Blueprint, Blueprint, Flaw)> = [
    (with_second_floor(600), with_second_floor(595), :floors_overlap),
    (with_second_floor(0, top: 470), with_second_floor(0, top: 475), :floors_overlap),
    (with_second_floor(1600), with_second_floor(1605), :bed_adrift),
    (with_second_floor(1400, top: 800), with_second_floor(1400, top: 805), :bad_height),
    (new_site_with([:pivot(0, 200)]), new_site_with([:pivot(0, 195)]), :bad_height),
    (new_site_with([:pivot(2000, 200)]), new_site_with([:pivot(2005, 200)]), :off_site),
    (new_site_with([:pivot(5, 200)]), new_site_with([:pivot(6, 200)]), :off_grid),
    (new_site_with([:prop(0, 50, 200)]), new_site_with([:prop(0, 45, 200)]), :too_narrow),
    (new_site_with([:wall(1950, 700, 900)]), new_site_with([:wall(1955, 700, 900)]), :off_site),
    (new_site_with([:wall(0, 700, 900)]), new_site_with([:wall(0, 700, 905)]), :bad_height),
    (new_site_with([:wall(0, 200, 400)]), new_site_with([:wall(0, 200, 395)]), :too_short),
    (
      new_site_with([:hoist(0, 300, 300, 300)]),
      new_site_with([:hoist(0, 305, 300, 300)]),
      :beyond_travel,
    ),
    (
      Blueprint { ..starting_blueprint(), bed: Stand { floor: 0, x: 400 } },
      Blueprint { ..starting_blueprint(), bed: Stand { floor: 0, x: 395 } },
      :bed_by_door,
    ),
  ]
  for (allowed, refused, flaw) in cases { expect allowed.flaw() is none and refused.flaw() == flaw }
}

test "any numbers at all get an answer, and never a panic" (blueprint: Blueprint, more: Piece) {
  _ = blueprint.flaw()
  _ = new_site_with([more]).flaw()
}

test "a title is counted in characters" {
  expect is_title("é".repeat(40)) and is_title("a")
  expect not is_title("a".repeat(41)) and not is_title("") and not is_title("  ")
}
