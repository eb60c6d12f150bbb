import ./film { end_time, prelude }
import ./levels { levels }
import ./night { play_night }
import ./plan { Plan }
import ./samples { low_plan }

test "a walk off the edge has six footfalls and a bounce" {
  night = play_night(Plan(levels[0].site))
  footfalls = List.filled_by(6, step => Cue.footfall(step))
  expect cues_between(night, -prelude, end_time(night)) == footfalls + [Cue.bounce]
}

test "a low fall's bounce is heard when a drop of 5 cm would end, though he's still tipping back" {
  night = play_night(low_plan(5))
  last = F64(night.last_tick())
  expect not cues_between(night, last, last + 6.0).has(:bounce)
  expect cues_between(night, last + 6.0, last + 7.0).has(:bounce)
}

test "the first girder clanks as it lands, and nothing is lost between frames" {
  night = play_night(levels[0].foremans_plan())
  whole = cues_between(night, 0.0, 750.0)
  expect whole.count(cue => cue == :clank) == 1 and whole.last() == :goodnight

  var pieces = List<Cue>()
  for frame in 0..1000 {
    pieces += cues_between(night, F64(frame) * 0.75, F64(frame + 1) * 0.75)
  }

  expect pieces == whole
}
