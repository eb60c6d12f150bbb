// How he gets from a misstep into the net. He comes down onto his back, the net gives under him,
// and he sleeps on. Time is in seconds since the misstep.
import math { pi }
import ./building { net_height, site_width }
import ./easing { ease }
import ./figure { Figure }
import ./machine { gravity }
import ./units { mm_to_meters }
import ./vector { Vector, xy }
import ./walker { pace, ticks_per_second }

// His feet are at this height when he's lying on the net and it's flat.
const resting_height = net_height + 0.2

const least_drop = 0.05

// He's out in front of the site in this time, which is before he has fallen as far as his stride.
const topple_seconds = 0.33

// In a drop he topples off the front, and keeps his pace on the way down. If a girder has led him
// too low for that, he tips back into the net as if it were a hammock, and his feet swing up.
// `bounce` is how hard the net throws him about afterward.
pub table Manner | bounce: F64 {
  drop           | 0.55
  tip_back       | 0.0
}

// `from` is how he stands at the misstep.
pub data Fall { from: Figure, manner: Manner }

pub fn Fall.new(from: Figure) -> Fall {
  Fall { from, manner: if from.foot.y < resting_height + least_drop { :tip_back } else { :drop } }
}

// When he meets the net.
fn Fall.landing_time(self) -> F64 {
  match @manner {
    :drop => (2.0 * max(@from.foot.y - resting_height, least_drop) / gravity).sqrt()
    :tip_back => topple_seconds
  }
}

fn Fall.foot_in_air(self, airborne: F64) -> Vector {
  match @manner {
    :drop => xy(
      @ahead(mm_to_meters(pace * ticks_per_second) * airborne),
      @from.foot.y - gravity * airborne * airborne / 2.0,
    )
    :tip_back => @from.foot.toward(xy(@ahead(0.4), resting_height), ease(airborne / topple_seconds))
  }
}

// The net ends at the site's sides, so he goes no further.
fn Fall.ahead(self, distance: F64) -> F64 {
  (@from.foot.x + @from.facing * distance).clamp(0.0, site_width)
}

// How far he has sunk, this long after he met the net. It's negative while he bounces clear of it.
fn Fall.sag(self, landed: F64) -> F64 {
  if landed == 0.0 { return 0.0 }
  0.3 * (1.0 - (-8.0 * landed).exp())
    + @manner.bounce * (-3.0 * landed).exp() * (10.0 * landed).sin()
}

// `net_dip` is where his back presses into the net, and how deeply.
pub data Tumble { figure: Figure, net_dip: Vector }

pub fn Fall.at(self, elapsed: F64) -> Tumble {
  landing = @landing_time()
  airborne = min(elapsed, landing)
  sag = @sag(elapsed - airborne)
  foot = @foot_in_air(airborne) - xy(0.0, sag)
  (done, out_front) = (ease(airborne / landing), ease(elapsed / topple_seconds))
  Tumble {
    figure: Figure { ..@from, foot, lean: done * pi / 2.0, swing: 1.0 - done, out_front },
    net_dip: xy(foot.x - @from.facing * 1.1, max(sag, 0.0)),
  }
}

// How long he's in the air.
pub fn Fall.ticks(self) -> Int {
  (@landing_time() * F64(ticks_per_second)).ceil().to_int_clamped()
}

// Where his foot is in each tick from the misstep to the net.
pub fn Fall.path(self) -> List<Vector> {
  List.filled_by(@ticks() + 1, tick => @at(F64(tick) / F64(ticks_per_second)).figure.foot)
}
