import ./building { Site }
import ./vector { Vector }

// How the sleepwalker looks at one moment.
pub data Figure {
  foot: Vector,
  facing: F64 = 1.0,
  slope: F64 = 0.0,

  // `gait` is an angle that goes around once in two paces, and `swing` is 0 while he's not walking.
  gait: F64 = 0.0,
  swing: F64 = 0.0,

  // This is how far he has tipped over backward, in radians.
  lean: F64 = 0.0,
  seconds: F64 = 0.0,

  // This goes from 0, among the girders, to 1 when he's out in front of the site, over the net.
  out_front: F64 = 0.0,
}

pub fn waiting_figure(site: Site) -> Figure { Figure { foot: site.place_of(site.door) } }
