// The nights, in the order that they're offered.
import ./building { Landmark, Site, Supplies, floor, hoist, pivot, prop, wall }
import ./change { Change, build }
import ./plan { Column, Hole, Hook, Mount, Plan, Tie }

// `id` names a level in saved games, so it mustn't change.
pub data Level { id: Text, title: Text, brief: Text, hint: Text?, site: Site, answer: List<Change> }

pub const levels: List<Level> = [
  tipping_point(), going_down(), about_face(), give_and_take(), upstairs(), long_arm(),
  drawbridge(), long_way_round(), overtime(),
]

// The foreman's plan is one that works, and it sets the number of bricks to match.
pub fn Level.foremans_plan(self) -> Plan { build(@site, @answer) }
pub fn Level.par(self) -> Int { @foremans_plan().bricks_used() }

fn hang(girder: Size, hanger: Size, notch: Size) -> Change {
  :hang(girder, Mount { hanger, notch })
}

fn bucket(girder: Size, notch: Size, column: Column? = none) -> Change {
  :add_bucket(Hook { hole: Hole { girder, notch }, column })
}

fn tie(from: (Size, Size), to: (Size, Size)) -> Change {
  :add_tie(Tie {
    from: Hole { girder: from.0, notch: from.1 },
    to: Hole { girder: to.0, notch: to.1 },
  })
}

fn tipping_point() -> Level {
  Level {
    id: "tipping-point",
    title: "Tipping Point",
    brief: "He's about to stroll across the site, fast asleep, and he won't stop for anything. Get him to his bed. You have no motors, so his own weight must tip the girder down to the lower floor.",
    hint: "Hang a bucket on the near end. It needs enough bricks to hold up the girder's long side, but not enough to hold up him as well.",
    site: Site {
      blocks: [floor(0.0, 6.0, 6.5), floor(11.5, 20.0, 4.7), prop(5.7, 6.6, 6.3)],
      hangers: [pivot(8.25, 6.4)],
      supplies: Supplies { girders: [6], buckets: 1, bricks: 14 },
      door: Landmark { nth_floor: 0, x: 2.5 },
      bed: Landmark { nth_floor: 1, x: 16.0 },
    },
    answer: [hang(0, 0, 4), bucket(0, 0), :fill(0, 3)],
  }
}

fn going_down() -> Level {
  Level {
    id: "going-down",
    title: "Going Down",
    brief: "A girder on a hoist stays level and slides. Make an elevator that passes the lower floor just as he walks off it.",
    hint: "Tie the rope to the girder, and put its other end in the open air to hang a counterweight. The more bricks it has, the slower he sinks.",
    site: Site {
      blocks: [floor(0.0, 7.0, 7.2), floor(12.5, 20.0, 4.2)],
      hangers: [hoist(9.75, 7.1, 2.4, 7.1)],
      supplies: Supplies { girders: [5], buckets: 1, ropes: 1, bricks: 14 },
      door: Landmark { nth_floor: 0, x: 3.5 },
      bed: Landmark { nth_floor: 1, x: 16.5 },
    },
    answer: [hang(0, 0, 5), bucket(0, 9, column: 28), :fill(0, 8)],
  }
}

fn about_face() -> Level {
  Level {
    id: "about-face",
    title: "About Face",
    brief: "His bed is right under his door. Only a wall will turn him around.",
    hint: "Weight the far end, so that the girder waits level. When he comes back from the wall, his weight has to take the near end down a floor.",
    site: Site {
      blocks: [
        floor(0.0, 7.0, 6.7), floor(0.0, 8.0, 4.4), prop(14.7, 15.5, 6.5), wall(15.5, 5.5, 8.8),
        wall(0.3, 6.7, 8.8),
      ],
      hangers: [pivot(12.25, 6.6)],
      supplies: Supplies { girders: [8], buckets: 1, bricks: 16 },
      door: Landmark { nth_floor: 0, x: 3.5 },
      bed: Landmark { nth_floor: 1, x: 3.0 },
    },
    answer: [hang(0, 0, 10), bucket(0, 15), :fill(0, 3)],
  }
}

fn give_and_take() -> Level {
  Level {
    id: "give-and-take",
    title: "Give and Take",
    brief: "Two hoists, and only one rope. Let the girder that he's on raise the one that he needs next.",
    hint: "Tie the two girders together. The short one needs a bucket, with just enough in it to hold the long one up until he arrives.",
    site: Site {
      blocks: [floor(0.0, 3.5, 7.4), floor(9.0, 11.5, 5.4), floor(15.0, 20.0, 3.4)],
      hangers: [hoist(6.25, 7.3, 5.3, 7.3), hoist(13.25, 3.3, 3.3, 5.3)],
      supplies: Supplies { girders: [5, 3], buckets: 1, ropes: 1, bricks: 6 },
      door: Landmark { nth_floor: 0, x: 1.2 },
      bed: Landmark { nth_floor: 2, x: 17.5 },
    },
    answer: [hang(0, 0, 5), hang(1, 1, 3), tie((0, 7), (1, 1)), bucket(1, 5), :fill(0, 2)],
  }
}

fn upstairs() -> Level {
  Level {
    id: "upstairs",
    title: "Upstairs",
    brief: "Tonight his bed is three meters up. The only motor on this site is the man himself.",
    hint: "A girder leans toward its long side, and that makes a ramp. Try each girder on each pivot, with the long sides facing him.",
    site: Site {
      blocks: [floor(0.0, 4.8, 3.4), floor(15.5, 20.0, 6.6), prop(9.3, 10.7, 4.8)],
      hangers: [pivot(7.0, 4.9), pivot(13.25, 6.5)],
      supplies: Supplies { girders: [6, 5], buckets: 2, bricks: 8 },
      door: Landmark { nth_floor: 0, x: 1.4 },
      bed: Landmark { nth_floor: 1, x: 18.0 },
    },
    answer: [hang(0, 1, 8), hang(1, 0, 6)],
  }
}

fn long_arm() -> Level {
  Level {
    id: "long-arm",
    title: "The Long Arm",
    brief: "The hoist is far below the end of the seesaw. They'll have to meet halfway.",
    hint: "Tie the hoist to the seesaw's long side, where it can be the counterweight. Which hole you choose decides who wins, and how soon.",
    site: Site {
      blocks: [floor(0.0, 4.0, 7.0), floor(14.75, 20.0, 4.3), prop(3.7, 4.6, 6.8)],
      hangers: [pivot(6.25, 6.9), hoist(12.5, 4.2, 4.2, 6.9)],
      supplies: Supplies { girders: [6, 4], buckets: 1, ropes: 1, bricks: 4 },
      door: Landmark { nth_floor: 0, x: 1.4 },
      bed: Landmark { nth_floor: 1, x: 17.5 },
    },
    answer: [hang(0, 0, 4), hang(1, 1, 4), tie((0, 10), (1, 2))],
  }
}

fn drawbridge() -> Level {
  Level {
    id: "drawbridge",
    title: "The Drawbridge",
    brief: "One girder is too low, and the other droops. Each is the cure for the other.",
    hint: "Tie the hoist to the drawbridge's loose end, and weight the drawbridge until it hauls the hoist up. His ride down will then raise the bridge.",
    site: Site {
      blocks: [floor(0.0, 3.5, 7.4), floor(8.0, 9.5, 5.5), floor(15.0, 20.0, 5.5)],
      hangers: [hoist(5.75, 5.4, 5.4, 7.3), pivot(14.75, 5.4)],
      supplies: Supplies { girders: [4, 5], buckets: 1, ropes: 1, bricks: 8 },
      door: Landmark { nth_floor: 0, x: 1.2 },
      bed: Landmark { nth_floor: 2, x: 17.5 },
    },
    answer: [hang(0, 0, 4), hang(1, 1, 10), tie((0, 6), (1, 1)), bucket(1, 0), :fill(0, 1)],
  }
}

fn long_way_round() -> Level {
  Level {
    id: "long-way-round",
    title: "The Long Way Round",
    brief: "A seesaw, an elevator, a wall and a drawbridge. You've met them all before.",
    hint: "Rig the longest girder as you did on the first night. Then tie the hoist to the lower girder's loose end, as you did for the drawbridge.",
    site: Site {
      blocks: [
        floor(0.0, 6.0, 7.4), floor(0.0, 7.0, 3.4), prop(5.7, 6.6, 7.2), prop(11.3, 12.1, 5.8),
        wall(16.8, 2.5, 8.5),
      ],
      hangers: [pivot(8.25, 7.3), hoist(14.5, 4.0, 3.7, 5.9), pivot(7.25, 3.3)],
      supplies: Supplies { girders: [6, 4, 5], buckets: 2, ropes: 1, bricks: 10 },
      door: Landmark { nth_floor: 0, x: 2.5 },
      bed: Landmark { nth_floor: 1, x: 3.0 },
    },
    answer: [
      hang(0, 0, 4), hang(1, 1, 4), hang(2, 2, 0), tie((1, 2), (2, 10)), bucket(0, 0), :fill(0, 3),
      bucket(2, 9), :fill(1, 2),
    ],
  }
}

fn overtime() -> Level {
  Level {
    id: "overtime",
    title: "Overtime",
    brief: "Fourteen meters of thin air, and the run of the yard. The foreman swears he can do it without a brick.",
    hint: "A girder that's lying on a prop can't tip that way, however hard it's pulled. So it makes a fine anchor for a rope.",
    site: Site {
      blocks: [
        floor(0.0, 3.0, 6.0), floor(17.0, 20.0, 6.0), prop(2.7, 3.6, 5.8), prop(16.4, 17.3, 5.8),
      ],
      hangers: [pivot(5.25, 5.9), hoist(10.0, 5.9, 3.0, 5.9), pivot(14.75, 5.9)],
      supplies: Supplies { girders: [4, 5, 4], buckets: 3, ropes: 2, bricks: 18 },
      door: Landmark { nth_floor: 0, x: 1.0 },
      bed: Landmark { nth_floor: 1, x: 18.5 },
    },
    answer: [hang(0, 0, 4), hang(1, 1, 5), hang(2, 2, 4), tie((0, 1), (1, 2)), tie((0, 7), (2, 1))],
  }
}
