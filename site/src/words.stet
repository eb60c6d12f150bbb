// The names, figures and advice that the page shows.
import ./rules/blueprint { Blueprint }
import ./rules/building { Site, hole_spacing }
import ./rules/film { seconds }
import ./rules/hand { Held }
import ./rules/letter { BadLink }
import ./rules/machine { Balance }
import ./rules/night { Ending, Night }
import ./rules/plan { Hole, Mount, Plan }
import ./rules/replay { near_misses }
import ./rules/revision { Revision }
import ./rules/units { cm_to_meters }
import ./rules/walker { Misstep, stride }

pub fn girder_letter(number: Size) -> Text { "{Char(u8('A' + number))}" }

// Such as "1.64 m".
pub fn cm_to_text(centimeters: Int) -> Text {
  "{centimeters / 100}.{(centimeters % 100).zero_pad(2)} m"
}

pub fn stride_length() -> Text { cm_to_text(stride / 10) }
pub fn clock(tick: Int) -> Text { "{seconds(F64(tick)).to_fixed(1)} s" }

pub fn balance_words(balance: Balance, turns: Bool) -> (Text, Text) {
  (forward, backward) = (balance.forward.to_fixed(0), balance.backward.to_fixed(0))
  if turns { return ("left {forward} kg·m", "right {backward} kg·m") }
  ("up {forward} kg", "down {backward} kg")
}

fn along(notch: Size) -> Text { "{(F64(notch) * hole_spacing).to_fixed(1)} m" }

pub fn hole_name(hole: Hole) -> Text { "{girder_letter(hole.girder)} at {along(hole.notch)}" }

pub fn hanger_name(site: Site, hanger: Size) -> Text {
  kind = if site.hangers[hanger].travel == :pivot { "Pivot" } else { "Hoist" }
  if site.hangers.size > 1 { "{kind} {hanger + 1}" } else { "{kind}" }
}

// Pivots and hoists are numbered together, as they are in a plan.
pub fn piece_name(blueprint: Blueprint, index: Size) -> Text {
  (piece, earlier) = (blueprint.pieces[index], blueprint.pieces[..index])
  if piece.is_hanger() {
    return hanger_name(blueprint.site(), earlier.count(it => it.is_hanger()))
  }

  "{piece.kind().title} {earlier.count(it => it.kind() == piece.kind()) + 1}"
}

// Says where a drag has got to. `after` is the site with that change made.
pub fn drag_caption(after: Blueprint, revision: Revision) -> Text {
  match revision {
    :shift(index, _, _) => {
      (x, y) = after.pieces[index].position()
      "{cm_to_meters(x).to_fixed(2)} m across, {cm_to_meters(y).to_fixed(2)} m up"
    }
    :stretch(_, edge, to) => "{edge.title} {cm_to_meters(to).to_fixed(2)} m"
    :place(_, stand) => "{cm_to_meters(stand.x).to_fixed(2)} m across"
    else => ""
  }
}

pub fn mount_name(site: Site, mount: Mount) -> Text {
  "{hanger_name(site, mount.hanger)} at {along(mount.notch)}"
}

pub table holding_advice(held: Held) -> Str {
  :girder(_, _)          => "Put the girder on a pivot or a hoist. Slide it to choose the hole."
  :bucket(_)             => "Hang the bucket from a hole in a girder."
  :brick                 => "Drop the brick in a bucket."
  :coil                  => "Tie the rope to a hole in a girder."
  :rope_end(_, none)     => "Now tie it to another girder, or pick a spot in the open for a counterweight."
  :rope_end(_, some(_))  => "Tie this end to another hole, or drop it in the yard."
  :counterweight_knot(_) => "Tie this end to another hole, or drop it in the yard."
}

// Suggests the next kind of thing to do, without giving the puzzle away.
pub fn planning_advice(built: Plan) -> Str {
  if built.mounts.is_empty() or built.site.hangers.is_empty() {
    return "There's nothing to hang. When you're ready, let him walk."
  }

  if built.mounts.count(mount => mount is not none)
      < min(built.mounts.size, built.site.hangers.size) {
    return "Drag a girder up from the yard, and hang it on a pivot or a hoist."
  }

  has_rope_out = built.spare_ropes() < built.site.supplies.ropes
  if built.spare_ropes() > 0 and not has_rope_out {
    return "A dashed girder shows where it will come to rest. Try the rope from the yard."
  }

  if built.buckets.is_empty() and built.spare_buckets() > 0 and not has_rope_out {
    return "A dashed girder shows where it will come to rest. A bucket can change that."
  }

  if built.buckets.any(bucket => bucket.bricks == 0)
      and built.bricks_used() == 0
      and built.pile > 0 {
    return "Press + beside a bucket to put a brick in it."
  }

  "When you're ready, let him walk. There's a net."
}

pub table headline(ending: Ending) -> Str {
  :in_bed      => "Safe in bed"
  :in_net(_)   => "Into the net"
  :alarm_clock => "The alarm clock rang"
}

pub fn explanation(site: Site, night: Night) -> Text {
  time = clock(night.last_tick())
  match night.ending {
    :in_bed => "He crossed in {time}, and will never know."
    :alarm_clock => "After {time} he was still pacing between the walls."
    :in_net(misstep) => {
      verb = if misstep.has_slipped { "slipped on the steep slope of" } else { "walked off" }
      left = surface_name(site, night, misstep.from.surface)
      "At {time} he {verb} {left}. {nearest_footing(site, night, misstep)}{toppling(site, night)}"
    }
  }
}

fn nearest_footing(site: Site, night: Night, misstep: Misstep) -> Text {
  nearest = misstep.nearest else return "There was nothing ahead of him to stand on."
  ahead = ((nearest.spot.x - misstep.from.spot.x).abs() + 5) / 10
  rise = nearest.spot.y - misstep.from.spot.y
  height = (rise.abs() + 5) / 10
  level = if height == 0 {
    ""
  } else {
    " and {cm_to_text(height)} {if rise > 0 { "up" } else { "down" }}"
  }

  "The nearest footing was {surface_name(site, night, nearest.surface)}, {cm_to_text(ahead)} ahead{level}."
}

// Says how he came to miss whatever was under him, if anything was.
fn toppling(site: Site, night: Night) -> Text {
  misses = near_misses(site, night)
  if misses.is_empty() { return "" }
  passed = Set.of(misses.map(it => surface_name(site, night, it.surface, floor: "the floor")))
  why = if misses.any(it => it.is_walkable) {
    "The drop was too far to step down, so he"
  } else {
    "He"
  }

  " {why} toppled off the front, past {passed.keys().join(" and ")}."
}

// The floors are the first surfaces, and the girders follow them.
fn surface_name(site: Site, night: Night, surface: Size, floor: Str = "a floor") -> Text {
  floors = site.blocks_of(:floor).size
  if surface < floors {
    floor
  } else {
    "girder {girder_letter(night.rig.girders[surface - floors].number)}"
  }
}

pub fn star_terms(is_borrowed: Bool, par: Int) -> Text {
  if not is_borrowed { return "A star allows {par.with_noun("brick", "bricks")}." }
  "This plan is borrowed, so it can't earn a star. To start afresh, press Clear or take down every girder."
}

pub fn aside_words(kept: Plan?) -> Text {
  built = kept else return "Nothing is put aside."
  "Put aside: a plan with {built.bricks_used().with_noun("brick", "bricks")}."
}

pub fn against_par(bricks: Int, par: Int) -> Text {
  used = "You used {bricks.with_noun("brick", "bricks")}"
  if bricks < par {
    return "★ {used}, and the foreman needs {par}. Don't tell him."
  }

  if bricks == par {
    "★ {used}, just as the foreman does."
  } else {
    "{used}. For a star, match the foreman's {par}."
  }
}

pub fn link_complaint(problem: BadLink) -> Text {
  match problem {
    :unreadable => "This link can't be read. Some of it may have been cut off."
    :flawed(flaw) => "This link's site breaks a limit. {flaw.reason}"
    :unbuildable(refusal) => "This link's plan can't be built on its site. {refusal.reason}"
    :losing => "This link's plan doesn't get him to bed, so there may be no way to win."
  }
}
