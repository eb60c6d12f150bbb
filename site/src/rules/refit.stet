// Carries a plan over to a site that has been revised.
import ./blueprint { Blueprint }
import ./building { Site }
import ./plan { Bucket, Hole, Hook, Mount, Plan, Refusal, Tie }
import ./revision { Revision, renumbered }

// A revision is refused if it would withdraw one of these.
pub table InUse | reason: Str {
  girder        | "The plan is using that girder. Take it down first."
  hole          | "The plan has a bucket or a rope on the part that would be cut off."
  buckets       | "The plan is using more buckets than that. Take one down first."
  ropes         | "The plan is using more ropes than that. Take one down first."
  bricks        | "The plan is using more bricks than that. Put some back in the pile first."
}

// The girder or the hanger that a revision removes. Those after it get new numbers.
pub data Removed { girder: Size? = none, hanger: Size? = none }

pub fn removed_by(revision: Revision, before: Blueprint) -> Removed {
  match revision {
    :remove_girder(girder) => Removed { girder }
    :remove(index) if before.pieces[index].is_hanger() => {
      Removed { hanger: before.pieces[..index].count(it => it.is_hanger()) }
    }
    else => Removed {}
  }
}

// The plan is built afresh on the new site, so that it keeps all of a plan's rules.
pub fn refitted(built: Plan, site: Site, removed: Removed) -> Plan fails InUse {
  claim if succeeds { identical(result.site, site) }

  // The buckets on girders that are still hung keep their holes and their bricks, and no others do.
  claim if succeeds {
    result.buckets == built.buckets.filter_map(it => kept_bucket(it, result.mounts, removed))
  }

  if removed.girder is some(girder) and built.mounts[girder] is not none { fail InUse.girder }
  var next = rehung(built, site, removed)
  buckets = built.buckets.filter_map(it => kept_bucket(it, next.mounts, removed))
  ties = built.ties.filter_map(it => kept_tie(it, next.mounts, removed))
  attach(edit next, buckets, ties) catch refusal { fail withdrawn(refusal) }
  next
}

// The girders that haven't changed are hung first, so that if two collide, the changed one goes.
fn rehung(built: Plan, site: Site, removed: Removed) -> Plan {
  claim identical(result.site, site) and result.buckets.is_empty()

  var next = Plan(site)
  for is_turn_of_changed in [false, true] {
    for old_girder, hung in built.mounts {
      mount = hung else continue
      girder = renumbered(old_girder, removed.girder) else continue
      hanger = renumbered(mount.hanger, removed.hanger) else continue
      has_changed = site.hangers[hanger] != built.site.hangers[mount.hanger]
        or site.supplies.girders[girder] != built.site.supplies.girders[old_girder]
      if has_changed != is_turn_of_changed { continue }

      // One that no longer fits stays in the yard.
      next.hang(girder, Mount { ..mount, hanger }) catch _ { continue }
    }
  }

  next
}

// It's none if its girder has been taken down.
fn kept_hole(hole: Hole, mounts: [Mount?], removed: Removed) -> Hole? {
  girder = try renumbered(hole.girder, removed.girder)
  if mounts.get(girder) is some(some(_)) { Hole { ..hole, girder } } else { none }
}

fn kept_bucket(bucket: Bucket, mounts: [Mount?], removed: Removed) -> Bucket? {
  spec girder = bucket.hook.hole.girder
  spec new_number = if removed.girder is some(gone) and gone < girder { girder - 1 } else { girder }
  claim (result is not none)
    == (removed.girder != girder and new_number < mounts.size and mounts[new_number] is not none)
  claim if result is some(it) {
    it.bricks == bucket.bricks
      and it.hook.column == bucket.hook.column
      and it.hook.hole.girder == new_number
      and it.hook.hole.notch == bucket.hook.hole.notch
  }

  hole = try kept_hole(bucket.hook.hole, mounts, removed)
  Bucket { ..bucket, hook: Hook { ..bucket.hook, hole } }
}

fn kept_tie(tie: Tie, mounts: [Mount?], removed: Removed) -> Tie? {
  Tie { from: try kept_hole(tie.from, mounts, removed), to: try kept_hole(tie.to, mounts, removed) }
}

fn attach(edit built: Plan, buckets: [Bucket], ties: [Tie]) {
  for index, bucket in buckets {
    built.add_bucket(bucket.hook)
    built.fill(index, bucket.bricks)
  }

  for tie in ties { built.add_tie(tie) }
}

fn withdrawn(refusal: Refusal) -> InUse {
  match refusal {
    :missing => :hole
    :no_buckets => :buckets
    :no_ropes => :ropes
    :no_bricks => :bricks
    else => panic("the plan had room for this before")
  }
}
