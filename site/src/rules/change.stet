// A change to a plan, as a value, so that one can be previewed, saved or given as a hint.
import json { Json }
import ./building { Site }
import ./plan { Bucket, Hook, Mount, Plan, Tie }

pub type Change =
  | hang(girder: Size, mount: Mount)
  | take_down(girder: Size)
  | add_bucket(Hook)
  | move_bucket(index: Size, hook: Hook)
  | remove_bucket(index: Size)
  | fill(index: Size, bricks: Int)
  | add_tie(Tie)
  | move_tie(index: Size, tie: Tie)
  | remove_tie(index: Size)

pub Change is Json

// Every bucket keeps its bricks, but for those that the change fills or takes down.
spec fn spares_other_bricks(before: [Bucket], after: [Bucket], change: Change) -> Bool {
  match change {
    :take_down(girder) => after == before.filter(it => it.hook.hole.girder != girder)
    :remove_bucket(index) => index < before.size and after == before[..index] + before[index + 1..]
    :add_bucket(hook) => after == before + [Bucket { hook, bricks: 0 }]
    :move_bucket(_, _) => after.size == before.size
      and every at, bucket in before { after[at].bricks == bucket.bricks }
    :fill(index, bricks) => after.size == before.size and every at, bucket in before {
      after[at].bricks == if at == index { bricks } else { bucket.bricks }
    }
    else => after == before
  }
}

// Makes the change, or fails with a Refusal.
fn apply(edit built: Plan, change: Change) {
  claim if succeeds {
    spares_other_bricks(old built.buckets, built.buckets, change)
  }

  claim if fails { identical(built, old built) }

  match change {
    :hang(girder, mount) => built.hang(girder, mount)
    :take_down(girder) => built.take_down(girder)
    :add_bucket(hook) => built.add_bucket(hook)
    :move_bucket(index, hook) => built.move_bucket(index, hook)
    :remove_bucket(index) => built.remove_bucket(index)
    :fill(index, bricks) => built.fill(index, bricks)
    :add_tie(tie) => built.add_tie(tie)
    :move_tie(index, tie) => built.move_tie(index, tie)
    :remove_tie(index) => built.remove_tie(index)
  }
}

pub fn changed(take before: Plan, change: Change) -> Plan {
  claim if succeeds { identical(result.site, before.site) }
  claim if succeeds { spares_other_bricks(before.buckets, result.buckets, change) }

  var after = before
  apply(edit after, change)
  after
}

// A bare site after each change in turn, apart from any that's refused.
spec fn after_all(site: Site, changes: [Change]) -> Plan {
  last = changes.last() else return Plan(site)
  before = after_all(site, changes[..changes.size - 1])
  changed(before, last) catch _ { return before }
}

// Makes each change in turn on a bare site, and skips any that's refused. A saved plan is read this
// way, so one that's been tampered with can't break a rule.
pub fn build(site: Site, changes: [Change]) -> Plan {
  claim identical(result.site, site)
  claim identical(result, after_all(site, changes))

  var built = Plan(site)
  for change in changes {
    apply(edit built, change) catch _ { continue }
  }

  built
}

// Says that `part` has just the first so many of a plan's girders, buckets and ropes.
spec fn is_start_of(whole: Plan, part: Plan, girders: Int, buckets: Int, ties: Int) -> Bool {
  identical(part.site, whole.site)
    and part.buckets == whole.buckets[..buckets]
    and part.ties == whole.ties[..ties]
    and every girder, mount in part.mounts {
      mount == if girder < girders { whole.mounts[girder] } else { none }
    }
}

// The changes that build this plan from a bare site.
pub fn recipe(built: Plan) -> List<Change> {
  claim identical(after_all(built.site, result), built)

  var changes = List<Change>()
  for girder, mount in built.mounts {
    invariant is_start_of(built, after_all(built.site, changes), girder, 0, 0)

    if mount is some(it) { changes.push(:hang(girder, it)) }
  }

  for index, bucket in built.buckets {
    invariant is_start_of(built, after_all(built.site, changes), built.mounts.size, index, 0)

    changes.push(:add_bucket(bucket.hook))
    changes.push(:fill(index, bucket.bricks))
  }

  for index, tie in built.ties {
    invariant is_start_of(
      built,
      after_all(built.site, changes),
      built.mounts.size,
      built.buckets.size,
      index,
    )

    changes.push(:add_tie(tie))
  }

  changes
}
