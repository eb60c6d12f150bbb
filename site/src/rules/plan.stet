// What the player has rigged on a site. Every girder is level in a plan, since nothing moves until
// the night begins.
import json { Json }
import ./building { Site, girder_radius, hole_spacing, last_notch, site_width }
import ./vector { Rectangle, Vector, xy }

// A girder hangs from a hanger by the hole `notch`.
pub data Mount is Json { hanger: Size, notch: Size }
pub data Hole is Json { girder: Size, notch: Size }

// A place along the jib, in half meters.
pub type Column = Int where 1 <= it <= 39

// A bucket hangs under its hole and pulls it down. If it has a column, it's a counterweight, which
// hangs there on a rope over the pulleys and pulls the hole up.
pub data Hook is Json { hole: Hole, column: Column? = none }
pub data Bucket is Json { hook: Hook, bricks: Size = 0 }

// A rope that goes from one girder, over the pulleys, to another.
pub data Tie is Json { from: Hole, to: Hole }

pub table Refusal | reason: Str {
  missing         | "That part isn't on the site."
  hanger_taken    | "Another girder is hanging there."
  no_room         | "The girder doesn't fit there."
  hook_taken      | "Another bucket is hanging there."
  same_girder     | "A rope has to lead to another girder, or to a bucket."
  no_buckets      | "There are no buckets left in the yard."
  no_ropes        | "There are no ropes left in the yard."
  no_bricks       | "There are no bricks left in the pile."
  empty_bucket    | "That bucket is empty."
}

pub type Plan {
  pub readonly site: Site,
  pub readonly mounts: List<Mount?>,
  pub readonly buckets: List<Bucket> = [],
  pub readonly ties: List<Tie> = [],
  pub readonly pile: Size,
}
  // Each brick is in one bucket or in the pile.
  claim @pile + @buckets.sum(bucket => bucket.bricks) == @site.supplies.bricks
  // Nothing is used that wasn't delivered.
  claim @mounts.size == @site.supplies.girders.size
  claim @buckets.size <= @site.supplies.buckets
  claim ropes_used(@buckets, @ties) <= @site.supplies.ropes
  // No change adds to what was delivered, or alters the site, and one that's refused does nothing.
  claim every method {
    identical(@site, old @site) and (succeeds or identical(self, old self))
  }
  // Every bucket and rope is on a hole of a girder that's hung, so no brick is left in the air.
  claim every bucket in @buckets { is_hung(@site, @mounts, bucket.hook.hole) }
  claim every tie in @ties {
    is_hung(@site, @mounts, tie.from) and is_hung(@site, @mounts, tie.to)
  }
  // Each part could be put where it is with all the others in place, so a plan can be built again.
  claim every girder, mount in @mounts {
    if mount is some(it) { fits(@site, girder, it) }
  }
  claim every girder, mount in @mounts {
    every other, other_mount in @mounts {
      if other != girder and (mount, other_mount) is (some(it), some(hung)) {
        it.hanger != hung.hanger
          and not outline(@site, other, hung).overlaps(outline(@site, girder, it))
      }
    }
  }
  claim every later in 0..@buckets.size {
    every earlier in 0..later { @buckets[earlier].hook != @buckets[later].hook }
  }
  claim every tie in @ties { tie.from.girder != tie.to.girder }

spec fn fits(site: Site, girder: Size, mount: Mount) -> Bool {
  girder < site.supplies.girders.size
    and mount.hanger < site.hangers.size
    and mount.notch <= 2 * site.supplies.girders[girder]
    and is_clear(site, outline(site, girder, mount))
}

spec fn is_hung(site: Site, mounts: [Mount?], hole: Hole) -> Bool {
  hole.girder < mounts.size
    and hole.girder < site.supplies.girders.size
    and mounts[hole.girder] is not none
    and hole.notch <= 2 * site.supplies.girders[hole.girder]
}

pub fn Plan.new(take site: Site) -> Plan {
  claim identical(result.site, site) and result.buckets.is_empty()

  mounts = List<Mount?>.filled(site.supplies.girders.size, none)
  Plan { mounts, pile: site.supplies.bricks, site }
}

fn ropes_used(buckets: [Bucket], ties: [Tie]) -> Int {
  ties.size + buckets.sum(bucket => bucket.hook.ropes())
}

fn Hook.ropes(self) -> Size {
  if @column is none { 0 } else { 1 }
}

pub fn Plan.spare_ropes(self) -> Int { @site.supplies.ropes - ropes_used(@buckets, @ties) }
pub fn Plan.spare_buckets(self) -> Int { @site.supplies.buckets - @buckets.size }

pub fn Plan.bricks_used(self) -> Int {
  claim result == @buckets.sum(bucket => bucket.bricks)

  @site.supplies.bricks - @pile
}

// Where a hole is. It's none if there's no such hole, or its girder is in the yard.
pub fn Plan.place_of(self, hole: Hole) -> Vector? {
  mount = try try @mounts.get(hole.girder)
  if hole.notch > last_notch(@site.supplies.girders[hole.girder]) { return none }
  @site.hangers[mount.hanger].at + xy(F64(hole.notch - mount.notch) * hole_spacing, 0.0)
}

// The holes of every girder that's hung.
pub fn Plan.holes(self) -> List<Hole> {
  var holes = List<Hole>()
  for girder, length in @site.supplies.girders {
    if @mounts[girder] is none { continue }
    for notch in 0..=last_notch(length) { holes.push(Hole { girder, notch }) }
  }

  holes
}

fn is_clear(site: Site, bounds: Rectangle) -> Bool {
  is_off_site = bounds.left < 0.0 or bounds.right > site_width
  not is_off_site and not site.blocks.any(block => block.bounds.overlaps(bounds))
}

fn outline(site: Site, girder: Size, mount: Mount) -> Rectangle {
  at = site.hangers[mount.hanger].at
  left = at.x - F64(mount.notch) * hole_spacing
  Rectangle {
    left: left - girder_radius,
    right: left + F64(site.supplies.girders[girder]) + girder_radius,
    bottom: at.y - girder_radius,
    top: at.y + girder_radius,
  }
}

// Says why a girder can't hang this way, or gives none if it can.
pub fn Plan.obstacle(self, girder: Size, mount: Mount) -> Refusal? {
  length = @site.supplies.girders.get(girder) else return :missing
  if mount.hanger >= @site.hangers.size or mount.notch > last_notch(length) { return :missing }

  bounds = outline(@site, girder, mount)
  for other, other_mount in @mounts {
    if other == girder { continue }
    hung = other_mount else continue
    if hung.hanger == mount.hanger { return :hanger_taken }
    if outline(@site, other, hung).overlaps(bounds) { return :no_room }
  }

  if not is_clear(@site, bounds) { return :no_room }
  none
}

// Hangs a girder, or moves it along with whatever is attached to it.
pub fn Plan.hang(edit self, girder: Size, mount: Mount) {
  claim succeeds == ((old self).obstacle(girder, mount) is none)
  claim if succeeds { @mounts[girder] == mount }
  claim @buckets == old @buckets

  if @obstacle(girder, mount) is some(refusal) { fail refusal }
  @mounts[girder] = mount
}

// Its buckets and ropes go back to the yard with it, and their bricks go back to the pile.
pub fn Plan.take_down(edit self, girder: Size) {
  claim succeeds == (girder < @mounts.size)
  claim if succeeds {
    @buckets == (old @buckets).filter(it => it.hook.hole.girder != girder)
      and @ties == (old @ties).filter(it => it.from.girder != girder and it.to.girder != girder)
  }

  if girder >= @mounts.size { fail Refusal.missing }
  @mounts[girder] = none
  @ties.retain(tie => tie.from.girder != girder and tie.to.girder != girder)
  @pile += @buckets.filter(it => it.hook.hole.girder == girder).sum(bucket => bucket.bricks)
  @buckets.retain(it => it.hook.hole.girder != girder)
}

pub fn Plan.add_bucket(edit self, hook: Hook) {
  claim if succeeds { @buckets == old @buckets + [Bucket { hook, bricks: 0 }] }

  if @spare_buckets() == 0 { fail Refusal.no_buckets }
  @check_hook(hook, spare_ropes: @spare_ropes())
  @buckets.push(Bucket { hook })
}

// The bricks stay in it.
pub fn Plan.move_bucket(edit self, index: Size, hook: Hook) {
  claim @pile == old @pile and @buckets.size == old @buckets.size
  claim every at, bucket in old @buckets {
    @buckets[at] == if succeeds and at == index { Bucket { ..bucket, hook } } else { bucket }
  }

  from = (@buckets.get(index) else fail Refusal.missing).hook
  if hook != from {
    @check_hook(hook, spare_ropes: @spare_ropes() + from.ropes())
  }

  @buckets[index].hook = hook
}

fn Plan.check_hook(self, hook: Hook, spare_ropes: Int = 0) {
  if @place_of(hook.hole) is none { fail Refusal.missing }
  if hook.ropes() > spare_ropes { fail Refusal.no_ropes }
  if @buckets.any(bucket => bucket.hook == hook) { fail Refusal.hook_taken }
}

pub fn Plan.remove_bucket(edit self, index: Size) {
  claim succeeds == (index < old @buckets.size)
  claim if succeeds { @pile == old @pile + (old @buckets)[index].bricks }
  claim if succeeds {
    @buckets == (old @buckets)[..index] + (old @buckets)[index + 1..]
  }

  if index >= @buckets.size { fail Refusal.missing }
  @pile += @buckets.remove(index).bricks
}

// Moves bricks between the pile and a bucket, until it has this many.
pub fn Plan.fill(edit self, index: Size, bricks: Int) {
  claim succeeds
    == (index < old @buckets.size and 0 <= bricks <= old @pile + (old @buckets)[index].bricks)
  claim if succeeds {
    @buckets[index] == Bucket { ..(old @buckets)[index], bricks }
  }

  claim @buckets.size == old @buckets.size
  claim every other, bucket in old @buckets { other == index or @buckets[other] == bucket }

  held = (@buckets.get(index) else fail Refusal.missing).bricks
  if bricks < 0 { fail Refusal.empty_bucket }
  if bricks - held > @pile { fail Refusal.no_bricks }
  @pile -= bricks - held
  @buckets[index].bricks = bricks
}

pub fn Plan.add_tie(edit self, tie: Tie) {
  claim @buckets == old @buckets

  if @spare_ropes() == 0 { fail Refusal.no_ropes }
  @check_tie(tie)
  @ties.push(tie)
}

pub fn Plan.move_tie(edit self, index: Size, tie: Tie) {
  claim @buckets == old @buckets

  if index >= @ties.size { fail Refusal.missing }
  @check_tie(tie)
  @ties[index] = tie
}

fn Plan.check_tie(self, tie: Tie) {
  if @place_of(tie.from) is none or @place_of(tie.to) is none { fail Refusal.missing }
  if tie.from.girder == tie.to.girder { fail Refusal.same_girder }
}

pub fn Plan.remove_tie(edit self, index: Size) {
  claim @buckets == old @buckets

  if index >= @ties.size { fail Refusal.missing }
  _ = @ties.remove(index)
}
