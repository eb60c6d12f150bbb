// What the list of parts offers, for someone who'd rather not drag things.
import ./change { Change }
import ./hand { column_at }
import ./building { last_notch }
import ./layout { hole_place }
import ./plan { Hole, Hook, Mount, Plan, Tie }
import ./vector { xy }

// Every way that this girder could hang, with the others where they are.
pub fn mounts_for(built: Plan, girder: Size) -> List<Mount> {
  var mounts = List<Mount>()
  for hanger in 0..built.site.hangers.size {
    for notch in 0..=last_notch(built.site.supplies.girders[girder]) {
      mount = Mount { hanger, notch }
      if built.obstacle(girder, mount) is none { mounts.push(mount) }
    }
  }

  mounts
}

fn free_holes(built: Plan) -> List<Hole> {
  built.holes().filter(hole => not built.buckets.any(bucket => bucket.hook.hole == hole))
}

// Each of these puts a new part in the first free place, and is none if there's no way to add one.
pub fn new_bucket(built: Plan) -> Change? {
  if built.spare_buckets() == 0 { return none }
  :add_bucket(Hook { hole: try free_holes(built).first() })
}

pub fn new_counterweight(built: Plan) -> Change? {
  if built.spare_buckets() == 0 or built.spare_ropes() == 0 { return none }
  hole = try free_holes(built).last()
  :add_bucket(Hook { hole, column: column_at(hole_place(built, hole) + xy(1.5, 0.0)) })
}

pub fn new_tie(built: Plan) -> Change? {
  if built.spare_ropes() == 0 { return none }
  from = try built.holes().first()
  :add_tie(Tie { from, to: try built.holes().first_where(hole => hole.girder != from.girder) })
}
