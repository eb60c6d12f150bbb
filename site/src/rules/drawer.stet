// The plans that have been put aside, as they're saved.
import json { Json }
import ./change { Change, build, recipe }
import ./design { Design }
import ./levels { Level }

// A copy remembers whose plan it was, or putting the foreman's aside would be a way to a star.
data SavedCopy is Json { plan: List<Change>, is_borrowed: Bool }

// Each key is a level's id.
pub type Drawer { copies: Map<Text, SavedCopy> = Map() }

pub Drawer is Json

pub fn Drawer.new() -> Drawer { Drawer {} }

// It's none if nothing has been put aside on this night.
pub fn Drawer.copy_for(self, level: Level) -> Design? {
  saved = try @copies.get(level.id)
  Design(build(level.site, saved.plan), was_borrowed: saved.is_borrowed)
}

// Replaces any earlier copy for this night.
pub fn Drawer.put_aside(edit self, level: Level, design: Design) {
  // It comes back just as it is now, borrowed or not, and every other night keeps what it had.
  claim if identical(design.plan.site, level.site) { identical(@copy_for(level), some(design)) }
  claim every other: Level {
    other.id == level.id or identical(@copy_for(other), (old self).copy_for(other))
  }

  @copies[level.id] = SavedCopy { plan: recipe(design.plan), is_borrowed: design.is_borrowed }
}
