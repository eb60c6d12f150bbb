// What the browser remembers: each night's plan, any that's put aside, and how it has been won.
import json { Json }
import storage
import ./rules/change { Change, build, recipe }
import ./rules/design { Design }
import ./rules/drawer { Drawer }
import ./rules/levels { Level }

// Each key is a level's id. `borrowed` has the nights whose plans are borrowed. A win with such a
// plan goes in `borrowed_wins`, so `fewest_bricks` counts only the player's own.
data Progress is Json {
  open: Text = "",
  plans: Map<Text, List<Change>> = Map(),
  borrowed: Set<Text> = Set(),
  fewest_bricks: Map<Text, Size> = Map(),
  borrowed_wins: Set<Text> = Set(),
}

live saved = storage.slot("progress", Progress {})

pub fn last_opened() -> Text { @saved.value.open }
pub fn note_opened(id: Str) { @saved.change(it => it.open = id) }

pub fn design_for(level: Level) -> Design {
  built = build(level.site, @saved.value.plans.get(level.id) else [])
  Design(built, was_borrowed: @saved.value.borrowed.has(level.id))
}

pub fn save_design(level: Level, design: Design) { @saved.change(it => it.keep(level.id, design)) }

fn Progress.keep(edit self, id: Str, design: Design) {
  claim @borrowed.has(id) == design.is_borrowed
  claim every other: Text {
    other == id or @borrowed.has(other) == (old @borrowed).has(other)
  }

  claim every other: Text { other == id or @plans.get(other) == (old @plans).get(other) }

  claim identical(self, Progress { ..old self, plans: @plans, borrowed: @borrowed })

  @plans[id] = recipe(design.plan)
  @borrowed.swap_remove(id)
  if design.is_borrowed { @borrowed.add(id) }
}

// The copies have a slot of their own, so that a tab that's still running an older page can't drop
// them.
live drawer = storage.slot("drawer", Drawer())

pub fn copy_for(level: Level) -> Design? { @drawer.value.copy_for(level) }
pub fn put_aside(level: Level, design: Design) { @drawer.change(it => it.put_aside(level, design)) }

pub fn note_win(level: Level, design: Design) { @saved.change(it => it.add_win(level.id, design)) }

fn Progress.add_win(edit self, id: Str, design: Design) {
  // A win earns a star just if the plan is the player's own, and has few enough bricks.
  claim every par: Int {
    spec has_earned = not design.is_borrowed and design.plan.bricks_used() <= par
    @award(id, par)
      == if has_earned or (old self).award(id, par) == :star { :star } else { :solved }
  }

  // No night's star is taken away, and a borrowed plan brings none to any night.
  claim every night: Text {
    every par: Int {
      spec (before, after) = ((old self).award(night, par), @award(night, par))
      (if before == :star { after == :star })
        and (if design.is_borrowed and after == :star { before == :star })
        and (night == id or after == before)
    }
  }

  if design.is_borrowed {
    @borrowed_wins.add(id)
    return
  }

  bricks = design.plan.bricks_used()
  @fewest_bricks[id] = min(bricks, @fewest_bricks.get(id) else bricks)
}

// A star is for using no more bricks than the foreman does, in a plan of the player's own.
pub table Award | mark: Str | words: Str {
  unsolved      | ""        | ""
  solved        | "✓"       | ", solved"
  star          | "★"       | ", solved with a star"
}

pub fn award(level: Level) -> Award { @saved.value.award(level.id, level.par()) }

fn Progress.award(self, id: Str, par: Int) -> Award {
  if @fewest_bricks.get(id) is some(bricks) {
    return if bricks <= par { :star } else { :solved }
  }

  if @borrowed_wins.has(id) { :solved } else { :unsolved }
}
