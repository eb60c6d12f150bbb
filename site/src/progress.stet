// What the browser remembers: the plan for each night, and the fewest bricks that have won it.
import json { Json }
import storage
import ./rules/change { Change, build, recipe }
import ./rules/design { Design }
import ./rules/levels { Level, levels }

// Each key is a level's id. `borrowed` has the nights whose plans are borrowed.
data Progress is Json {
  open: Text = "",
  plans: Map<Text, List<Change>> = Map(),
  borrowed: Set<Text> = Set(),
  fewest_bricks: Map<Text, Size> = Map(),
}

live saved = storage.slot("progress", Progress {})

pub fn last_opened() -> Int {
  levels.find_where(level => level.id == @saved.value.open) else 0
}

pub fn note_opened(level: Level) { @saved.change(it => it.open = copy level.id) }

pub fn design_for(level: Level) -> Design {
  built = build(level.site, @saved.value.plans.get(level.id) else [])
  Design(built, was_borrowed: @saved.value.borrowed.has(level.id))
}

pub fn save_design(level: Level, design: Design) {
  @saved.change(it => {
    it.plans[level.id] = recipe(design.plan)
    it.borrowed.swap_remove(level.id)
    if design.is_borrowed { it.borrowed.add(level.id) }
  })
}

pub fn fewest_bricks(level: Level) -> Size? { @saved.value.fewest_bricks.get(level.id) }

pub fn note_win(level: Level, bricks: Size) {
  @saved.change(
    it => it.fewest_bricks[level.id] = min(bricks, it.fewest_bricks.get(level.id) else bricks)
  )
}

// A star is for using no more bricks than the foreman does.
pub table Award | mark: Str | words: Str {
  unsolved      | ""        | ""
  solved        | "✓"       | ", solved"
  star          | "★"       | ", solved with a star"
}

pub fn award(level: Level) -> Award {
  bricks = fewest_bricks(level) else return :unsolved
  if bricks <= level.par() { :star } else { :solved }
}
