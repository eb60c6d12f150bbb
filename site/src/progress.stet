// What the browser remembers: the plan for each night, and the fewest bricks that have won it.
import json { Json }
import storage
import ./rules/change { Change, build, recipe }
import ./rules/levels { Level, levels }
import ./rules/plan { Plan }

// Each key is a level's id.
data Progress is Json {
  open: Text = "",
  plans: Map<Text, List<Change>> = Map(),
  fewest_bricks: Map<Text, Size> = Map(),
}

live saved = storage.slot("progress", Progress {})

pub fn last_opened() -> Int {
  levels.find_where(level => level.id == @saved.value.open) else 0
}

pub fn note_opened(level: Level) { @saved.change(it => it.open = copy level.id) }

pub fn plan_for(level: Level) -> Plan {
  build(level.site, @saved.value.plans.get(level.id) else [])
}

pub fn save_plan(level: Level, built: Plan) {
  @saved.change(it => it.plans[level.id] = recipe(built))
}

pub fn fewest_bricks(level: Level) -> Size? { @saved.value.fewest_bricks.get(level.id) }

pub fn note_win(level: Level, bricks: Size) {
  @saved.change(
    it => it.fewest_bricks[level.id] = min(bricks, it.fewest_bricks.get(level.id) else bricks)
  )
}

// A star is for using no more bricks than the foreman does.
pub table Award | mark: Str | words: Str {
  unsolved      | ""        | ""
  solved        | "✓"       | ", solved"
  star          | "★"       | ", solved with a star"
}

pub fn award(level: Level) -> Award {
  bricks = fewest_bricks(level) else return :unsolved
  if bricks <= level.par() { :star } else { :solved }
}
