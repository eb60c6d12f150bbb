// Whether the player is working on their site or on its plan, and which piece they've chosen.
import ./rules/blueprint { Fixture, Kind }
import ./rules/placing { addition }
import ./workshop

pub table Mode | title: Str {
  site         | "Site"
  plan         | "Plan"
}

pub var mode = Mode.plan
pub live is_drawing = @mode == :site and workshop.project is not none

pub fn switch_to(next: Mode) {
  workshop.let_go()
  @mode = next
}

pub type Choice = piece(Size) | fixture(Fixture)

var chosen = Choice.piece(0)

// The chosen piece may have been removed, by Undo or in another tab.
pub live choice: Choice = match (@chosen, workshop.project) {
  (:piece(index), some(project)) if index >= project.blueprint.pieces.size => :piece(0)
  else => @chosen
}

pub fn choose(next: Choice) { @chosen = next }

pub fn add(kind: Kind) {
  project = copy workshop.project else return
  workshop.revise(addition(project, kind))
  if workshop.refusal is none { @chosen = :piece(project.blueprint.pieces.size) }
}
