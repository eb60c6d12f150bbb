// Whether the player is working on their site or on its plan, and the piece that they've chosen.
import ./handling
import ./rules/blueprint { Kind }
import ./rules/grips { Choice }
import ./rules/placing { addition }
import ./workshop

pub table Mode | title: Str {
  site         | "Site"
  plan         | "Plan"
}

pub var mode = Mode.plan
pub live is_drawing = @mode == :site and workshop.project is not none

pub fn switch_to(next: Mode) {
  handling.let_go()
  @mode = next
}

var chosen = Choice.piece(0)

// The chosen piece may have been removed, by Undo or in another tab.
pub live choice: Choice = match (@chosen, workshop.project) {
  (:piece(index), some(project)) if index >= project.blueprint.pieces.size => :piece(0)
  else => @chosen
}

pub fn choose(next: Choice) { @chosen = next }

pub fn add(kind: Kind) {
  project = copy workshop.project else return
  if workshop.attempt(:site(addition(project, kind))) {
    @chosen = :piece(project.blueprint.pieces.size)
  }
}
