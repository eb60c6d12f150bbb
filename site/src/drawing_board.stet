// Whether the player is working on their site or on its plan, and the piece that they've chosen
// or are dragging.
import ./paint/surveying { Outline }
import ./refusals
import ./rules/blueprint { Blueprint, Kind }
import ./rules/grips { Choice, Grip, bounds_of, dragged, grip_at }
import ./rules/placing { addition }
import ./rules/project { Objection, Project }
import ./rules/revision { Revision, proposed }
import ./rules/vector { Vector }
import ./words { drag_caption }
import ./workshop

pub table Mode | title: Str {
  site         | "Site"
  plan         | "Plan"
}

pub var mode = Mode.plan
pub live is_drawing = @mode == :site and workshop.project is not none

pub fn switch_to(next: Mode) {
  let_go()
  @mode = next
}

var chosen = Choice.piece(0)

// The chosen piece may have been removed, by Undo or in another tab.
pub live choice: Choice = match (@chosen, workshop.project) {
  (:piece(index), some(project)) if index >= project.blueprint.pieces.size => :piece(0)
  else => @chosen
}

pub fn choose(next: Choice) { @chosen = next }

pub fn add(kind: Kind) {
  project = copy workshop.project else return
  if workshop.attempt(:site(addition(project, kind))) {
    @chosen = :piece(project.blueprint.pieces.size)
  }
}

// `of` is the site as it was when the drag began. If Undo or another tab changes that, the drag
// does nothing.
data Drag { of: Blueprint, grip: Grip, from: Vector, to: Vector }
var drag: Drag? = none

// Puts down whatever is in the hand, be it a piece of the site or a part of the plan.
pub fn let_go() {
  @drag = none
  workshop.put_back()
  refusals.forget_change()
}

pub fn grip_under(point: Vector) -> Grip? { grip_at((try workshop.project).blueprint, point) }

pub fn press_at(point: Vector) {
  let_go()
  (some(project), some(grip)) = (workshop.project, grip_under(point)) else return
  @chosen = grip.choice
  @drag = Drag { of: project.blueprint, grip, from: point, to: point }
}

pub fn drag_to(point: Vector) {
  if edit @drag is some(it) { it.to = point }
}

pub fn release() {
  wanted = copy @revision
  @drag = none
  workshop.revise(wanted else return)
}

live revision: Revision? = if @drag is some(it) and workshop.project?.blueprint == it.of {
  dragged(it.of, it.grip, it.from, it.to)
} else {
  none
}

// The project as it would be if the drag ended now, and why that would be refused, if it would.
pub data Preview { project: Project, outline: Outline, objection: Objection? = none }

pub live preview: Preview? = if @is_drawing and workshop.project is some(project) {
  preview_of(project, @choice, @revision)
} else {
  none
}

fn preview_of(project: Project, held: Choice, wanted: Revision?) -> Preview {
  var outline = Outline { bounds: bounds_of(project.blueprint, held) }
  change = wanted else return Preview { project, outline }
  if change is :remove(_) {
    outline.caption = "Remove"
  } else {
    tried = proposed(project.blueprint, change) catch _ { panic("only a removal can fail") }
    outline = Outline { bounds: bounds_of(tried, held), caption: drag_caption(tried, change) }
  }

  next = project.revised(change) catch objection {
    outline.is_refused = true
    return Preview { project, outline, objection }
  }

  Preview { project: next, outline }
}
