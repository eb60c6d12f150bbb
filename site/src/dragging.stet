// The piece of a site that's being dragged, and the site as it would be if that were let go.
import ./drawing_board
import ./paint/surveying { Outline }
import ./rules/blueprint { Blueprint }
import ./rules/grips { Choice, Grip, bounds_of, dragged }
import ./rules/project { Objection, Project }
import ./rules/revision { Revision, proposed }
import ./rules/vector { Vector }
import ./words { drag_caption }
import ./workshop

// `of` is the site as it was when the drag began. If Undo or another tab changes that, the drag
// does nothing.
data Drag { of: Blueprint, grip: Grip, from: Vector, to: Vector }
var drag: Drag? = none

pub fn begin(grip: Grip, point: Vector) {
  project = workshop.project else return
  drawing_board.choose(grip.choice)
  @drag = Drag { of: project.blueprint, grip, from: point, to: point }
}

pub fn move_to(point: Vector) {
  if edit @drag is some(it) { it.to = point }
}

pub fn cancel() { @drag = none }

pub fn finish() {
  wanted = copy @revision
  @drag = none
  workshop.revise(wanted else return)
}

live revision: Revision? = if @drag is some(it) and workshop.project?.blueprint == it.of {
  dragged(it.of, it.grip, it.from, it.to)
} else {
  none
}

// The project as it would be if the drag ended now, and why that would be refused, if it would.
pub data Preview { project: Project, outline: Outline, objection: Objection? = none }

pub live preview: Preview? = if drawing_board.is_drawing and workshop.project is some(project) {
  preview_of(project, drawing_board.choice, @revision)
} else {
  none
}

fn preview_of(project: Project, held: Choice, wanted: Revision?) -> Preview {
  var outline = Outline { bounds: bounds_of(project.blueprint, held) }
  change = wanted else return Preview { project, outline }
  if change is :remove(_) {
    outline.caption = "Remove"
  } else {
    tried = proposed(project.blueprint, change) catch _ { panic("only a removal can fail") }
    outline = Outline { bounds: bounds_of(tried, held), caption: drag_caption(tried, change) }
  }

  next = project.revised(change) catch objection {
    outline.is_refused = true
    return Preview { project, outline, objection }
  }

  Preview { project: next, outline }
}
