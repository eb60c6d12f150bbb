// The night or site that's open, and the steps that change it, here or in another tab.
import extra/undo
import ./carrying
import ./library
import ./progress
import ./refusals
import ./rules/change { Change }
import ./rules/design { borrowed_from_foreman }
import ./rules/levels { levels }
import ./rules/project { Project }
import ./rules/revision { Revision }
import ./rules/work { Edit, Work }

pub var work = library.find(progress.last_opened()) else library.puzzle(levels[0])
pub live id = @work.id()
pub live plan = @work.plan()

pub live project: Project? = if @work is :site(_, own) { own } else { none }

// This is none unless one of the nine nights is open.
pub live night_index = levels.find_where(level => level.id == @id)

var history = undo.History<Work>.new(max_steps: 200)
pub live can_undo = @history.can_undo()
pub live can_redo = @history.can_redo()

// Whatever may change the work has to call this first. A part in the hand refers to the plan by
// index, and the reason for refusing the last change is about the work as it was.
fn start_step() {
  carrying.put_back()
  refusals.forget_change()
}

pub fn open(take next: Work) {
  if next.id() == @id { return }
  start_step()
  @work = next
  @history.clear()
  progress.note_opened(@id)
}

// Makes the edit, or fails with an Objection.
pub fn apply(wanted: Edit) {
  start_step()
  adopt(@work.after(wanted))
}

// The same, but it shows any objection, and returns whether the edit was made.
pub fn attempt(wanted: Edit) -> Bool {
  apply(wanted) catch objection {
    refusals.refuse_change(objection.reason())
    return false
  }

  true
}

pub fn make(change: Change) { _ = attempt(:plan(change)) }
pub fn revise(revision: Revision) { _ = attempt(:site(revision)) }

// Replaces the work, as one step that can be undone.
pub fn adopt(take next: Work) {
  start_step()
  if next == @work { return }
  @history.record(replace(edit @work, library.save(next)))
}

// This differs from the work only once he has won, or another tab has changed or deleted it.
pub live saved_work = library.find(@id)

// Takes in another tab's change, as a step that can be undone. It isn't saved again, since that
// could overwrite the other tab's next change.
pub fn catch_up() {
  saved = copy @saved_work else return open(library.puzzle(levels[0]))
  if not saved.is_same_step(@work) {
    start_step()
    @history.record(@work)
  }

  @work = saved
}

pub fn clear() { adopt(@work.cleared()) }

pub fn borrow() {
  :puzzle(level, _) = copy @work else return
  adopt(:puzzle(level, borrowed_from_foreman(level)))
}

pub fn note_win() {
  library.note_win(@work)
  if edit @work is :site(_, own) { own.note_win(copy own.plan) }
}

pub fn undo_change() {
  start_step()
  if @history.undo(edit @work) { @work = library.save(@work) }
}

pub fn redo_change() {
  start_step()
  if @history.redo(edit @work) { @work = library.save(@work) }
}
