// Putting a copy of the plan aside, and bringing it back.
import ./progress
import ./rules/design { Design }
import ./words { aside_words }
import ./workshop

// The copy that's been put aside on this night. The player's own sites have none.
live kept: Design? = if workshop.work is :puzzle(level, _) {
  progress.copy_for(level)
} else {
  none
}

fn put_aside() {
  :puzzle(level, design) = workshop.work else return
  progress.put_aside(level, design)
}

fn bring_back() {
  :puzzle(level, _) = copy workshop.work else return
  workshop.adopt(:puzzle(level, @kept else return))
}

pub view PutAside() {
  <div class="put-aside">
    <button disabled={workshop.plan.holes().is_empty()} on.click={put_aside()}>"Put aside"</button>
    <button disabled={@kept is none} on.click={bring_back()}>"Bring back"</button>
    <p role="status">{aside_words(@kept?.plan)}</p>
  </div>
}
