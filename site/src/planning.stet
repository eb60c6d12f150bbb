// What's around the canvas while a plan is being made.
import icons { Icon }
import widgets/tabs { Panel, Tabs }
import ./carrying
import ./drawing_board { Mode }
import ./parts_list { PartsList }
import ./put_aside { PutAside }
import ./refusals
import ./rules/night { walker_kg }
import ./rules/project { Project }
import ./rules/rig { brick_kg }
import ./site_form { SiteForm }
import ./words { holding_advice, planning_advice, star_terms, stride_length }
import ./workshop

pub view PlanningBar() {
  <p role="status" class.refused={refusals.in_advice is not none}>
    if refusals.in_advice is some(reasons) {
      {reasons}
    } else if drawing_board.is_drawing {
      "Drag a piece to move it, or a dot to resize it. Choose Plan to hang the girders."
    } else if carrying.held is some(held) {
      {holding_advice(held)}
    } else {
      {planning_advice(workshop.plan)}
    }
  </p>
  <button
    class="icon"
    aria-label="Undo"
    title="Undo"
    disabled={not workshop.can_undo}
    on.click={workshop.undo_change()}
  >
    <Icon name={icons.undo_2}/>
  </button>
  <button
    class="icon"
    aria-label="Redo"
    title="Redo"
    disabled={not workshop.can_redo}
    on.click={redo()}
  >
    <Icon name={icons.redo_2}/>
  </button>
  <button disabled={workshop.plan.holes().is_empty()} on.click={workshop.clear()}>"Clear"</button>
}

// The click may have just taken an entry from a field.
fn redo() {
  if workshop.can_redo { return workshop.redo_change() }
  refusals.refuse_entry("What you typed was a new change, so there's nothing left to redo.")
}

pub view PlanningPanel() {
  if workshop.project is some(project) { <OwnSitePanel project={project}/> } else { <PlanPanel/> }
}

view OwnSitePanel(project: Project) {
  <Tabs
    id="mode"
    aria-label="What to work on"
    items={Mode.all}
    selected={drawing_board.mode}
    on.select={drawing_board.switch_to(value)}
  >
    view label(mode) { {mode.title} }
  </Tabs>
  <Panel id="mode">
    if drawing_board.is_drawing {
      <SiteForm key={workshop.id} project={project}/>
    } else {
      <PlanPanel/>
    }
  </Panel>
}

view PlanPanel() {
  if workshop.work is :puzzle(level, _) {
    <p>{level.brief}</p>
    // This goes above the list of parts, so that it stays put when a plan comes back.
    <PutAside/>
  }
  <PartsList/>
  <p class="tally">
    "Bricks: {workshop.plan.bricks_used()} in buckets, {workshop.plan.pile} in the pile"
  </p>
  if workshop.work is :puzzle(level, design) {
    <p class="terms">{star_terms(design.is_borrowed, level.par())}</p>
    <details key={level.id}>
      <summary>"Ask the foreman"</summary>
      if level.hint is some(hint) { <p>{hint}</p> }
      <button class="small" on.click={workshop.borrow()}>"Use the foreman's plan"</button>
    </details>
  }
  <p class="facts">
    "He weighs {walker_kg} kg, and a brick weighs {brick_kg} kg. His stride is {stride_length()}. Holes are measured from a girder's left end."
  </p>
}
