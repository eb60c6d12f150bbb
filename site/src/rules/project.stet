// A site of the player's own, with its plan and the best win on it.
import ./blueprint { Blueprint, Flaw, is_title }
import ./bylaws { keeps_bylaws }
import ./change { Change, build, changed }
import ./plan { Plan, Refusal }
import ./refit { InUse, refitted, removed_by }
import ./revision { Revision, revised }

// `best` will be the foreman's plan. Without one, the site can't be shared.
pub type Project {
  pub readonly title: Text,
  pub readonly blueprint: Blueprint,
  pub readonly plan: Plan,
  pub readonly best: Plan? = none,
}
  // It keeps every limit.
  claim is_title(@title) and keeps_bylaws(@blueprint)
  // The plan and the win are both for the site as it stands.
  claim identical(@plan.site, @blueprint.site())
  claim if @best is some(win) { win.site == @plan.site }

// Starts with an empty plan, or fails with a Flaw.
pub fn Project.new(title: Str, take blueprint: Blueprint) -> Project {
  claim succeeds == (is_title(title) and keeps_bylaws(blueprint))
  claim if succeeds {
    identical(result.blueprint, blueprint) and result.best is none
  }

  if not is_title(title) { fail Flaw.bad_title }
  if blueprint.flaw() is some(flaw) { fail flaw }
  Project { title, plan: Plan(blueprint.site()), blueprint }
}

pub fn Project.retitled(self, title: Str) -> Project {
  claim succeeds == is_title(title)
  claim if succeeds {
    identical(result.plan, @plan) and identical(result.best, @best)
  }

  if not is_title(title) { fail Flaw.bad_title }
  Project { ..self, title }
}

// Why a change to a site, its title or a plan was refused.
pub type Objection = flaw(Flaw) | in_use(InUse) | unbuildable(Refusal)

pub fn Objection.reason(self) -> Text {
  match self {
    :flaw(flaw) => flaw.reason
    :in_use(part) => part.reason
    :unbuildable(refusal) => refusal.reason
  }
}

// Changes the site, or fails with an Objection.
pub fn Project.revised(self, revision: Revision) -> Project {
  claim if succeeds {
    if result.blueprint == @blueprint { identical(result, self) } else { result.best is none }
  }

  blueprint = revised(@blueprint, revision) catch flaw { fail Objection.flaw(flaw) }
  if blueprint == @blueprint { return self }
  plan = refitted(@plan, blueprint.site(), removed_by(revision, @blueprint)) catch part {
    fail Objection.in_use(part)
  }

  Project { title: @title, blueprint, plan }
}

// Changes the plan, or fails with a Refusal.
pub fn Project.after(self, change: Change) -> Project {
  claim if succeeds {
    identical(result.blueprint, @blueprint) and identical(result.best, @best)
  }

  Project { ..self, plan: changed(@plan, change) }
}

// Replaces the plan with the one that these changes build.
pub fn Project.planned(self, changes: [Change]) -> Project {
  claim identical(result.blueprint, @blueprint) and identical(result.best, @best)

  Project { ..self, plan: build(@plan.site, changes) }
}

// Takes note of a win, if it was on this very site. A tie goes to the earlier one.
pub fn Project.note_win(edit self, win: Plan) {
  spec is_better = win.site == (old @plan).site
    and (old @best is none or old @best is some(it) and win.bricks_used() < it.bricks_used())
  claim if not is_better { identical(self, old self) }
  claim if is_better { @best is some(it) and it == win }
  claim identical(@plan, old @plan) and identical(@blueprint, old @blueprint)

  if win.site != @plan.site { return }
  if @best is some(best) and best.bricks_used() <= win.bricks_used() { return }
  @best = win
}

// Takes in the win of an earlier version, unless the site has changed since.
pub fn Project.recalling(self, earlier: Project) -> Project {
  claim identical(result.blueprint, @blueprint) and identical(result.plan, @plan)
  claim if earlier.blueprint != @blueprint { identical(result, self) }

  if earlier.blueprint != @blueprint { return self }
  var project = Project { ..self, best: none }
  if earlier.best is some(win) { project.note_win(win) }
  if @best is some(win) { project.note_win(win) }
  project
}
