// What the player has open: a night to solve, or a site of their own.
import ./change { Change }
import ./design { Design }
import ./levels { Level }
import ./plan { Plan }
import ./project { Objection, Project }
import ./revision { Revision }

pub type Work = puzzle(level: Level, design: Design) | site(number: Int, project: Project)

// A level's id never begins this way.
pub fn site_id(number: Int) -> Text { "site:{number}" }

pub fn Work.id(self) -> Text {
  match self {
    :puzzle(level, _) => level.id
    :site(number, _) => site_id(number)
  }
}

pub fn Work.title(self) -> Text {
  match self {
    :puzzle(level, _) => level.title
    :site(_, project) => project.title
  }
}

pub fn Work.plan(self) -> Plan {
  match self {
    :puzzle(_, design) => design.plan
    :site(_, project) => project.plan
  }
}

// Anything that the player can ask for and be refused.
pub type Edit = plan(Change) | site(Revision) | title(Text)

// Only a site of the player's own can be revised or retitled, so that leaves a puzzle as it is.
pub fn Work.after(self, wanted: Edit) -> Work fails Objection {
  match (self, wanted) {
    (:puzzle(level, design), :plan(change)) =>
      :puzzle(level, design.after(change) catch e { fail Objection.unbuildable(e) })
    (:puzzle(_, _), _) => self
    (:site(number, project), :plan(change)) =>
      :site(number, project.after(change) catch e { fail Objection.unbuildable(e) })
    (:site(number, project), :site(revision)) => :site(number, project.revised(revision))
    (:site(number, project), :title(title)) =>
      :site(number, project.retitled(title) catch flaw { fail Objection.flaw(flaw) })
  }
}

pub fn Work.cleared(self) -> Work {
  match self {
    :puzzle(level, _) => :puzzle(level, Design(Plan(level.site)))
    :site(number, project) => :site(number, project.planned([]))
  }
}

// A win isn't a step that can be undone, so this leaves out which has won.
pub fn Work.is_same_step(self, other: Work) -> Bool {
  (:site(_, own), :site(_, others)) = (self, other) else return self == other
  own.title == others.title and own.blueprint == others.blueprint and own.plan == others.plan
}
