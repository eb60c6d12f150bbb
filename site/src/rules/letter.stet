// A night as it travels in a link. Links that have been sent must go on opening.
import codec
import json { Json }
import ./blueprint { Blueprint, Flaw, is_title }
import ./bylaws { keeps_bylaws }
import ./change { Change, changed, recipe }
import ./levels { Level }
import ./night { play_night }
import ./plan { Plan, Refusal }
import ./project { Project }

// `plan` builds the foreman's plan.
pub data Letter is Json { title: Text, blueprint: Blueprint, plan: List<Change> }

// It's none until the site has been won as it stands.
pub fn letter_for(project: Project) -> Letter? {
  claim (result is none) == (project.best is none)

  Letter { title: project.title, blueprint: project.blueprint, plan: recipe(try project.best) }
}

const prefix = "night="

// What goes after the # of a link.
pub fn Letter.fragment(self) -> Text { "{prefix}{codec.base64_url(json.encode(self))}" }

// The id spells out the site and the foreman's plan, so two that differ can never share a saved
// game. The title is no part of it.
pub fn Letter.id(self) -> Text { "link:{json.encode(@blueprint)}{json.encode(@plan)}" }

pub fn Letter.flaw(self) -> Flaw? {
  if is_title(@title) { @blueprint.flaw() } else { :bad_title }
}

// It's only for a letter that has no flaw.
pub fn Letter.level(self) -> Level {
  Level {
    id: @id(),
    title: @title,
    brief: "This night came in a link. It can be won, since whoever made it has got him to bed.",
    hint: none,
    site: @blueprint.site(),
    answer: @plan,
  }
}

pub type BadLink = unreadable | flawed(Flaw) | unbuildable(Refusal) | losing

// Fails with a BadLink, unless the night keeps every limit and its foreman's plan wins.
pub fn read_letter(fragment: Str) -> Letter {
  claim if succeeds { is_title(result.title) and keeps_bylaws(result.blueprint) }
  claim if succeeds { play_night(result.level().foremans_plan()).ending == :in_bed }

  sent = decoded(fragment) else fail BadLink.unreadable
  if sent.flaw() is some(flaw) { fail BadLink.flawed(flaw) }
  var built = Plan(sent.blueprint.site())
  for change in sent.plan {
    built = changed(built, change) catch refusal { fail BadLink.unbuildable(refusal) }
  }

  // Only the finished plan is kept, and it's played just as the player would borrow it.
  letter = Letter { ..sent, plan: recipe(built) }
  if play_night(letter.level().foremans_plan()).ending != :in_bed { fail BadLink.losing }
  letter
}

fn decoded(fragment: Str) -> Letter? {
  bytes = try codec.from_base64(try fragment.strip_prefix(prefix))
  json.try_decode<Letter>(try bytes.utf8())
}
