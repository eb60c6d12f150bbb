// Sending a site as a link, and opening one that has been sent.
import browser
import router
import ./library
import ./projector
import ./rules/letter { Letter, letter_for, read_letter }
import ./rules/project { Project }
import ./words { link_complaint }

fn link_to(letter: Letter) -> Text {
  "{window.location.origin}{window.location.pathname}#{letter.fragment()}"
}

data Copied { letter: Letter, link: Text, has_worked: Bool }

pub view Share(project: Project) {
  live letter = letter_for(project)

  // What was last shared shows only for as long as it's what would be shared now.
  var copied: Copied? = none
  var is_turned_down = false

  fn share() {
    @is_turned_down = @letter is none
    sent = copy @letter else return
    link = link_to(sent)
    has_worked = await Clipboard.write(link)
    @copied = Copied { letter: sent, link, has_worked }
  }

  <section class="share" aria-label="Sharing">
    <button on.click={await share()}>"Share"</button>
    if project.best is some(best) {
      terms = "a star allows {best.bricks_used().with_noun("brick", "bricks")}"
      if @copied is some(it) and it.letter == @letter {
        <p role="status">
          "{if it.has_worked { "Copied." } else { "Copy it from below." }} In this link, {terms}."
        </p>
        <input readonly aria-label="Link" value={it.link}/>
      } else {
        <p role="status">"It's ready to send. In its link, {terms}."</p>
      }
    } else {
      <p role="status" class.wanting={@is_turned_down}>
        "There's no link until you've got him to bed on this site as it stands."
      </p>
    }
  </section>
}

// This is why the last link was refused, until it's dismissed.
var complaint: Text? = none

task open_links {
  restart on router.fragment()

  fragment = router.fragment()
  if fragment.is_empty() { return }

  // Otherwise a reload would come back here from any other night.
  router.replace("/")
  letter = read_letter(fragment) catch e {
    @complaint = link_complaint(e)
    return
  }

  @complaint = none
  projector.open(library.receive(letter))
}

pub view LinkComplaint() {
  if @complaint is some(complaint) {
    <div class="complaint">
      <p role="alert">{complaint}</p>
      <button class="small" on.click={@complaint = none}>"Dismiss"</button>
    </div>
  }
}
