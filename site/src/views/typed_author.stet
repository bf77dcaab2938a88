// The Authors field, and the text in it that hasn't been chosen. A panel could be tied to an author
// who's only typed, so that text holds up a new record and an appointment.
//
// It's checked twice. The record's buttons check first, so that she's told before any question is
// asked, and since no rule stands behind copying or downloading. Then `appointing.appoint` checks
// at the yes. That check is the one that's proved, and holds even if a button forgets its own.
import widgets/toasts
import ../desk
import ../refusals
import ../rules/panels { Brief }
import ../rules/spelling
import ./fields { PeopleField }

// It isn't saved, so it belongs to this tab.
pub var text = ""

pub fn is_unchosen() -> Bool { not spelling.looks_empty(@text) }

pub fn warn() { toasts.show(refusals.unchosen_author(@text), kind: :error) }

pub view AuthorsField(brief: Brief) {
  // The field is empty whenever it appears.
  task forget_earlier_typing { @text = "" }

  <PeopleField
    id="authors"
    label="Authors"
    chosen={brief.authors}
    typed={@text}
    on.type={@text = value}
    on.change={desk.set_brief(Brief { ..brief, authors: value })}
  />
}
