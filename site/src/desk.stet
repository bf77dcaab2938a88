// The page's state: what's saved, and the review that's worked out from it.
import locale
import storage
import tab
import time { Date }
import widgets/toasts
import ./refusals
import ./rules/appointing { Proposal }
import ./rules/changes { Change }
import ./rules/directory { PersonId }
import ./rules/edits { Edit }
import ./rules/extending
import ./rules/panels { Brief }
import ./rules/problems
import ./rules/register { Appointment, Listing }
import ./rules/review { Review }
import ./rules/revising
import ./rules/sitting { Sitting }
import ./rules/workspace { Workspace }
import ./sample { sample_workspace }

const saved_key = "reviewer-finder"

live saved = storage.slot(saved_key, sample_workspace, from_text: problems.read_workspace)

pub live workspace = @saved.value
pub live is_unreadable = @saved.is_unreadable

// Every saved text that couldn't be read. The slot gives each a key of its own at the next save.
pub fn unreadable_texts() -> List<Text> {
  var keys = Storage.keys(:local).filter(key => key.starts_with("{saved_key}.unread"))
  if @is_unreadable { keys.push(saved_key) }
  keys.filter_map(key => Storage.get(:local, key))
}

fn local_today() -> Date { locale.local_date(Clock.now()) else time.date(Clock.now()) }

pub var today = local_today()

pub fn check_the_calendar() { @today = local_today() }

// Ties begin and lapse overnight, even in a tab that's left open. Midnight is on a whole minute in
// every time zone, but timers stop while a tab or a laptop sleeps.
task follow_the_calendar {
  restart on tab.visible

  loop {
    check_the_calendar()
    now = Clock.now()
    await sleep(now.round_down(1m) + 1m - now)
  }
}

pub live directory = @saved.value.directory
pub live register = @saved.value.register
pub live changes = @saved.value.changes
pub live change = @saved.value.open_change() else Change { id: 0 }
pub live days = @change.days(@today)

// The search has live values of its own, so that a pick or a new title doesn't run it again.
live brief = @change.brief
pub live before_picks = Review(@directory, @register, @brief, @days)
pub live sitting = Sitting(@workspace, @today, @before_picks)
pub live review = @sitting.review
pub live proposal = appointing.propose(@workspace, @sitting, @today)

pub live is_ready = @brief.is_ready(@directory)

pub live everyone: List<PersonId> = {
  var ids = @directory.people.keys()
  locale.sort_by(edit ids, id => @directory.name(id))
  ids
}

pub fn revise(revised: Change) {
  shown = copy @change
  if not @saved.change(it => revising.revise(edit it, shown, revised)) {
    toasts.show(refusals.changed_elsewhere)
  }
}

pub fn pick(id: PersonId) {
  if @review.is_offered(id) { keep_picks(@review.seated + [id]) }
}

pub fn unpick(id: PersonId) { keep_picks(@review.seated.filter(other => other != id)) }

pub fn keep_picks(picks: List<PersonId>) { revise(Change { ..@change, picks }) }

pub fn set_brief(revised: Brief) { revise(Change { ..@change, brief: revised }) }

// A pick who declines is set aside as any other is, so undoing it gives them their seat back.
pub fn decline(id: PersonId) {
  if @review.standing(id) is :offered | :seated {
    set_brief(Brief { ..@brief, declined: @brief.declined + [id] })
  }
}

pub fn undo_decline(id: PersonId) {
  set_brief(Brief { ..@brief, declined: @brief.declined.filter(other => other != id) })
}

pub fn open_change(id: Int) { @saved.change(it => it.open_id = id) }

pub fn start_change() { @saved.change(it => it.start_change()) }

pub fn remove_change(shown: Change) {
  day = @today
  if not @saved.change(it => it.remove_change(shown, day)) {
    toasts.show(refusals.changed_elsewhere)
  }
}

// Returns the reason if it's refused.
pub fn appoint(shown: Proposal, typed_author: Str) -> appointing.Refusal? {
  check_the_calendar()
  (day, search) = (@today, copy @before_picks)
  @saved.change(it => appointing.appoint(edit it, shown, day, search, typed_author))
}

// Returns the reason if it's refused.
pub fn extend(shown: Listing, last_day: Date?) -> extending.Refusal? {
  check_the_calendar()
  day = @today
  @saved.change(it => extending.extend(edit it, shown, last_day, day))
}

// Returns false if it's over, or another tab has withdrawn or extended it.
pub fn withdraw(shown: Appointment) -> Bool {
  check_the_calendar()
  day = @today
  @saved.change(it => it.register.withdraw(shown, day))
}

// Returns the reason if the edit is refused.
pub fn amend(wanted: Edit) -> edits.Refusal? {
  day = @today
  @saved.change(it => edits.apply(edit it, wanted, day))
}

pub fn replace_workspace(replacement: Workspace) { @saved.change(it => it.replace(replacement)) }
