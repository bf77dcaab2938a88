// The only way into the register.
import time { Date }
import ../minutes
import ../wording
import ./changes { Change }
import ./conflict_rule { any_one_day_makes_a_conflict, are_in_conflict, conflicts_are_mutual }
import ./days { Days, one_day }
import ./panels { Panel, is_panel }
import ./problems { Problem }
import ./register { Appointment, is_appointed }
import ./review { Review }
import ./sitting { Sitting, equal_directories_agree }
import ./soundness { is_sound }
import ./spelling
import ./workload { is_busy, load }
import ./workspace { Choice, Workspace }

// What the secretary is asked to confirm.
pub data Proposal { change: Change, days: Days, reviewers: List<Choice>, authors: List<Choice> }

pub type Refusal =
  | author_not_chosen
  | panel_changed
  | panel_fails
  // What would be wrong with the records.
  | problem(Problem)

// There's one for a complete panel that has a last day.
pub fn propose(workspace: Workspace, sitting: Sitting, today: Date) -> Proposal? {
  (change, review) = (sitting.change, sitting.review)
  if not review.is_complete() or not change.has_last_day(today) { return none }
  Proposal {
    change,
    days: review.days,
    reviewers: review.seated.map(id => workspace.choose(id)),
    authors: change.brief.authors.map(id => workspace.choose(id)),
  }
}

// The panel is judged afresh, since the records or the day may have changed while she was asked.
// Returns the reason if it's refused.
pub fn appoint(
  edit workspace: Workspace,
  shown: Proposal,
  today: Date,
  search: Review,
  typed_author: Str,
) -> Refusal? {
  claim result is none or identical(workspace, old workspace)

  // The change would be locked without an author whose ties were never checked.
  claim if result is none { spelling.looks_empty(typed_author) }
  claim if result is none {
    workspace.register.appointments.last() is some(made)
      and is_entered(old workspace, shown, made, today, workspace)
      and is_as_confirmed(old workspace, shown, made, today)
      and does_no_harm(workspace, shown.change, made)
      and is_sound(workspace)
  }

  if not spelling.looks_empty(typed_author) { return :author_not_chosen }
  sitting = Sitting(Workspace { ..workspace, open_id: shown.change.id }, today, search)
  if sitting.change != shown.change or sitting.appointment is not none { return :panel_changed }
  panel = sitting.cleared_panel() else return :panel_fails
  if propose(workspace, sitting, today) != shown { return :panel_changed }

  (change, days, reviewers) = (shown.change, shown.days, panel.review.seated)
  made = Appointment {
    change_id: change.id,
    title: panel.title,
    authors: change.brief.authors,
    reviewers,
    reviewer_names: wording.names(workspace.directory, reviewers),
    days,
    appointed_on: today,
    record: minutes.as_text(panel, appointed_on: today),
  }

  proof equal_directories_agree(sitting.review.directory, workspace.directory, workspace.register)
  prove sitting.review.days == days
    and sitting.review.brief == change.brief
    and sitting.review.register == workspace.register
  prove workspace.changes.has(change)
  prove not is_appointed(workspace.register, change.id)
  prove change.last_day == days.last and days.first == max(change.review_date else today, today)
  prove shown.reviewers == made.reviewers.map(id => workspace.choose(id))
  prove is_a_panel(workspace, change, made)
  prove is_as_confirmed(workspace, shown, made, today)
  spec entry = made

  fixed = Change { ..change, review_date: days.first, picks: reviewers }
  var draft = copy workspace
  draft.changes = workspace.changes.map(it => if it == change { fixed } else { it })
  draft.register.appointments.push(made)
  if problems.find(draft) is some(problem) { return :problem(problem) }
  proof a_panel_does_no_harm(workspace, change, entry, draft)
  workspace = draft
  none
}

// The register gains one entry, the change has its days and picks fixed, and nothing else changes.
spec fn is_entered(
  was: Workspace,
  shown: Proposal,
  made: Appointment,
  today: Date,
  now: Workspace,
) -> Bool {
  now.register.appointments == was.register.appointments + [made]
    and now.register.limit == was.register.limit
    and made.appointed_on == today
    and made.withdrawn_on is none
    and now.changes.size == was.changes.size
    and (every at, change in was.changes {
      now.changes[at]
        == if change == shown.change {
          Change {
            ..change,
            review_date: made.days.first,
            last_day: made.days.last,
            picks: made.reviewers,
          }
        } else {
          change
        }
    })
    and identical(now, Workspace { ..was, changes: now.changes, register: now.register })
}

// It's the change, the days and the people that she was shown, and they're a panel in the records.
spec fn is_as_confirmed(was: Workspace, shown: Proposal, made: Appointment, today: Date) -> Bool {
  change = shown.change
  was.changes.has(change)
    and not is_appointed(was.register, change.id)
    and made.change_id == change.id
    and made.authors == change.brief.authors
    and made.days == shown.days
    and made.days.first == max(change.review_date else today, today)
    and change.last_day == made.days.last
    and shown.reviewers == made.reviewers.map(id => was.choose(id))
    and is_a_panel(was, change, made)
}

spec fn is_a_panel(was: Workspace, change: Change, made: Appointment) -> Bool {
  made.reviewers is [first, second, third]
    and is_panel(was.directory, was.register, change.brief, made.days, Panel {
      first,
      second,
      third,
    })
}

// The council's rule, said of the records as they're left, and a day at a time.
spec fn does_no_harm(now: Workspace, change: Change, made: Appointment) -> Bool {
  every id in made.reviewers {
    not change.brief.declined.has(id) and every day: Date {
      if made.days.first <= day and day <= made.days.last {
        load(now.register, id, day) <= now.register.limit
          and every other in change.brief.authors + made.reviewers {
            not are_in_conflict(now.directory, id, other, one_day(day))
          }
      }
    }
  }
}

proof fn a_panel_does_no_harm(was: Workspace, change: Change, made: Appointment, now: Workspace) {
  require is_a_panel(was, change, made) and identical(now.directory, was.directory)
  require now.register.appointments == was.register.appointments + [made]
  require now.register.limit == was.register.limit
  claim does_no_harm(now, change, made)

  conflicts_are_mutual(was.directory, made.days)
  prove every id in made.reviewers {
    not change.brief.declined.has(id) and not is_busy(was.register, id, made.days)
  }

  prove every id in made.reviewers {
    every other in change.brief.authors + made.reviewers {
      every day: Date {
        if made.days.includes(day) { not are_in_conflict(was.directory, id, other, one_day(day)) }
      }
    }
  } by {
    any_one_day_makes_a_conflict(was.directory, id, other, made.days)
  }
}
