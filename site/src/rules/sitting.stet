// The open change with its picks seated. The page's verdict on a panel comes from here.
import time { Date }
import ./changes { Change, kept_picks, with_picks }
import ./conflict_rule { are_in_conflict }
import ./days { Days }
import ./declarations { nothing_names }
import ./directory { Directory, PersonId }
import ./late_conflicts { late_conflicts }
import ./panels { Brief, Panel, is_panel, may_review }
import ./register { Appointment, Register }
import ./review { Review, Standing, three_seats_make_a_panel }
import ./workspace { Workspace }

pub type Sitting {
  pub readonly change: Change,
  // Once there is one, its reviewers have the seats, and the picks are no longer checked.
  pub readonly appointment: Appointment?,
  pub readonly review: Review,
  today: Date,
}
  claim @review.brief == @change.brief
  claim @review.days == @change.days(@today)
  claim if @appointment is not none { @review.seated.is_empty() }
  claim if @appointment is none {
    @review.seated == kept_picks(
      @review.directory,
      @review.register,
      @change.brief,
      @review.days,
      [],
      @change.picks,
    )
  }

// `search` saves looking at every trio again after each pick. It's used only if it was made for
// this very directory, register, brief and days, so a wrong one costs time and nothing else.
pub fn Sitting.new(workspace: Workspace, today: Date, search: Review) -> Sitting {
  claim workspace.changes.is_empty() or result.change == workspace.open_change()
  claim result.review.directory == workspace.directory
  claim result.review.register == workspace.register
  claim result.today == today
  claim result.appointment == workspace.register.appointment_for(result.change.id)

  change = workspace.open_change() else Change { id: 0 }
  days = change.days(today)
  fits = search.seated.is_empty()
    and search.brief == change.brief
    and search.days == days
    and search.directory == workspace.directory
    and search.register == workspace.register
  start = if fits {
    search
  } else {
    Review(workspace.directory, workspace.register, change.brief, days)
  }

  appointment = workspace.register.appointment_for(change.id)
  review = if appointment is none { with_picks(start, change.picks) } else { start }
  Sitting { change, appointment, review, today }
}

pub fn Sitting.seated(self) -> List<PersonId> {
  // Whatever the directory now says of them.
  claim if @appointment is some(it) { result == it.reviewers }
  claim if @appointment is none { result == @review.seated }

  if @appointment is some(it) { it.reviewers } else { @review.seated }
}

// Once a panel is appointed, nobody is on offer.
pub fn Sitting.standing(self, id: PersonId) -> Standing {
  claim (result == :seated) == @seated().has(id)
  claim if @appointment is none { result == @review.standing(id) } else { result != :offered }

  standing = @review.standing(id)
  if @appointment is none { return standing }
  if @seated().has(id) { return :seated }
  if standing is :excluded(:author | :tied_to_author) { return standing }
  :excluded(if @review.is_tied_to_any(id, @seated()) { :tied_to_reviewer } else { :panel_is_full })
}

spec fn seats_a_panel(review: Review) -> Bool {
  review.seated is [first, second, third]
    and is_panel(review.directory, review.register, review.brief, review.days, Panel {
      first,
      second,
      third,
    })
}

pub fn Sitting.has_late_conflict(self) -> Bool {
  @appointment is some(it) and not late_conflicts(@review.directory, it, @today).is_empty()
}

pub fn Sitting.summary(self) -> Text {
  claim (result == "Complete, with no conflicts") == seats_a_panel(@review)

  proof three_seats_make_a_panel(@review)
  if @has_late_conflict() { return "Appointed, with a conflict" }
  if @appointment is not none { return "Appointed" }
  if @review.is_complete() { return "Complete, with no conflicts" }
  if not @change.brief.is_ready(@review.directory) { return "Waiting for the change" }
  @review.panels.size.with_noun("possible panel", "possible panels")
}

// The record for the minutes is made from one of these, and only a Sitting can give one.
pub type ClearedPanel {
  pub readonly title: Text,
  pub readonly review: Review,
  // The first day that was judged, if it hasn't come yet.
  pub readonly not_before: Date?,
  pub readonly today: Date,
}
  claim seats_a_panel(@review)

pub fn Sitting.cleared_panel(self) -> ClearedPanel? {
  claim (result is not none) == seats_a_panel(@review)
  claim if result is some(panel) {
    identical(panel.review, @review) and panel.title == @change.name()
  }

  proof three_seats_make_a_panel(@review)
  if not @review.is_complete() { return none }
  not_before = if @today < @review.days.first { some(@review.days.first) } else { none }
  ClearedPanel { title: @change.name(), review: @review, not_before, today: @today }
}

// The pairs that the record clears.
pub fn ClearedPanel.pairs(self) -> List<(PersonId, PersonId)> {
  claim every pair in result {
    pair.0 != pair.1 and not are_in_conflict(@review.directory, pair.0, pair.1, @review.days)
  }

  claim every id in @review.seated {
    every other in @review.brief.authors + @review.seated {
      id == other or result.has((id, other)) or result.has((other, id))
    }
  }

  [first, second, third] = @review.seated else panic("a cleared panel has three seats")
  Panel { first, second, third }.pairs(@review.brief.authors)
}

// The reviewers and authors whose ties couldn't be checked.
pub fn ClearedPanel.unchecked(self) -> List<PersonId> {
  claim every id: PersonId {
    result.has(id)
      == ((@review.seated.has(id) or @review.brief.authors.has(id))
        and nothing_names(@review.directory, id))
  }

  (@review.seated + @review.brief.authors).filter(id => nothing_names(@review.directory, id))
}

// From what's saved to what the secretary is told, whatever search was passed in.
pub proof fn only_a_panel_of_the_open_change_is_cleared(
  workspace: Workspace,
  today: Date,
  search: Review,
) {
  claim if workspace.open_change() is some(change)
      and Sitting(workspace, today, search) returns sitting
      and (sitting.summary() == "Complete, with no conflicts"
        or sitting.cleared_panel() is not none) {
    sitting.review.seated is [first, second, third]
      and sitting.review.seated.all(id => change.picks.has(id))
      and is_panel(
        workspace.directory,
        workspace.register,
        change.brief,
        change.days(today),
        Panel { first, second, third },
      )
  } by {
    equal_directories_agree(
      Sitting(workspace, today, search).review.directory,
      workspace.directory,
      workspace.register,
    )
  }
}

// Whatever the review date, those whom the record clears are a panel from today, or else the record
// gives a later day to wait for, from which they are. They stay one through the last day.
pub proof fn no_panel_rests_on_a_day_gone_by(workspace: Workspace, today: Date, search: Review) {
  claim if Sitting(workspace, today, search) returns sitting
      and sitting.cleared_panel() is some(panel) {
    first_day = panel.not_before else today
    (if panel.not_before is some(day) { today < day })
      and panel.review.seated is [first, second, third]
      and is_panel(
        workspace.directory,
        workspace.register,
        sitting.change.brief,
        Days { first: first_day, last: max(sitting.change.last_day else first_day, first_day) },
        Panel { first, second, third },
      )
  } by {
    equal_directories_agree(
      Sitting(workspace, today, search).review.directory,
      workspace.directory,
      workspace.register,
    )
  }
}

// Two directories are equal even if they list their people in different orders.
pub proof fn equal_directories_agree(one: Directory, other: Directory, register: Register) {
  require one == other
  claim every brief: Brief {
    every days: Days {
      every panel: Panel {
        is_panel(one, register, brief, days, panel) == is_panel(other, register, brief, days, panel)
      }
    }
  } by {
    prove every a: PersonId {
      every b: PersonId {
        are_in_conflict(one, a, b, days) == are_in_conflict(other, a, b, days)
      }
    }

    prove every id: PersonId {
      may_review(one, register, brief, days, id) == may_review(other, register, brief, days, id)
    }
  }
}
