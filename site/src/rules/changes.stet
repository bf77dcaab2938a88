// A change that's before the council, with the picks that the secretary has made for it.
import json { Json }
import time { Date }
import ./days { Days }
import ./directory { Directory, PersonId }
import ./panels { Brief, Panel, is_panel }
import ./register { Register }
import ./review { Review, has_all }

pub data Change is Json {
  key id: Int,
  title: Text = "",
  brief: Brief = Brief {},
  // As the secretary entered it. If it's none, the review always begins today.
  review_date: Date? = none,
  last_day: Date? = none,
  picks: List<PersonId> = [],
}

pub fn Change.name(self) -> Text {
  if @title.is_blank() { "Untitled change" } else { @title.trim() }
}

// The days on which ties are judged.
pub fn Change.days(self, today: Date) -> Days {
  claim result.first == max(@review_date else today, today)
  claim result.last == max(@last_day else result.first, result.first)

  first = if @review_date is some(day) and today < day { day } else { today }
  Days { first, last: if @last_day is some(last) and first <= last { last } else { first } }
}

// One that's before the first day is ignored, so it doesn't count.
pub fn Change.has_last_day(self, today: Date) -> Bool { @last_day == @days(today).last }

pub fn Change.moved_to(self, days: Days, today: Date) -> Change {
  Change {
    ..self,
    review_date: days.first,
    last_day: if @has_last_day(today) { days.last } else { @last_day },
  }
}

pub fn Change.has_gone_by(self, today: Date) -> Bool { @review_date is some(day) and day < today }

// Saved picks are never trusted, since anything may have changed after they were made. Each is made
// again in its turn, and any that would no longer be offered is left out.
pub fn with_picks(take review: Review, picks: [PersonId]) -> Review {
  claim identical(result.directory, (old review).directory)
  claim identical(result.register, (old review).register)
  claim result.brief == (old review).brief and result.days == (old review).days
  claim result.seated == kept_picks(
    result.directory,
    result.register,
    result.brief,
    result.days,
    (old review).seated,
    picks,
  )

  for id in picks { _ = review.seat(id) }

  review
}

// A pick is kept if some complete, conflict-free panel has them and all who were kept before them.
pub spec fn kept_picks(
  directory: Directory,
  register: Register,
  brief: Brief,
  days: Days,
  seated: [PersonId],
  picks: [PersonId],
) -> [PersonId] {
  // Nobody is seated whom the secretary didn't pick.
  claim every id in result { seated.has(id) or picks.has(id) }

  last = picks.last() else return seated
  kept = kept_picks(directory, register, brief, days, seated, picks[..picks.size - 1])
  fits = any panel: Panel {
    is_panel(directory, register, brief, days, panel) and panel.has(last) and has_all(panel, kept)
  }

  if fits and not kept.has(last) { kept + [last] } else { kept }
}

// Nor is a sound choice ever lost, whether it's a whole panel or a part of one.
pub proof fn sound_picks_are_all_kept(
  directory: Directory,
  register: Register,
  brief: Brief,
  days: Days,
  picks: [PersonId],
  panel: Panel,
) {
  require is_panel(directory, register, brief, days, panel)
    and has_all(panel, picks)
    and picks.all_distinct(id => id)
  claim kept_picks(directory, register, brief, days, [], picks) == picks

  if picks.size > 0 {
    sound_picks_are_all_kept(directory, register, brief, days, picks[..picks.size - 1], panel)
  }
}
