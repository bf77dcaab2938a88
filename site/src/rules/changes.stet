// A change that's before the council, with the picks that the secretary has made for it.
import json { Json }
import time { Date }
import ./directory { Directory, PersonId }
import ./panels { Brief }
import ./review { Review }

pub data Change is Json {
  key id: Int,
  title: Text = "",
  brief: Brief = Brief {},
  // The day on which ties are judged. If it's none, that's always today.
  review_date: Date? = none,
  picks: List<PersonId> = [],
}

pub fn Change.name(self) -> Text {
  if @title.is_blank() { "Untitled change" } else { @title.trim() }
}

// Saved picks are never trusted, since anything may have changed after they were made. Each is made
// again in its turn, and any that would no longer be offered is left out.
pub fn with_picks(take review: Review, picks: [PersonId]) -> Review {
  for id in picks { _ = review.seat(id) }

  review
}
