// Ties that the records say will begin after a review's last day. They're mentioned, and exclude
// nobody.
import time { Date }
import ./conflict_rule { are_in_conflict }
import ./days { Days, one_day }
import ./declarations { is_recorded, nothing_names }
import ./directory { Directory, PersonId }
import ./first_conflict {
  Conflict, first_conflict_after, holds_on, is_declared_between, is_first_conflict_after,
}
import ./review { Review }
import ./ties { Cause }

// There's none for two people who are in conflict during the review.
pub fn coming_tie(review: Review, a: PersonId, b: PersonId) -> Conflict? {
  claim (result is not none) == will_come_into_conflict(review.directory, a, b, review.days)
  claim if result is some(tie) {
    is_first_conflict_after(review.directory, a, b, review.days.last, tie.first_day)
      and is_declared_between(review.directory, a, b, tie.cause)
      and holds_on(tie.cause, review.directory.takeovers, tie.first_day)
  }

  if a == b or review.tied.has((a, b)) { return none }
  first_conflict_after(review.directory, a, b, review.days.last)
}

pub spec fn will_come_into_conflict(
  directory: Directory,
  a: PersonId,
  b: PersonId,
  days: Days,
) -> Bool {
  not are_in_conflict(directory, a, b, days) and any day: Date {
    days.last < day and are_in_conflict(directory, a, b, one_day(day))
  }
}

// So nobody who has declared nothing has a tie to come.
pub proof fn a_cause_names_both(directory: Directory, a: PersonId, b: PersonId, cause: Cause) {
  require is_declared_between(directory, a, b, cause)
  claim not nothing_names(directory, a) and not nothing_names(directory, b)

  match cause {
    :employer(first, second) => {
      prove is_recorded(directory, :employer(first))
      prove is_recorded(directory, :employer(second))
    }
    :joint_work(work) => prove is_recorded(directory, :joint_work(work))
    :mentoring(pair) => prove is_recorded(directory, :mentoring(pair))
  }
}
