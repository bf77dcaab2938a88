// Whether a change that has no panel would get one by waiting for ties to lapse.
import time { Date }
import ./review { Review }

// Tries the day after each of today's ties lapses, and gives the first on which there's a panel.
pub fn next_opening(review: Review) -> Date? {
  policy = review.directory.policy
  counting = review.ties.filter(tie => tie.counts(policy, review.today))
  days = counting.filter_map(tie => (try tie.counts_through(policy)).plus_days(1))
  days.sorted()
    .first_where(day => not Review(review.directory, review.brief, day).panels.is_empty())
}
