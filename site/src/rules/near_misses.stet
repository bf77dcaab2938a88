// Jobs that look like a tie and aren't one. They're shown so that nobody has to wonder.
import ./directory { Job, PersonId }
import ./review { Review }
import ./takeovers { owner_on }

pub data NearMiss { own: Job, other: Job }

// Those who, by the review's first day, have worked for what's then one of this person's employers,
// but never as a colleague.
pub fn near_misses(review: Review, id: PersonId) -> List<NearMiss> {
  (takeovers, day) = (review.directory.takeovers, review.days.first)
  begun = review.directory.jobs.filter(job => job.period.from <= day)
  colleagues =
    review.ties_of(id).filter(tie => tie.kind() == :employer).flat_map(tie => tie.people())
  others = begun.filter(job => job.person != id and not colleagues.has(job.person))

  begun.filter(job => job.person == id).flat_map(own => {
    group = owner_on(takeovers, own.employer, day)
    alike = others.filter(other => owner_on(takeovers, other.employer, day) == group)
    alike.map(other => NearMiss { own, other })
  })
}
