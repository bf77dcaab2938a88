// Whatever today and the review's days are, only what has happened is told of as past.
import random
import ./rules/model {
  group_of, last_counting_day, months, random_day, random_days, random_directory,
}
import ./rules/near_misses { near_misses }
import ./rules/panels { Brief }
import ./rules/period { date }
import ./rules/register { Register }
import ./rules/review { Review }

fn dates_in(text: Str) -> List<Date> {
  words = text.replace(".", "").words().list()
  var found = List<Date>()
  for at in 2..words.size {
    month = month_names.find(words[at - 1]) else continue
    written = "{words[at]}-{(month + 1).zero_pad(2)}-{words[at - 2].pad_start(2, fill: '0')}"
    found.push(date(written))
  }

  found
}

// The review begins on or after today.
fn random_review(edit rng: random.Rng) -> (Review, Date) {
  directory = random_directory(edit rng)
  days = random_days(edit rng)
  month = rng.below(months)
  today = min(random_day(edit rng, month), days.first)
  (Review(directory, Register {}, Brief {}, days), today)
}

test "a tie's evidence has no day after today in the past tense" (seed: u32) {
  var rng = random.new(seed)
  (review, today) = random_review(edit rng)
  for tie in review.ties {
    clauses = evidence(review.directory, tie, today).replace(":", ",").replace(" and ", ", ")
    for clause in clauses.split(',') {
      is_past = ["bought", "mentored", "since"].any(word => clause.contains(word))
      if is_past { expect dates_in(clause).all(day => day <= today) }
      if clause.lower_ascii().contains("will") { expect dates_in(clause).all(day => today < day) }
    }
  }
}

test "a tie is said to have lapsed just when its last counting day has gone by" (seed: u32) {
  var rng = random.new(seed)
  (review, today) = random_review(edit rng)
  for tie in review.ties {
    until = tie.period.until else continue
    last = last_counting_day(until, tie.kind().months(review.directory.policy))
    words = outlook(review.directory, tie, review.days, today)
    expect dates_in(words) == [last] and words.starts_with("Lapsed") == (last < today)
  }
}

test "what's close to a tie is told of as past just when it all has happened" (seed: u32) {
  var rng = random.new(seed)
  (review, today) = random_review(edit rng)
  for miss in review.directory.people.keys().flat_map(id => near_misses(review, id)) {
    (own, other) = (miss.own, miss.other)
    is_joined = group_of(review.directory, own.employer, today).has(other.employer)
    have_begun = own.period.from <= today and other.period.from <= today
    words = near_miss(review.directory, miss, today)
    expect words.contains("worked") == (is_joined and have_begun)
    expect words.contains("one employer now") == (is_joined and own.employer != other.employer)
    expect words.contains("will be one employer") == not is_joined
  }
}
