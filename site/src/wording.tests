// The words for ties. Whatever the review's days are, only what has happened is told of as past.
import random
import ./rules/helpers { review_days }
import ./rules/model {
  group_of, last_counting_day, months, random_day, random_days, random_directory,
}
import ./rules/near_misses { near_misses }
import ./rules/panels { Brief }
import ./rules/period { date }
import ./rules/register { Register }
import ./rules/review { Review }
import ./sample { Cast, sample_directory }

// The evidence for each tie between two of the sample's people, with its outlook.
fn story(a: Cast, b: Cast, today: Str = "2027-01-08") -> List<Text> {
  review = Review(sample_directory, Register {}, Brief {}, review_days)
  (directory, on) = (review.directory, date(today))
  ties = review.ties.filter(tie => tie.joins(a.id(), b.id()))
  ties.map(tie => "{evidence(directory, tie, on)} {outlook(directory, tie, review.days, on)}")
}

test "a tie through takeovers names each of them, and begins with the last" {
  expect story(:amara, :ingrid) == [
    "Colleagues at Halcyon Cloud and Brightkey since 2 Jun 2025: Tessellate bought Brightkey on "
      + "1 Sep 2022 and Halcyon Cloud bought Tessellate on 2 Jun 2025. Ongoing",
  ]
}

test "one tie may have lapsed while another still counts" {
  expect story(:amara, :priya) == [
    "Both at Marlowe University from 4 Sep 2017 to 31 Mar 2021. Lapsed after 31 Mar 2023",
    "Priya Raman mentored Amara Okafor from 4 Sep 2017 to 30 Jun 2022. Counts through 30 Jun 2027",
  ]
}

test "a tie of any kind is still to come until its first day" {
  expect story(:amara, :ingrid, today: "2025-06-01") == [
    "Will be colleagues at Halcyon Cloud and Brightkey from 2 Jun 2025: Tessellate bought Brightkey on "
      + "1 Sep 2022 and Halcyon Cloud will buy Tessellate on 2 Jun 2025. Still to come",
  ]
  expect story(:amara, :ingrid, today: "2025-06-02") == story(:amara, :ingrid)
  expect story(:amara, :priya, today: "2017-09-03") == [
    "Both will be at Marlowe University from 4 Sep 2017 to 31 Mar 2021. Will lapse after 31 Mar 2023",
    "Priya Raman will mentor Amara Okafor from 4 Sep 2017 to 30 Jun 2022. Will count through 30 Jun 2027",
  ]
  expect story(:amara, :priya, today: "2017-09-04") == [
    "Both at Marlowe University from 4 Sep 2017 to 31 Mar 2021. Will lapse after 31 Mar 2023",
    "Priya Raman is mentoring Amara Okafor from 4 Sep 2017 to 30 Jun 2022. Counts through 30 Jun 2027",
  ]
  expect story(:dmitri, :kwame, today: "2026-05-03")
    == ["Will work together on “Signed mirrors” from 4 May 2026. Still to come"]
}

fn dates_in(text: Str) -> List<Date> {
  words = text.replace(".", "").words().list()
  var found = List<Date>()
  for at in 2..words.size {
    month = month_names.find(words[at - 1]) else continue
    written = "{words[at]}-{(month + 1).zero_pad(2)}-{words[at - 2].pad_start(2, fill: '0')}"
    found.push(date(written))
  }

  found
}

// The review begins on or after today.
fn random_review(edit rng: random.Rng) -> (Review, Date) {
  directory = random_directory(edit rng)
  days = random_days(edit rng)
  month = rng.below(months)
  today = min(random_day(edit rng, month), days.first)
  (Review(directory, Register {}, Brief {}, days), today)
}

test "a tie's evidence has no day after today in the past tense" (seed: u32) {
  var rng = random.new(seed)
  (review, today) = random_review(edit rng)
  for tie in review.ties {
    clauses = evidence(review.directory, tie, today).replace(":", ",").replace(" and ", ", ")
    for clause in clauses.split(',') {
      is_past = ["bought", "mentored", "since"].any(word => clause.contains(word))
      if is_past { expect dates_in(clause).all(day => day <= today) }
      if clause.lower_ascii().contains("will") { expect dates_in(clause).all(day => today < day) }
    }
  }
}

test "a tie is said to have lapsed just when its last counting day has gone by" (seed: u32) {
  var rng = random.new(seed)
  (review, today) = random_review(edit rng)
  for tie in review.ties {
    until = tie.period.until else continue
    last = last_counting_day(until, tie.kind().months(review.directory.policy))
    words = outlook(review.directory, tie, review.days, today)
    expect dates_in(words) == [last] and words.starts_with("Lapsed") == (last < today)
  }
}

test "what's close to a tie is told of as past just when it all has happened" (seed: u32) {
  var rng = random.new(seed)
  (review, today) = random_review(edit rng)
  for miss in review.directory.people.keys().flat_map(id => near_misses(review, id)) {
    (own, other) = (miss.own, miss.other)
    is_joined = group_of(review.directory, own.employer, today).has(other.employer)
    have_begun = own.period.from <= today and other.period.from <= today
    words = near_miss(review.directory, miss, today)
    expect words.contains("worked") == (is_joined and have_begun)
    expect words.contains("one employer now") == (is_joined and own.employer != other.employer)
    expect words.contains("will be one employer") == not is_joined
  }
}
