// Which companies were one employer on a given day.
import json { Json }
import time { Date }

pub data Takeover is Json { bought: Text, buyer: Text, date: Date }

// All that belonged to `from` has passed to `to`.
data Handover { from: Text, to: Text }

fn follow(handovers: [Handover], company: Str) -> Text {
  last = handovers.last() else return company
  holder = follow(handovers[..handovers.size - 1], company)
  if holder == last.from { last.to } else { holder }
}

// A takeover hands one whole group to another. So the takeovers may come in any order, and the
// buyer may itself have an owner.
fn handovers_by(takeovers: [Takeover], day: Date) -> List<Handover> {
  claim every company: Text { follow(result, company) == owner(takeovers, company, day) }

  last = takeovers.last() else return []
  var handovers = handovers_by(takeovers[..takeovers.size - 1], day)
  if last.date <= day {
    handovers.push(Handover {
      from: follow(handovers, last.bought),
      to: follow(handovers, last.buyer),
    })
  }

  handovers
}

// What `owner_on` means. Run as it's written, this would take exponential time.
pub spec fn owner(takeovers: [Takeover], company: Str, day: Date) -> Str {
  last = takeovers.last() else return company
  others = takeovers[..takeovers.size - 1]
  if last.date <= day and owner(others, company, day) == owner(others, last.bought, day) {
    owner(others, last.buyer, day)
  } else {
    owner(others, company, day)
  }
}

// The company at the top of this one's group on that day, which may be the company itself.
pub fn owner_on(takeovers: [Takeover], company: Str, day: Date) -> Text {
  claim result == owner(takeovers, company, day)

  follow(handovers_by(takeovers, day), company)
}

pub fn are_joined(takeovers: [Takeover], a: Str, b: Str, day: Date) -> Bool {
  a == b or owner_on(takeovers, a, day) == owner_on(takeovers, b, day)
}

// The first day, from `start` on, when two companies have one owner. They never part, so a binary
// search will do.
pub fn first_day_joined(takeovers: [Takeover], a: Str, b: Str, start: Date) -> Date? {
  claim every day: Date {
    if start <= day {
      (owner(takeovers, a, day) == owner(takeovers, b, day))
        == (result is some(first) and first <= day)
    }
  }

  claim if result is some(first) { start <= first }

  days = ([start] + takeovers.map(sale => sale.date).filter(day => start < day)).sorted()
  var low = 0, high = days.size
  while low < high {
    invariant 0 <= low <= high <= days.size
    invariant low == 0 or owner(takeovers, a, days[low - 1]) != owner(takeovers, b, days[low - 1])
    invariant high == days.size
      or owner(takeovers, a, days[high]) == owner(takeovers, b, days[high])

    middle = (low + high) / 2
    if owner_on(takeovers, a, days[middle]) == owner_on(takeovers, b, days[middle]) {
      high = middle
    } else {
      low = middle + 1
    }
  }

  if low < days.size {
    prove every day: Date {
      if days[low] <= day { owner(takeovers, a, day) == owner(takeovers, b, day) }
    } by {
      groups_only_grow(takeovers, a, b, day)
    }
  }

  if low > 0 {
    // They're apart on the list's day before, and nothing happens between the two.
    prove every sale in takeovers {
      sale.date <= days[low - 1] or (low < days.size and days[low] <= sale.date)
    }

    prove every day: Date {
      if low == days.size or day < days[low] {
        owner(takeovers, a, day) != owner(takeovers, b, day)
      }
    } by {
      groups_only_grow(takeovers, a, b, days[low - 1])
      if days[low - 1] <= day {
        owners_change_only_by_takeovers(takeovers, days[low - 1], day)
      }
    }
  }

  prove days.has(start)
  days.get(low)
}

proof fn owners_change_only_by_takeovers(takeovers: [Takeover], day: Date, later: Date) {
  require every sale in takeovers { (sale.date <= day) == (sale.date <= later) }
  claim every company: Text {
    owner(takeovers, company, day) == owner(takeovers, company, later)
  }

  if takeovers.size > 0 {
    owners_change_only_by_takeovers(takeovers[..takeovers.size - 1], day, later)
  }
}

// From the day of a takeover, its two companies have one owner. Chains of any length follow.
pub proof fn takeovers_are_followed(takeovers: [Takeover], day: Date) {
  claim every takeover in takeovers {
    if takeover.date <= day {
      owner(takeovers, takeover.bought, day) == owner(takeovers, takeover.buyer, day)
    }
  }

  if takeovers.size > 0 { takeovers_are_followed(takeovers[..takeovers.size - 1], day) }
}

// Nothing else joins companies: if no takeover so far leads into or out of a set of them, then a
// company is in that set just if its owner is.
pub proof fn only_takeovers_join(takeovers: [Takeover], day: Date, group: Set<Text>) {
  require every takeover in takeovers {
    if takeover.date <= day { group.has(takeover.bought) == group.has(takeover.buyer) }
  }

  claim every company: Text {
    group.has(owner(takeovers, company, day)) == group.has(company)
  }

  if takeovers.size > 0 {
    only_takeovers_join(takeovers[..takeovers.size - 1], day, group)
  }
}

// Companies that have been joined stay joined.
pub proof fn groups_only_grow(takeovers: [Takeover], a: Str, b: Str, later: Date) {
  claim every day: Date {
    if day <= later and owner(takeovers, a, day) == owner(takeovers, b, day) {
      owner(takeovers, a, later) == owner(takeovers, b, later)
    }
  } by {
    if day <= later {
      // Each is still in the group of the owner that they shared.
      old_owners_stay_in_the_group(takeovers, takeovers.size, day, later)
    }
  }
}

proof fn old_owners_stay_in_the_group(takeovers: [Takeover], count: Int, day: Date, later: Date) {
  require 0 <= count <= takeovers.size and day <= later
  claim every company: Text {
    owner(takeovers, owner(takeovers[..count], company, day), later)
      == owner(takeovers, company, later)
  }

  takeovers_are_followed(takeovers, later)
  if count > 0 {
    old_owners_stay_in_the_group(takeovers, count - 1, day, later)
  }
}
