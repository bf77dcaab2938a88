// What a panel is, and the search for all of them.
import json { Json }
import ./conflict_rule { are_in_conflict, conflicts_are_mutual }
import ./days { Days }
import ./directory { Directory, PersonId, Subject }
import ./register { Register }
import ./ties { TiedPairs }
import ./workload { Busy, is_busy, lists_busy }

pub const panel_size = 3

// What the secretary enters about a change.
pub data Brief is Json {
  authors: List<PersonId> = [],
  subjects: List<Subject> = [],
  // Whether someone who knows none of the subjects may take a seat, if the others cover them.
  allows_generalists: Bool = false,
  declined: List<PersonId> = [],
}

// An author who isn't in the directory has declared nothing, so nobody could be cleared.
pub fn Brief.is_ready(self, directory: Directory) -> Bool {
  claim result
    == (@authors.size > 0
      and @subjects.size > 0
      and every id in @authors { directory.people.get(id) is not none })

  not @authors.is_empty()
    and not @subjects.is_empty()
    and @authors.all(id => directory.people.has(id))
}

pub data Panel { first: PersonId, second: PersonId, third: PersonId }

pub fn Panel.has(self, id: PersonId) -> Bool {
  claim result == @members().has(id)

  id == @first or id == @second or id == @third
}

pub fn Panel.members(self) -> List<PersonId> { [@first, @second, @third] }

// Each reviewer with each author, and with each later reviewer.
pub fn Panel.pairs(self, authors: [PersonId]) -> List<(PersonId, PersonId)> {
  claim every pair in result { @has(pair.0) and (@has(pair.1) or authors.has(pair.1)) }
  claim every id in @members() {
    every other in authors + @members() {
      id == other or result.has((id, other)) or result.has((other, id))
    }
  }

  (authors + [@second, @third]).map(other => (@first, other))
    + (authors + [@third]).map(other => (@second, other))
    + authors.map(other => (@third, other))
}

pub spec fn is_available(directory: Directory, id: PersonId) -> Bool {
  directory.people.get(id) is some(person) and person.is_available
}

pub spec fn is_expert(directory: Directory, brief: Brief, id: PersonId) -> Bool {
  any subject in brief.subjects { has_subject(directory, id, subject) }
}

// The code has `Directory.knows` for this, which the rule mustn't share.
pub spec fn has_subject(directory: Directory, id: PersonId, subject: Subject) -> Bool {
  directory.people.has(id) and directory.people[id].subjects.has(subject)
}

pub spec fn may_review(
  directory: Directory,
  register: Register,
  brief: Brief,
  days: Days,
  id: PersonId,
) -> Bool {
  is_independent = every author in brief.authors {
    id != author and not are_in_conflict(directory, id, author, days)
  }

  brief.is_ready(directory)
    and is_available(directory, id)
    and not brief.declined.has(id)
    and not is_busy(register, id, days)
    and is_independent
    and (is_expert(directory, brief, id) or brief.allows_generalists)
}

// A complete, conflict-free panel, with its members in any order.
pub spec fn is_panel(
  directory: Directory,
  register: Register,
  brief: Brief,
  days: Days,
  panel: Panel,
) -> Bool {
  (a, b, c) = (panel.first, panel.second, panel.third)
  a != b
    and a != c
    and b != c
    and may_review(directory, register, brief, days, a)
    and may_review(directory, register, brief, days, b)
    and may_review(directory, register, brief, days, c)
    and not are_in_conflict(directory, a, b, days)
    and not are_in_conflict(directory, a, c, days)
    and not are_in_conflict(directory, b, c, days)
    and every subject in brief.subjects {
      has_subject(directory, a, subject)
        or has_subject(directory, b, subject)
        or has_subject(directory, c, subject)
    }
}

pub proof fn order_is_irrelevant(
  directory: Directory,
  register: Register,
  brief: Brief,
  days: Days,
  panel: Panel,
  reordered: Panel,
) {
  claim if is_panel(directory, register, brief, days, panel)
      and reordered.has(panel.first)
      and reordered.has(panel.second)
      and reordered.has(panel.third) {
    is_panel(directory, register, brief, days, reordered)
  }

  conflicts_are_mutual(directory, days)
}

pub spec fn in_order(panel: Panel) -> Panel {
  (a, b, c) = (panel.first, panel.second, panel.third)
  Panel {
    first: min(a, min(b, c)),
    second: max(min(a, b), min(max(a, b), c)),
    third: max(a, max(b, c)),
  }
}

pub spec fn lists_tied_pairs(tied: TiedPairs, directory: Directory, days: Days) -> Bool {
  every a: PersonId {
    every b: PersonId { tied.has((a, b)) == are_in_conflict(directory, a, b, days) }
  }
}

// Why someone isn't offered.
pub type Reason =
  | tied_to_reviewer
  | dead_end
  | panel_is_full
  | tied_to_author
  | author
  | unavailable
  | declined
  | busy
  | not_an_expert

// Why someone can't review this change, whoever else is on the panel.
// Conflicts are looked at first, so no amount of expertise gets past one.
pub fn bar(
  directory: Directory,
  brief: Brief,
  tied: TiedPairs,
  busy: Busy,
  id: PersonId,
) -> Reason? {
  if brief.authors.has(id) { return :author }
  if brief.authors.any(author => tied.has((id, author))) { return :tied_to_author }
  if directory.people.get(id)?.is_available != true { return :unavailable }
  if brief.declined.has(id) { return :declined }
  if busy.has(id) { return :busy }
  knows_any = brief.subjects.any(subject => directory.knows(id, subject))
  if knows_any or brief.allows_generalists { none } else { :not_an_expert }
}

// Everyone who could sit on some panel for this change, as far as they alone are concerned.
pub fn eligible(
  directory: Directory,
  register: Register,
  brief: Brief,
  tied: TiedPairs,
  busy: Busy,
  days: Days,
) -> List<PersonId> {
  proved require lists_tied_pairs(tied, directory, days) and lists_busy(busy, register, days)
  claim every id: PersonId {
    result.has(id) == may_review(directory, register, brief, days, id)
  }

  if not brief.is_ready(directory) { return [] }
  directory.people.keys().filter(id => bar(directory, brief, tied, busy, id) is none)
}

// Every panel, with its members in the order of their ids.
pub fn find_panels(
  directory: Directory,
  register: Register,
  brief: Brief,
  tied: TiedPairs,
  busy: Busy,
  days: Days,
) -> List<Panel> {
  proved require lists_tied_pairs(tied, directory, days) and lists_busy(busy, register, days)
  claim every panel: Panel {
    result.has(panel)
      == (panel.first < panel.second < panel.third
        and is_panel(directory, register, brief, days, panel))
  }

  trios = independent_trios(eligible(directory, register, brief, tied, busy, days), tied)
  trios.filter(trio => covers(directory, trio, brief.subjects))
}

fn covers(directory: Directory, trio: Panel, subjects: [Subject]) -> Bool {
  subjects.all(
    it => directory.knows(trio.first, it)
      or directory.knows(trio.second, it)
      or directory.knows(trio.third, it)
  )
}

spec fn is_independent_trio(people: [PersonId], tied: TiedPairs, trio: Panel) -> Bool {
  (a, b, c) = (trio.first, trio.second, trio.third)
  a < b < c
    and people.has(a)
    and people.has(b)
    and people.has(c)
    and not tied.has((a, b))
    and not tied.has((a, c))
    and not tied.has((b, c))
}

fn independent_trios(people: [PersonId], tied: TiedPairs) -> List<Panel> {
  claim every trio: Panel { result.has(trio) == is_independent_trio(people, tied, trio) }

  var trios = List<Panel>()
  for at, first in people {
    invariant every trio: Panel {
      trios.has(trio) == (people[..at].has(trio.first) and is_independent_trio(people, tied, trio))
    }

    trios.append(
      trios_led_by(first, people.filter(id => first < id and not tied.has((first, id))), tied)
    )
  }

  trios
}

fn trios_led_by(first: PersonId, others: [PersonId], tied: TiedPairs) -> List<Panel> {
  claim every trio: Panel {
    result.has(trio)
      == (trio.first == first and others.has(trio.second) and ends_well(trio, others, tied))
  }

  var trios = List<Panel>()
  for at, second in others {
    invariant every trio: Panel {
      trios.has(trio)
        == (trio.first == first and others[..at].has(trio.second) and ends_well(trio, others, tied))
    }

    thirds = others.filter(id => second < id and not tied.has((second, id)))
    trios.append(thirds.map(third => Panel { first, second, third }))
  }

  trios
}

spec fn ends_well(trio: Panel, others: [PersonId], tied: TiedPairs) -> Bool {
  others.has(trio.third) and trio.second < trio.third and not tied.has((trio.second, trio.third))
}
