import ./helpers { directory_of, review_days }
import ./ties { find_ties, tied_pairs }

const two_subjects = Brief { authors: [0], subjects: [:parsers, :privacy] }

fn found(directory: Directory, brief: Brief) -> List<List<PersonId>> {
  tied = tied_pairs(find_ties(directory, review_days), directory.policy, review_days)
  find_panels(directory, Register {}, brief, tied, Set(), review_days).map(panel => panel.members())
}

test "a panel covers every subject, and has no tie inside it" {
  known: List<List<Subject>> = [[:privacy], [:parsers], [:parsers], [:parsers], [:privacy]]
  expect found(directory_of(known, []), two_subjects) == [[1, 2, 4], [1, 3, 4], [2, 3, 4]]
  expect found(directory_of(known, [(4, 1)]), two_subjects) == [[2, 3, 4]]
}

test "there's no panel if the only expert is tied to an author" {
  known: List<List<Subject>> = [[], [:parsers], [:parsers], [:parsers], [:parsers, :privacy]]
  expect found(directory_of(known, [(0, 4)]), two_subjects).is_empty()
}

test "someone who knows none of the subjects sits only if the brief allows it" {
  directory = directory_of([[], [:parsers], [:privacy], [:sandboxing]], [])
  expect found(directory, two_subjects).is_empty()
  expect found(directory, Brief { ..two_subjects, allows_generalists: true }) == [[1, 2, 3]]
}

test "nobody is cleared until the authors and subjects are known" {
  directory = directory_of([[], [:parsers], [:privacy], [:privacy]], [])
  expect found(directory, two_subjects) == [[1, 2, 3]]
  expect found(directory, Brief { ..two_subjects, authors: [] }).is_empty()
  expect found(directory, Brief { ..two_subjects, authors: [0, 99] }).is_empty()
  expect found(directory, Brief { authors: [0], allows_generalists: true }).is_empty()
}
