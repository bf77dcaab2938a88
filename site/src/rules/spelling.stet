// Ties are found by comparing companies' names, so each company has to be spelled in just one way.
import unicode
import ./directory { Directory }

pub fn tidy(typed: Str) -> Text {
  words = unicode.trim(typed).replace("\u{a0}", " ").replace("\t", " ").split(' ').list()
  words.filter(word => not word.is_empty()).join(" ")
}

pub fn key_of(name: Str) -> Text { unicode.name_key(tidy(name)) }

pub fn companies(directory: Directory) -> List<Text> {
  var found = Set<Text>()
  for job in directory.jobs { found.add(job.employer) }
  for takeover in directory.takeovers {
    found.add(takeover.bought)
    found.add(takeover.buyer)
  }

  found.keys().sorted()
}

// The directory's own spelling, if it already has this company.
pub fn company(directory: Directory, typed: Str) -> Text {
  companies(directory).first_where(name => key_of(name) == key_of(typed)) else tidy(typed)
}
