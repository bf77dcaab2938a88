// Ties are found by comparing companies' names, so each company has to be spelled in just one way.
import unicode
import ./directory { Directory, PersonId }

pub fn tidy(typed: Str) -> Text {
  words = unicode.trim(typed).replace("\u{a0}", " ").replace("\t", " ").split(' ').list()
  words.filter(word => not word.is_empty()).join(" ")
}

// Saved records are held to this, so making more names equal here could leave some unreadable.
pub fn key_of(name: Str) -> Text { unicode.name_key(tidy(name)) }

// What's typed is held to this too. It's the same for names that a reader couldn't tell apart.
pub fn look_of(name: Str) -> Text {
  // NFKC would split ´ into a space and an accent.
  unsplit = unicode.nfc(name).replace("´", "'")
  var plain = ""
  for char in unicode.nfkc(unsplit).chars {
    if not unicode.is_default_ignorable(char) { plain.push_char(plainest(char)) }
  }

  // The key has İ as an i with a second dot.
  unicode.nfc(key_of(plain).replace("i\u{307}", "i"))
}

// Whether it has only spaces and hidden characters. The ordinary `is_blank` takes some of those for
// text, such as a soft hyphen.
pub fn looks_empty(typed: Str) -> Bool { look_of(typed).is_empty() }

fn plainest(char: Char) -> Char {
  match char {
    'ı' => 'i'
    '‘' | '’' | '\u{2bc}' | '`' => '\''
    '\u{2010}'..='\u{2014}' | '\u{2212}' => '-'
    else => if char.is_space() { ' ' } else { char }
  }
}

// Those whose whole name this is. Older records may have several whose names only look like it.
pub fn people_named(directory: Directory, typed: Str) -> List<PersonId> {
  (key, look) = (key_of(typed), look_of(typed))
  everyone = directory.people.keys()
  exact = everyone.filter(id => key_of(directory.name(id)) == key)
  if exact.is_empty() { everyone.filter(id => look_of(directory.name(id)) == look) } else { exact }
}

pub spec fn names_company(directory: Directory, name: Str) -> Bool {
  (any job in directory.jobs { job.employer == name })
    or any sale in directory.takeovers { sale.bought == name or sale.buyer == name }
}

pub fn companies(directory: Directory) -> List<Text> {
  claim every name: Text { result.has(name) == names_company(directory, name) }
  claim result.all_distinct(name => name)

  var found = Set<Text>()
  for at, job in directory.jobs {
    invariant every name: Text {
      found.has(name) == any it in directory.jobs[..at] { it.employer == name }
    }

    found.add(job.employer)
  }

  spec employers = found
  for at, takeover in directory.takeovers {
    invariant every name: Text {
      found.has(name)
        == (employers.has(name)
          or any it in directory.takeovers[..at] { it.bought == name or it.buyer == name })
    }

    found.add(takeover.bought)
    found.add(takeover.buyer)
  }

  found.keys().sorted()
}

// The directory's own spelling, if it already has this company.
pub fn company(directory: Directory, typed: Str) -> Text {
  claim if any name: Text {
    names_company(directory, name) and key_of(name) == key_of(typed)
  } {
    names_company(directory, result) and key_of(result) == key_of(typed)
  } else if any name: Text {
    names_company(directory, name) and look_of(name) == look_of(typed)
  } {
    names_company(directory, result) and look_of(result) == look_of(typed)
  } else {
    result == tidy(typed)
  }

  known = companies(directory)
  if known.first_where(name => key_of(name) == key_of(typed)) is some(name) { return name }
  known.first_where(name => look_of(name) == look_of(typed)) else tidy(typed)
}
