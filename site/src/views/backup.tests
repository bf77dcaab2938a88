import test_tabs { css, in_row }
import ../sample { Cast }
import ./visits {
  choose_file, january_clock, offered, open_backup, seated, store_text, summary, visit,
}

with test_tabs

test "a backup brings back what starting empty took away" {
  tab = visit()
  for control in [
    "Pick Yuki Tanabe", "Rules and records", "Download a backup", "Start empty", "Replace",
    "Volunteers",
  ] {
    tab.click(control)
  }

  expect tab.is_visible("Nobody has volunteered yet.")
  tab.click("Find a panel")
  expect offered(tab).is_empty()

  open_backup(tab, tab.downloads()[0].text())
  tab.click("Find a panel")
  expect seated(tab) == ["Yuki Tanabe"] and offered(tab).size == 9
}

test "a file that's damaged in a way that would hide ties is refused" {
  sound = json.encode(sample_workspace)
  tab = visit()
  tab.click("Rules and records")
  choose_file(
    tab,
    each(
      sound[..200],
      sound.replace(`"jobs"`, `"job"`),
      sound.replace(`"bought":"Brightkey"`, `"bought":"BrightKey"`),
    ),
  )
  expect tab.is_visible("That file is damaged, or isn’t a backup. Nothing has changed.")
}

test "saved picks can't smuggle a conflict onto the panel" {
  tab = visit()
  store_text(tab, json.encode(sample_workspace).replace(`"picks":[]`, `"picks":[2,5]`))
  expect seated(tab) == ["Yuki Tanabe"]
  expect tab.is_visible("Ingrid Halvorsen has been unseated. Tied to Amara Okafor.")
}

test "the page says so if its saved records can't be read" {
  tab = visit()
  store_text(tab, "[")
  tab.reload()
  expect tab.is_visible("Your saved records couldn’t be read, so this is the sample.")
}

test "the records that the page starts empty with can be read back" {
  expect problems.read_workspace(json.encode(empty_workspace)) == empty_workspace
}

test "records that can't be read can still be downloaded, after the sample has been saved over them" {
  damaged = json.encode(sample_workspace).replace(`"jobs"`, `"job"`)
  tab = visit()
  store_text(tab, damaged)
  for control in ["Image decoder sandbox", "Rules and records", "Download the unreadable records"] {
    tab.click(control)
  }

  expect tab.downloads().map(file => file.text()) == [damaged]
}

test "every unreadable text can be had back, whatever is saved after it" {
  step = each<List<Text>>(
    [],
    ["Pick Yuki Tanabe"],
    ["New change"],
    ["Rules and records", "Start empty", "Replace"],
    ["Rules and records", "Restore the sample", "Replace", "Find a panel", "New change"],
  )
  tab = visit()
  tab.click("Rules and records")
  expect not tab.is_visible("Download the unreadable records")

  texts: List<Text> = if step.is_empty() { ["[first"] } else { ["[first", "[second"] }
  for text in texts {
    store_text(tab, text)
    tab.reload()
    for control in step { tab.click(control) }
  }

  tab.reload()
  for control in ["Rules and records", "Download the unreadable records"] { tab.click(control) }
  expect tab.downloads().map(file => file.text()).sorted() == texts
}

test "a backup that lists a subject twice opens, and shows it once" with Clock = january_clock() {
  var workspace = copy sample_workspace
  workspace.directory.people[Cast.hana.id()].subjects.push(:cryptography)
  tab = visit(day: "2027-01-09")
  open_backup(tab, json.encode(workspace))
  tab.click("Find a panel")
  expect tab.texts(in_row("Hana Kovač", css(".tag"))) == ["Cryptography", "Memory safety"]
  expect tab.texts(in_row("Hana Kovač", css(".verdict"))) == ["In 14 of 31 panels."]
  tab.click("Volunteers")
  expect tab.texts(in_row("Hana Kovač", css(".tag"))) == ["Cryptography", "Memory safety"]
}

// The page wrote this, before it had last days, declining or a register.
const older_backup: [u8] = embed "backup_before_the_register.json"

test "older records and backups open, with an empty register and a limit of two"
    with Clock = january_clock() {
  tab = visit(day: "2027-01-09")
  for control in ["Rules and records", "Start empty", "Replace"] { tab.click(control) }
  if each(true, false) {
    open_backup(tab, older_backup.utf8_lossy())
  } else {
    store_text(tab, older_backup.utf8_lossy())
  }

  expect tab.value(css(".limit select")) == "2"
    and not tab.has_text(css("main"), "couldn’t be read")
  tab.click("Register")
  expect tab.is_visible("No panel has been appointed yet.")
  tab.click("Find a panel")
  expect tab.value("Last day") == "" and summary(tab) == "31 possible panels"
  expect offered(tab).size == 11 and offered(tab)[0] == "Noor Siddiqui"
}
