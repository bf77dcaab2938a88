import json
import test_tabs { BrowserTab, css }
import ../rules/declarations
import ../sample { Cast, sample_workspace }
import ./visits {
  add_volunteer, begin_job, begin_joint_work, choose_person, finish_job, january_clock, offered,
  open_backup, open_dossier, remove_volunteer, restore_the_sample, saved_records, seated, visit,
}

with test_tabs

test "a job that's declared after the pick unseats the reviewer" {
  tab = visit()
  tab.click("Pick Hana Kovač")
  begin_job(tab, "Hana Kovač")
  tab.type("Company", "Briteky")
  expect tab.is_visible("New here. Check the spelling.")
  tab.type("Company", "brightkey")
  expect not tab.is_visible("New here. Check the spelling.")
  finish_job(tab, "2027-02-01")
  expect seated(tab).is_empty()
  expect tab.is_visible("Hana Kovač has been unseated. Tied to Amara Okafor.")
}

test "a half-filled form says what's missing, and a canceled one leaves no trace" {
  tab = visit()
  open_dossier(tab, "Hana Kovač")
  tab.click("Add joint work")
  steps = [
    ("The work", "Key audit", "Enter the first day."),
    ("First day", "2026-05-01", "Choose who else was involved."),
    ("Last day, if any", "2026-04-30", "The last day can’t be before the first."),
  ]
  for (field, typed, complaint) in steps {
    tab.type(field, typed)
    tab.click("Save")
    expect tab.is_visible(complaint)
  }

  tab.press("escape")
  expect tab.count(css(".declared .entry")) == 3
  tab.click("Add joint work")
  expect tab.value("The work") == ""
}

test "work that an author declares rules out their partner" {
  tab = visit()
  begin_joint_work(tab, "Tomas Lindqvist", "Key audit", "2026-05-01")
  choose_person(tab, "With", "Noor Siddiqui")
  tab.click("Save")
  tab.click("Close")
  expect not offered(tab).has("Noor Siddiqui")
  expect tab.is_visible("Together on “Key audit” since 1 May 2026. Ongoing")
}

test "mentoring is recorded the right way round, and stays so when it's saved again" {
  tab = visit()
  open_dossier(tab, "Noor Siddiqui")
  tab.click("Add mentoring")
  tab.type("Role", "Mentor to")
  tab.type("The other person", "Amara Okafor")
  tab.type("First day", "2026-05-01")
  for control in ["Save", "Correct Mentor to Amara Okafor", "Save", "Close"] { tab.click(control) }
  expect tab.is_visible("Noor Siddiqui has mentored Amara Okafor since 1 May 2026. Ongoing")
}

test "correcting or withdrawing a declaration can free someone" {
  tab = visit()
  open_dossier(tab, "Ingrid Halvorsen")
  tab.click("Correct Brightkey")
  tab.type("Last day, if any", "2025-06-01")
  tab.click("Save")
  tab.click("Close")
  open_dossier(tab, "Rafael Costa")
  for control in ["Correct Norrvik Telecom", "Withdraw it", "Withdraw", "Close"] {
    tab.click(control)
  }

  expect offered(tab).has("Ingrid Halvorsen") and offered(tab).has("Rafael Costa")
}

test "when two tabs correct one declaration, the second is told" {
  (first, second) = (visit(), visit())
  for (tab, day) in [(first, "2025-06-01"), (second, "2026-06-01")] {
    open_dossier(tab, "Ingrid Halvorsen")
    tab.click("Correct Brightkey")
    tab.type("Last day, if any", day)
  }

  first.click("Save")
  second.click("Save")
  expect second.is_visible("That has been changed or removed in another tab.")
}

// Fills in a form of Hana's that names Uma, and doesn't save it.
fn begin_with_uma(tab: BrowserTab, kind: Kind) {
  open_dossier(tab, "Hana Kovač")
  tab.click("Add {kind.label.lower_ascii()}")
  tab.type("First day", "2026-01-05")
  if kind == :joint_work { tab.type("The work", "Parser audit") }
  choose_partner(tab, kind, "Uma Farahani")
}

fn choose_partner(tab: BrowserTab, kind: Kind, name: Str) {
  if kind == :joint_work {
    choose_person(tab, "With", name)
  } else {
    tab.type("The other person", name)
  }
}

const refusal = "Someone you chose has since been removed from the directory."

test "a form that names someone who was removed isn't saved for a newcomer"
    with Clock = january_clock() {
  (first, second) = (visit(day: "2027-01-09"), visit(day: "2027-01-09"))
  begin_with_uma(first, each(Kind.joint_work, Kind.mentoring))
  remove_volunteer(second, "Uma Farahani")
  add_volunteer(second, "Ada Nowak")
  before = saved_records(second)
  first.click("Save")
  expect saved_records(second) == before
  expect first.is_visible(refusal)
}

// What another tab may do while the form is open, and whether Hana and Uma are there throughout.
table Meanwhile                     | keeps_both: Bool {
  rename_uma                        | true
  replace_zainab                    | true
  restore_the_sample                | true
  remove_uma                        | false
  replace_uma_by_a_namesake         | false
  remove_uma_and_restore_the_sample | false
  open_a_backup_with_ada_for_uma    | false
  open_a_backup_with_ada_for_hana   | false
}

fn open_a_backup_with_ada_for(tab: BrowserTab, who: Cast) {
  var backup = copy sample_workspace
  backup.directory.people[who.id()].name = "Ada Nowak"
  open_backup(tab, json.encode(backup))
}

fn Meanwhile.happen_in(self, tab: BrowserTab) {
  match self {
    :rename_uma => {
      open_dossier(tab, "Uma Farahani")
      tab.click("Edit details")
      tab.type("Full name", "Uma Reid")
      tab.click("Save")
    }
    :replace_zainab => {
      remove_volunteer(tab, "Zainab Musa")
      add_volunteer(tab, "Ada Nowak")
    }
    :restore_the_sample => restore_the_sample(tab)
    :remove_uma => remove_volunteer(tab, "Uma Farahani")
    :replace_uma_by_a_namesake => {
      remove_volunteer(tab, "Uma Farahani")
      add_volunteer(tab, "Uma Farahani")
    }
    :remove_uma_and_restore_the_sample => {
      remove_volunteer(tab, "Uma Farahani")
      restore_the_sample(tab)
    }
    :open_a_backup_with_ada_for_uma => open_a_backup_with_ada_for(tab, :uma)
    :open_a_backup_with_ada_for_hana => open_a_backup_with_ada_for(tab, :hana)
  }
}

test "a declaration is saved just if all who were chosen have stayed, whatever another tab does" {
  set_time_limit(240s)
  meanwhile = Meanwhile.all[each(0..Meanwhile.all.size)]
  (first, second) = (visit(), visit())
  begin_with_uma(first, each(Kind.joint_work, Kind.mentoring))
  meanwhile.happen_in(second)
  before = declarations.all(saved_records(second).directory)
  first.click("Save")
  added = declarations.all(saved_records(second).directory).filter(it => not before.has(it))
  expect added.map(it => it.people().sorted())
    == if meanwhile.keeps_both { [[Cast.hana.id(), Cast.uma.id()]] } else { [] }
  expect first.is_visible(refusal) == not meanwhile.keeps_both
}

test "after a refusal, the newcomer can be chosen on purpose" {
  set_time_limit(120s)
  kind = each(Kind.joint_work, Kind.mentoring)
  (first, second) = (visit(), visit())
  begin_with_uma(first, kind)
  if each(true, false) {
    remove_volunteer(second, "Uma Farahani")
    add_volunteer(second, "Ada Nowak")
  } else {
    open_a_backup_with_ada_for(second, :uma)
  }

  first.click("Save")
  expect first.is_visible(refusal)
  if kind == :joint_work {
    first.press_in("With", "backspace")
  } else {
    choose_partner(first, kind, "Choose…")
  }

  choose_partner(first, kind, "Ada Nowak")
  first.click("Save")
  expect first.has_text(css(".declared"), "Ada Nowak")
}

test "choosing a second partner doesn't excuse the first one's removal" {
  (first, second) = (visit(), visit())
  begin_with_uma(first, :joint_work)
  open_a_backup_with_ada_for(second, :uma)
  choose_partner(first, :joint_work, "Noor Siddiqui")
  first.click("Save")
  expect first.is_visible(refusal)
}
