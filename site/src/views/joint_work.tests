// Choosing who is on joint work, withdrawing it, and taking one person off it.
import test_tabs { BrowserTab, css, in_row }
import ../rules/days { one_day }
import ../rules/directory { JointWork }
import ../rules/period { between, date, since }
import ../rules/ties
import ../sample { Cast }
import ./visits {
  begin_joint_work, choose_person, edit_records, january_clock, leave_typing, offered, open_dossier,
  saved_records, visit,
}

with test_tabs, Clock = january_clock()

fn begin_to_correct_mixnet() -> BrowserTab {
  tab = visit(day: "2027-01-09")
  tab.click("Private crash reports")
  open_dossier(tab, "Uma Farahani")
  tab.click("Correct “Mixnet study” with Dmitri Volkov and Hana Kovač")
  tab
}

// The question that's open, which comes after the dossier and the form.
fn question(tab: BrowserTab) -> Text { tab.texts(css("dialog")).last() else "" }

fn mixnet(tab: BrowserTab) -> List<JointWork> {
  saved_records(tab).directory.joint_work.filter(it => it.title == "Mixnet study")
}

test "taking Uma off a piece of work leaves the others tied" {
  tab = begin_to_correct_mixnet()
  expect tab.is_visible("These dates apply to everyone on the work.")
  for control in ["Take just Uma Farahani off it", "Take off", "Close"] { tab.click(control) }
  expect mixnet(tab) == [
    JointWork {
      title: "Mixnet study",
      members: [Cast.dmitri.id(), Cast.hana.id()],
      period: between("2024-09-02", "2025-10-31"),
    },
  ]
  expect tab.texts(in_row("Hana Kovač", css(".verdict"))) == ["Tied to Dmitri Volkov."]
  expect tab.is_visible("No panel is possible")
  open_dossier(tab, "Uma Farahani")
  expect tab.texts(css("[aria-label='Ties that count'] .name")).is_empty()
}

test "the question about withdrawing the whole work names everyone on it" {
  tab = begin_to_correct_mixnet()
  tab.click("Withdraw it")
  expect question(tab).contains("Dmitri Volkov, Hana Kovač and Uma Farahani")
  for control in ["Withdraw", "Close"] { tab.click(control) }
  expect offered(tab).sorted() == ["Hana Kovač", "Lucía Ferreira", "Uma Farahani", "Vusi Dlamini"]
}

const usual_detail =
  "Any tie that rests on it goes at once. If it has only ended, give it a last day instead."

test "that question offers to take just one person off" {
  tab = begin_to_correct_mixnet()
  tab.click("Withdraw it")
  expect tab.texts(css("dialog p")).last()
    == "“Mixnet study” goes for everyone on it: Dmitri Volkov, Hana Kovač and Uma Farahani. "
      + "{usual_detail} Or cancel, and take just Uma Farahani off it."
}

test "the forms for a job and for mentoring have none of this" {
  tab = visit(day: "2027-01-09")
  open_dossier(tab, "Amara Okafor")
  tab.click(each("Correct Halcyon Cloud", "Correct Mentored by Priya Raman"))
  expect not tab.is_visible("These dates apply to everyone on the work.")
  expect not tab.is_visible("Take just Amara Okafor off it")
  tab.click("Withdraw it")
  expect tab.texts(css("dialog p")).last() == usual_detail
}

test "neither of two people can be taken off alone" {
  (name, other) = each(("Amara Okafor", "Elias Nyberg"), ("Elias Nyberg", "Amara Okafor"))
  tab = visit(day: "2027-01-09")
  open_dossier(tab, name)
  tab.click("Correct “Passkey rollout” with {other}")
  expect not tab.is_visible("Take just {name} off it")
  tab.click("Withdraw it")
  expect question(tab).contains("Amara Okafor and Elias Nyberg")
}

test "a no takes nobody off, and a yes saves nothing else from the form" {
  tab = begin_to_correct_mixnet()
  before = mixnet(tab)
  tab.type("The work", "Another study")
  tab.type("First day", "2020-01-01")
  tab.click("Take just Uma Farahani off it")
  tab.press("escape")
  expect mixnet(tab) == before

  for control in ["Take just Uma Farahani off it", "Take off"] { tab.click(control) }
  expect mixnet(tab) == [JointWork { ..before[0], members: [Cast.dmitri.id(), Cast.hana.id()] }]
}

test "nobody is taken off work that another tab has altered since the question was asked" {
  set_time_limit(120s)
  first = begin_to_correct_mixnet()
  first.click("Take just Uma Farahani off it")

  second = visit(day: "2027-01-09")
  open_dossier(second, "Hana Kovač")
  second.click("Correct “Mixnet study” with Dmitri Volkov and Uma Farahani")
  if each(true, false) {
    second.type("Last day, if any", "2025-11-30")
    second.click("Save")
  } else {
    for control in ["Take just Hana Kovač off it", "Take off"] { second.click(control) }
  }

  altered = saved_records(second)
  first.click("Take off")
  expect first.is_visible("That has been changed or removed in another tab.")
  expect saved_records(first) == altered
}

// No two of these have any other tie.
const strangers: List<Cast> = [:ingrid, :wren, :lucia, :zainab]

fn tied_strangers(tab: BrowserTab) -> List<(Cast, Cast)> {
  (directory, days) = (saved_records(tab).directory, one_day(date("2027-03-01")))
  found = ties.find_ties(directory, days)
  pairs = strangers.flat_map(a => strangers.map(b => (a, b)))
  pairs.filter(((a, b)) => ties.any_counts(found, a.id(), b.id(), directory.policy, days))
}

test "whichever way someone's work is removed, just the ties of those in the question end" {
  set_time_limit(120s)
  members = strangers[..each(2..=4)]
  who = members[each(0..members.size)]
  tab = visit()
  edit_records(tab, (edit it) => it.directory.joint_work.push(JointWork {
    title: "Key audit",
    members: members.map(member => member.id()),
    period: since("2026-01-05"),
  }))

  before = tied_strangers(tab)
  open_dossier(tab, who.full_name)
  tab.click(css("[aria-label^='Correct “Key audit”']"))
  is_alone = members.size >= 3 and each(true, false)
  tab.click(if is_alone { "Take just {who.full_name} off it" } else { "Withdraw it" })

  leaving: List<Cast> = if is_alone { [who] } else { members }
  expect leaving.all(it => question(tab).contains(it.full_name))
  expect tied_strangers(tab) == before and before.size == members.size * (members.size - 1)
  tab.click(if is_alone { "Take off" } else { "Withdraw" })
  expect tied_strangers(tab) == before.filter(((a, b)) => not leaving.has(a) and not leaving.has(b))
}

test "joint work isn't saved without a partner whose name was typed but not chosen" {
  tab = visit()
  begin_joint_work(tab, "Tomas Lindqvist", "Key audit", "2026-05-01")
  choose_person(tab, "With", "Noor Siddiqui")
  tab.type("With", "Yuki Tanabe")
  tab.click("Save")
  expect tab.is_visible("Choose the name that you typed from the list, or clear it.")

  choose_person(tab, "With", "Yuki Tanabe")
  tab.click("Save")
  tab.click("Close")
  expect not offered(tab).has("Noor Siddiqui") and not offered(tab).has("Yuki Tanabe")
}

test "joint work is saved just when no text is left among its partners" {
  set_time_limit(120s)
  tab = visit()
  begin_joint_work(tab, "Tomas Lindqvist", "Key audit", "2026-05-01")
  choose_person(tab, "With", "Noor Siddiqui")
  is_left = leave_typing(tab, "With")
  tab.press_in("The work", "enter")
  expect tab.has_text(css(".declared"), "Key audit") == not is_left
}
