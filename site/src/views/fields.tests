import test_tabs { BrowserTab, css }
import ./visits { begin_joint_work, choose_person, visit }

with test_tabs

// Types some of a name, or all, or nobody's, and goes on in any way but a click on an option.
// Returns whether any text is left in the field.
fn leave_typing(tab: BrowserTab, field: Str) -> Bool {
  tab.type(field, each("Yuki Tanabe", "yuk", "Nobody Known"))
  for key in each<List<Text>>([], ["tab"], ["down", "enter"], ["escape"]) { tab.press(key) }
  not tab.value(field).is_empty()
}

test "text in the Authors field is flagged for just as long as it's there" {
  set_time_limit(120s)
  tab = visit()
  is_left = leave_typing(tab, "Authors")
  expect tab.is_visible("Not added yet. Choose from the list.") == is_left
}

test "joint work is saved just when no text is left among its partners" {
  set_time_limit(120s)
  tab = visit()
  begin_joint_work(tab, "Tomas Lindqvist", "Key audit", "2026-05-01")
  choose_person(tab, "With", "Noor Siddiqui")
  is_left = leave_typing(tab, "With")
  tab.press_in("The work", "enter")
  expect tab.has_text(css(".declared"), "Key audit") == not is_left
}
