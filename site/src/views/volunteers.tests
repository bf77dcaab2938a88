import test_tabs { becomes_true, css }
import ../sample { Cast }
import ./visits {
  make_unavailable, offered, open_dossier, ruled_out, save_elsewhere, seated, visit,
}

with test_tabs

test "the directory shows each employer's owner, and how many people each is tied to" {
  tab = visit()
  tab.click("Volunteers")
  tab.type(css("input[type=search]"), "halcyon")
  expect becomes_true(
    2s,
    () => tab.texts(css("tbody .name")) == ["Amara Okafor", "Ingrid Halvorsen"],
  )
  expect tab.texts(css("tbody tr > :nth-child(3)"))
    == ["Halcyon Cloud", "Brightkey (part of Halcyon Cloud)"]
  expect tab.texts(css("tbody tr > :nth-child(4)")) == ["3", "3"]
}

test "a new volunteer needs a name of their own, and is then offered" {
  tab = visit()
  tab.click("Volunteers")
  tab.click("Add a volunteer")
  tab.click("Cryptography")
  tab.click("Save")
  expect tab.is_visible("Enter the volunteer’s name.")
  tab.type("Full name", "yuki tanabe")
  tab.click("Save")
  expect tab.is_visible("Another volunteer has that name.")

  tab.type("Full name", " Ada  Quill ")
  tab.click("Save")
  expect tab.is_visible("Nothing has been declared, so no ties can be found.")
  tab.click("Close")
  tab.click("Find a panel")
  expect offered(tab).has("Ada Quill")
}

test "a reviewer who becomes unavailable is unseated" {
  tab = visit()
  tab.click("Pick Yuki Tanabe")
  make_unavailable(tab, "Yuki Tanabe")
  expect seated(tab).is_empty()
  expect tab.is_visible("Yuki Tanabe has been unseated. Isn’t taking reviews at present.")
}

test "a volunteer can be removed, but an author can't" {
  tab = visit()
  tab.click("Volunteers")
  for name in ["Uma Farahani", "Amara Okafor"] {
    open_dossier(tab, name)
    for control in ["Edit details", "Remove volunteer", "Remove"] { tab.click(control) }
  }

  expect tab.is_visible(
    "An author has to stay in the directory. Take them off their changes first."
  )
  tab.click("Cancel")
  tab.click("Close")
  expect tab.is_visible("23 volunteers")
}

test "details that were left open don't undo what another tab has saved since" {
  (first, second) = (visit(), visit())
  for tab in [first, second] {
    open_dossier(tab, "Yuki Tanabe")
    tab.click("Edit details")
  }

  for control in ["Available to review", "Save", "Close"] { second.click(control) }
  first.type("Full name", "Yuki Tanabe-Reid")
  first.click("Save")
  expect ruled_out(second, "unavailable") == ["Bram Visser", "Yuki Tanabe"]
  expect first.is_visible("That has been changed or removed in another tab.")
}

test "a yes to removing one volunteer doesn't remove a newcomer who has their id" {
  tab = visit()
  open_dossier(tab, "Uma Farahani")
  for control in ["Edit details", "Remove volunteer"] { tab.click(control) }
  save_elsewhere(tab, (edit it) => it.directory.people[Cast.uma.id()].name = "Ada Quill")
  tab.click("Remove")
  expect tab.is_visible("That has been changed or removed in another tab.")
  tab.reload()
  expect ruled_out(tab, "not_an_expert").has("Ada Quill")
}

test "the table says whose subjects it highlights, if there are any" {
  tab = visit()
  for control in ["Image decoder sandbox", "Volunteers"] { tab.click(control) }
  expect tab.texts(css(".highlights"))
    == ["Highlighted subjects are those of the open change, “Image decoder sandbox”."]
  for control in ["Find a panel", "New change", "Volunteers"] { tab.click(control) }
  expect tab.count(css(".highlights, .wanted")) == 0
}
