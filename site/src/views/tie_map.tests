import test_tabs { BrowserTab, css }
import ../rules/changes { Change }
import ../rules/directory { Subject }
import ../rules/helpers { directory_of }
import ../rules/panels { Brief }
import ./visits { edit_records, pick_all, visit }

with test_tabs

fn dots(tab: BrowserTab, kind: Str) -> List<Text> { tab.texts(css(".dot.{kind}")).sorted() }

// The center of the dot that has this label, as "x y".
fn center(tab: BrowserTab, label: Str) -> Text {
  at = tab.texts(css(".dot")).find_where(it => it == label) else panic("no such dot")
  circle = css(".dot:nth-of-type({at + 1}) circle")
  "{tab.attribute(circle, "cx") else ""} {tab.attribute(circle, "cy") else ""}"
}

fn has_chord(tab: BrowserTab, kind: Str, from: Str, to: Str) -> Bool {
  tab.count(css(".matters.tie-{kind}[d^='M {center(tab, from)} '][d$=' {center(tab, to)}']")) == 1
}

test "the map draws the ties that count, and marks the authors' own" {
  tab = visit()
  expect dots(tab, "author") == ["Amara", "Tomas"]
  expect dots(tab, "conflicted") == ["Elias", "Ingrid", "Mateo", "Priya", "Rafael"]
  expect Kind.all.map(kind => tab.count(css(".chord.tie-{kind.name}"))) == [13, 12, 4]
  expect tab.count(css(".chord.matters")) == 5
  expect has_chord(tab, "employer", "Amara", "Ingrid")
    and has_chord(tab, "employer", "Tomas", "Rafael")
  expect has_chord(tab, "mentoring", "Amara", "Priya")
    and not has_chord(tab, "employer", "Amara", "Priya")
}

test "pointing at someone shows whom picking them would rule out" {
  tab = visit()
  tab.hover("Pick Yuki Tanabe")
  expect dots(tab, "going") == ["Vusi"]
  expect tab.texts(css(".forecast"))
    == ["Yuki Tanabe. In 14 of 31 panels. This pick would rule out 1 more."]
}

test "the triangle's corners are the three who were picked" {
  tab = visit()
  pick_all(tab, ["Yuki Tanabe", "Kwame Boateng", "Greta Mori"])
  points = tab.attribute(css(".triangle"), "points") else ""
  for label in ["Yuki", "Kwame", "Greta"] {
    expect points.contains(center(tab, label).replace(" ", ","))
  }
}

test "the keyboard can find out whom a pick would rule out" {
  tab = visit()
  tab.focus("Pick Yuki Tanabe")
  expect dots(tab, "going") == ["Vusi"]
  tab.focus("Change")
  expect dots(tab, "going").is_empty()
}

fn spotlit(tab: BrowserTab) -> (List<Text>, List<Text>, Int) {
  (tab.texts(css("figcaption")), dots(tab, "going"), tab.count(css(".chord.matters")))
}

test "the focus on any name in the lists shows what pointing at it does" {
  tab = visit()
  tab.click("Pick Noor Siddiqui")
  for name in tab.texts(css(".people .name")) {
    tab.hover(css(".people .name", text: name))
    pointed = spotlit(tab)
    tab.hover(css("h1"))
    expect spotlit(tab) != pointed
    tab.focus(css(".people .name", text: name))
    expect spotlit(tab) == pointed
    tab.focus("Change")
  }
}

test "a ring of 150 is drawn as a crowd, with the ties of its author and its pick marked" {
  set_time_limit(120s)
  tab = visit()
  expect tab.count(css(".crowded")) == 0
  edit_records(tab, (edit it) => {
    known: List<List<Subject>> = List.filled_by(150, id => [Subject.all[id % 8]])
    it.directory = directory_of(known, List.filled_by(150, id => (id, (id + 50) % 150)))
    it.changes = [
      Change { id: 0, brief: Brief { authors: [0], subjects: [:protocols] }, picks: [1] },
    ]
  })

  expect tab.count(css(".crowded .chord")) == 150 and tab.count(css(".crowded .chord.matters")) == 4
}
