import json
import ../sample { Cast, sample_workspace }
import ./directory { Job, Person }
import ./edits
import ./helpers { appointment, handshake_trio }
import ./period { date, since }
import ./revising

const jan_9 = date("2027-01-09")

fn ready() -> Workspace {
  var workspace = copy sample_workspace
  workspace.changes[0].picks = handshake_trio
  workspace.changes[0].last_day = date("2027-02-05")
  workspace
}

fn search_of(workspace: Workspace) -> Review {
  change = workspace.changes[0]
  Review(workspace.directory, workspace.register, change.brief, change.days(jan_9))
}

fn proposal_for(workspace: Workspace) -> Proposal? {
  propose(workspace, Sitting(workspace, jan_9, search_of(workspace)), jan_9)
}

// She's asked on 9 Jan, and says yes once this has happened.
fn confirm(
  edit workspace: Workspace,
  meanwhile: fn(edit Workspace),
  day: Date = jan_9,
) -> Refusal? {
  (shown, search) = (proposal_for(workspace) else panic("it's ready"), search_of(workspace))
  meanwhile(edit workspace)
  appoint(edit workspace, shown, day, search, "")
}

fn outcome(meanwhile: fn(edit Workspace), day: Date = jan_9) -> Refusal? {
  var workspace = ready()
  confirm(edit workspace, meanwhile, day: day)
}

fn appointed() -> Workspace {
  var workspace = ready()
  expect confirm(edit workspace, (edit _) => {}) is none
  workspace
}

fn hana_joins_halcyon(day: Str) -> Job {
  Job { person: Cast.hana.id(), employer: "Halcyon Cloud", period: since(day) }
}

test "only a complete panel whose last day counts can be proposed" {
  var workspace = ready()
  for (last_day, counts) in [("", false), ("2027-01-08", false), ("2027-01-09", true)] {
    workspace.changes[0].last_day = Date.parse(last_day)
    expect (proposal_for(workspace) is not none) == counts
  }

  workspace.changes[0].picks = handshake_trio[..2]
  expect proposal_for(workspace) is none and proposal_for(appointed()) is none
}

test "nobody is appointed while an author is typed but not chosen" {
  var workspace = ready()
  (shown, search) = (proposal_for(workspace) else panic("it's ready"), search_of(workspace))
  expect appoint(edit workspace, shown, jan_9, search, "Dmitri") == :author_not_chosen
  expect appoint(edit workspace, shown, jan_9, search, "  ") is none
}

test "a panel that no longer holds is refused" {
  expect outcome((edit it) => it.directory.jobs.push(hana_joins_halcyon("2027-02-05")))
    == :panel_fails
  expect outcome((edit it) => it.directory.people[handshake_trio[0]].is_available = false)
    == :panel_fails
  expect outcome((edit it) => {
    it.register.limit = 1
    it.register.appointments.push(
      appointment([handshake_trio[1], 20, 21], "2027-02-05", "2027-03-01")
    )
  }) == :panel_fails
}

test "so is one whose change, days or people aren't those that were shown" {
  expect outcome((edit it) => it.changes[0].brief.declined = [handshake_trio[2]]) == :panel_changed
  expect outcome((edit it) => it.changes[0].last_day = date("2027-02-04")) == :panel_changed
  expect outcome((edit it) => _ = it.changes.remove(0)) == :panel_changed
  expect outcome((edit it) => it = appointed()) == :panel_changed
  expect outcome((edit _) => {}, day: date("2027-01-10")) == :panel_changed

  var backup = ready()
  backup.directory.people[each(Cast.hana, Cast.amara).id()].name = "Ada Nowak"
  expect outcome((edit it) => it.replace(backup)) == :panel_changed
}

test "an edit that leaves the panel standing doesn't refuse it, and is in its record" {
  var workspace = ready()
  expect confirm(edit workspace, (edit it) => {
    it.open_id = 1
    it.directory.jobs.push(hana_joins_halcyon("2027-02-06"))
  }) is none

  expect workspace.register.appointments[0].record.contains("A tie begins on 6 Feb 2027")
  expect workspace.open_id == 1 and problems.read_workspace(json.encode(workspace)) == workspace
}

test "the change and its reviewers stay through the last day, and it's never edited" {
  (today, is_over) = each((jan_9, false), (date("2027-02-05"), false), (date("2027-02-06"), true))
  var workspace = appointed()
  (change, hana) = (copy workspace.changes[0], copy workspace.directory.people[handshake_trio[2]])
  expect not revising.revise(edit workspace, change, Change { ..change, title: "Another" })
  expect workspace.remove_change(change, today) == is_over
  expect edits.apply(edit workspace, :remove_person(handshake_trio[2], hana), today)
    == if is_over { none } else { some(edits.Refusal.still_appointed) }
  expect workspace.register == appointed().register
}

test "neither a newcomer nor a new change inherits an appointment, even by way of a backup" {
  later = date("2027-02-06")
  var backup = appointed()
  expect backup.remove_change(copy backup.changes[0], later)
  expect edits.apply(
    edit backup,
    :remove_person(handshake_trio[2], copy backup.directory.people[handshake_trio[2]]),
    later,
  ) is none

  var workspace = Workspace { ..backup, departed: [] }
  workspace.start_change()
  expect workspace.register.appointment_for(workspace.open_id) is none
  expect edits.apply(edit workspace, :add_person(Person { name: "Ada Nowak" }), later) is none
  expect workspace.directory.name(24) == "Ada Nowak"
}

test "a backup is refused if its register makes no sense" {
  text = json.encode(appointed())
  (sound, damaged) = each(
    (`"reviewers":[10,6,15]`, `"reviewers":[10,6,6]`),
    (`"reviewers":[10,6,15]`, `"reviewers":[10,6]`),
    (`"last":"2027-02-05"`, `"last":"2027-01-08"`),
    (`"limit":2`, `"limit":0`),
    (`"limit":2`, `"limit":10`),
  )
  expect problems.read_workspace(text.replace(sound, damaged)) is none
}
