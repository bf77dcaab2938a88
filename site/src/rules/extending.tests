import json
import random
import ../sample { Cast, sample_workspace }
import ./directory { Job, JointWork }
import ./helpers { appointment, handshake_trio }
import ./model { model_in_the_way, model_tied, random_days, random_directory, random_register }
import ./period { between, date, since }
import ./problems

const jan_9 = date("2027-01-09")
const feb_5 = date("2027-02-05")

const handshake = Appointment {
  ..appointment(handshake_trio, "2027-01-09", "2027-02-05", id: 0),
  authors: [Cast.amara.id(), Cast.tomas.id()],
  record: "The handshake's record\n",
}

const as_appointed = Listing { position: 0, appointment: handshake }

fn appointed() -> Workspace {
  var workspace = copy sample_workspace
  workspace.changes[0] = Change {
    ..workspace.changes[0],
    review_date: jan_9,
    last_day: feb_5,
    picks: handshake_trio,
  }

  workspace.register.appointments = [handshake]
  workspace
}

// She's asked on 9 Jan, and confirms once this has happened.
fn outcome(last_day: Str, meanwhile: fn(edit Workspace), today: Date = jan_9) -> Refusal? {
  var workspace = appointed()
  meanwhile(edit workspace)
  before = copy workspace
  refusal = extend(edit workspace, as_appointed, Date.parse(last_day), today)
  expect (workspace == before) == (refusal is not none)
  refusal
}

test "each extension moves the last day of the appointment and its change, and is kept" {
  (feb_19, mar_5) = (date("2027-02-19"), date("2027-03-05"))
  var workspace = appointed()
  workspace.register.appointments.push(appointment(handshake_trio, "2027-01-09", "2027-02-05"))
  var expected = copy workspace
  expect extend(edit workspace, as_appointed, feb_19, jan_9) is none
  again = Listing { position: 0, appointment: workspace.register.appointments[0] }
  expect extend(edit workspace, again, mar_5, feb_19) is none

  expected.changes[0].last_day = mar_5
  expected.register.appointments[0] = Appointment {
    ..handshake,
    days: Days { first: jan_9, last: mar_5 },
    extensions: [
      Extension { made_on: jan_9, last_day: feb_19 },
      Extension { made_on: feb_19, last_day: mar_5 },
    ],
  }

  expect workspace == expected and problems.read_workspace(json.encode(workspace)) == expected
}

test "it needs a later day, and an appointment that hasn't ended" {
  expect outcome("", (edit _) => {}) == :no_day
  expect outcome(each("2027-02-05", "2027-01-29", "2026-01-01"), (edit _) => {})
    == :not_later(feb_5)
  expect outcome("2027-02-06", (edit _) => {}, today: each(date("2027-01-01"), feb_5)) is none
  expect outcome("2027-02-19", (edit _) => {}, today: date("2027-02-06")) == :ended(feb_5)
}

test "it's refused once the appointment isn't as it was shown" {
  feb_12 = date("2027-02-12")
  expect outcome("2027-02-19", (edit it) => _ = extend(edit it, as_appointed, feb_12, jan_9))
    == :extended(feb_12)
  expect outcome("2027-02-19", (edit it) => _ = it.register.withdraw(handshake, jan_9))
    == :withdrawn
  expect outcome("2027-02-19", (edit it) => it.replace(sample_workspace)) == :replaced
  expect outcome("2027-02-19", (edit it) => {
    it.register.appointments = [appointment(handshake_trio, "2027-01-09", "2027-03-01")]
  }) == :replaced
}

test "an appointment that was made again in the same words isn't the one that was shown" {
  expect outcome("2027-02-19", (edit it) => {
    _ = it.register.withdraw(handshake, jan_9)
    it.register.appointments.push(handshake)
  }) == :withdrawn
}

test "it can't reach a conflict, with an author or on the panel" {
  expect outcome("2027-09-30", (edit _) => {}) is none
  expect outcome(each("2027-10-01", "9999-12-31"), (edit _) => {}) is some(:in_conflict([_]))

  job = Job { person: Cast.hana.id(), employer: "Halcyon Cloud", period: since("2027-02-19") }
  expect outcome("2027-02-18", (edit it) => it.directory.jobs.push(job)) is none
  expect outcome("2027-02-19", (edit it) => it.directory.jobs.push(job)) is some(:in_conflict([_]))
}

test "a late conflict is in the way only if it lasts into the added days" {
  (until, is_refused) = each(("2024-02-05", false), ("2024-02-06", true))
  refusal = outcome("2027-02-19", (edit it) => it.directory.joint_work.push(JointWork {
    title: "Key audit",
    members: [Cast.hana.id(), Cast.amara.id()],
    period: between("2023-01-01", until),
  }))

  expect (refusal is some(:in_conflict(_))) == is_refused and (refusal is none) != is_refused
}

test "it can't put anyone over the limit, but a lowered limit on the old days doesn't matter" {
  earlier = appointment([handshake_trio[0], 20, 21], "2027-01-09", "2027-02-05")
  later = appointment([handshake_trio[1], 20, 21], "2027-02-19", "2027-03-01", id: 101)
  (last_day, limit, expected) = each<(Text, Int, Refusal?)>(
    ("2027-02-18", 1, none),
    ("2027-02-19", 1, :busy([handshake_trio[1]], [later])),
    ("2027-02-19", 2, none),
  )
  expect outcome(last_day, (edit it) => {
    it.register.limit = register.Limit(limit)
    it.register.appointments += [earlier, later]
  }) == expected
}

test "an extension is accepted just when the model finds nothing on the added days" (seed: u32) {
  var rng = random.new(seed)
  (directory, added) = (random_directory(edit rng), random_days(edit rng))
  var workspace = Workspace { directory, changes: [], register: random_register(edit rng, added) }
  today = added.first.plus_days(-1) else panic("it's in the calendar")
  sitting = Appointment { ..appointment([1, 2, 3], "{today}", "{today}", id: 0), authors: [0] }
  shown = Listing { position: workspace.register.appointments.size, appointment: sitting }
  workspace.register.appointments.push(sitting)

  tied = model_tied(directory, added)
  is_fair = sitting.reviewers.all(
    id => model_in_the_way(workspace.register, id, added).is_empty()
      and [0, 1, 2, 3].all(other => not tied[id][other])
  )
  expect (extend(edit workspace, shown, added.last, today) is none) == is_fair
}
