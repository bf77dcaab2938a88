// The harm that an edit must never do: to clear a conflict that it wasn't about, and so put someone
// on offer who shouldn't be. None of this runs.
import ./conflict_rule { are_in_conflict, shared_an_employer, shared_mentoring, shared_work }
import ./days { Days }
import ./declarations { Declaration, is_recorded }
import ./directory { Directory, PersonId }
import ./edit_rule { is_carried_out }
import ./edits { Edit }
import ./workspace { Workspace }

pub spec fn keeps_other_conflicts(was: Directory, wanted: Edit, now: Directory) -> Bool {
  every a: PersonId {
    every b: PersonId {
      every days: Days {
        if are_in_conflict(was, a, b, days) and not could_free(was, wanted, a, b) {
          are_in_conflict(now, a, b, days)
        }
      }
    }
  }
}

pub spec fn could_free(was: Directory, wanted: Edit, a: PersonId, b: PersonId) -> Bool {
  match wanted {
    :add_person(_) | :update_person(_, _, _) | :declare(_, _) | :add_takeover(_) | :set_limit(_) =>
      false
    :remove_person(id, _) => id == a or id == b
    :correct(wrong, _, _) | :withdraw(wrong) => is_about(wrong, a, b)
    // Taking one person off a piece of work ends no tie between the others.
    :take_off(work, who) => (who.id == a or who.id == b) and is_about(:joint_work(work), a, b)
    // Only a tie through a job can rest on a takeover.
    :remove_takeover(_) => has_job(was, a) and has_job(was, b)
    :set_months(kind, months) => months < kind.months(was.policy)
  }
}

pub spec fn is_about(declared: Declaration, a: PersonId, b: PersonId) -> Bool {
  match declared {
    :employer(job) => job.person == a or job.person == b
    :joint_work(work) => work.members.has(a) and work.members.has(b)
    :mentoring(pair) => (pair.mentor, pair.mentee) == (a, b) or (pair.mentor, pair.mentee) == (b, a)
  }
}

pub spec fn has_job(directory: Directory, id: PersonId) -> Bool {
  any job in directory.jobs { job.person == id }
}

pub proof fn edits_keep_other_conflicts(was: Workspace, wanted: Edit, now: Workspace) {
  require is_carried_out(was, wanted, now)
  claim keeps_other_conflicts(was.directory, wanted, now.directory)

  prove every a: PersonId {
    every b: PersonId {
      every days: Days {
        if are_in_conflict(was.directory, a, b, days)
            and not could_free(was.directory, wanted, a, b) {
          are_in_conflict(now.directory, a, b, days)
        }
      }
    }
  } by {
    colleagues_stay_tied(was, wanted, now, a, b, days)
    partners_stay_tied(was, wanted, now, a, b, days)
    mentors_stay_tied(was, wanted, now, a, b, days)
  }
}

proof fn colleagues_stay_tied(
  was: Workspace,
  wanted: Edit,
  now: Workspace,
  a: PersonId,
  b: PersonId,
  days: Days,
) {
  require is_carried_out(was, wanted, now) and not could_free(was.directory, wanted, a, b)
  claim if shared_an_employer(was.directory, a, b, days) {
    shared_an_employer(now.directory, a, b, days)
  } by {
    prove every it in was.directory.jobs { is_recorded(was.directory, :employer(it)) }
  }
}

proof fn partners_stay_tied(
  was: Workspace,
  wanted: Edit,
  now: Workspace,
  a: PersonId,
  b: PersonId,
  days: Days,
) {
  require is_carried_out(was, wanted, now) and not could_free(was.directory, wanted, a, b)
  claim if shared_work(was.directory, a, b, days) { shared_work(now.directory, a, b, days) } by {
    prove every it in was.directory.joint_work { is_recorded(was.directory, :joint_work(it)) }
    cases wanted
  }
}

proof fn mentors_stay_tied(
  was: Workspace,
  wanted: Edit,
  now: Workspace,
  a: PersonId,
  b: PersonId,
  days: Days,
) {
  require is_carried_out(was, wanted, now) and not could_free(was.directory, wanted, a, b)
  claim if shared_mentoring(was.directory, a, b, days) {
    shared_mentoring(now.directory, a, b, days)
  } by {
    prove every it in was.directory.mentorships { is_recorded(was.directory, :mentoring(it)) }
  }
}
