// What each edit does, and what it leaves alone. None of this runs: edits.stet is proved to agree.
import time { Date }
import ./changes { Change }
import ./declarations { Declaration, is_recorded }
import ./directory { Directory, JointWork, PersonId, Policy }
import ./edits { Edit }
import ./panels { Brief }
import ./register { Register }
import ./spelling { key_of, look_of, tidy }
import ./takeovers { Takeover }
import ./ties { Kind }
import ./workspace { Workspace }

// The edit was made, and nothing else has changed.
pub spec fn is_carried_out(was: Workspace, wanted: Edit, now: Workspace) -> Bool {
  people_follow(was.directory, wanted, now.directory)
    and declarations_follow(was.directory, wanted, now.directory)
    and takeovers_follow(was.directory.takeovers, wanted, now.directory.takeovers)
    and policy_follows(was.directory.policy, wanted, now.directory.policy)
    and changes_follow(was.changes, wanted, now.changes)
    and register_follows(was.register, wanted, now.register)
    and departures_follow(was, wanted, now)
    and now.open_id == was.open_id
}

// Whatever record the edit replaces or removes is still as the secretary saw it. There's no `else`,
// so that a new kind of edit has to say what it could lose.
pub spec fn loses_only_what_was_shown(directory: Directory, wanted: Edit) -> Bool {
  match wanted {
    :update_person(id, shown, _) | :remove_person(id, shown) => directory.people.get(id) == shown
    :correct(shown, _, _) | :withdraw(shown) => is_recorded(directory, shown)
    :take_off(shown, _) => directory.joint_work.has(shown)
    // A takeover goes only if all of it matches, and a setting is one number, typed afresh.
    :remove_takeover(_) | :set_months(_, _) | :set_limit(_) => true
    :add_person(_) | :declare(_, _) | :add_takeover(_) => true
  }
}

// Everyone whom a new declaration names, or who's taken off a piece of work, was chosen, and hasn't
// left the directory since.
pub spec fn names_only_the_chosen(workspace: Workspace, wanted: Edit) -> Bool {
  match wanted {
    :declare(declared, chosen) | :correct(_, declared, chosen) => every id in declared.people() {
      any choice in chosen {
        choice.id == id and choice.departures == workspace.departed.count(it => it == id)
      }
    }
    :take_off(_, who) => who.departures == workspace.departed.count(it => it == who.id)
    else => true
  }
}

// Nobody leaves the directory while they're on a panel that's coming or sitting.
pub spec fn keeps_those_who_serve(was: Workspace, now: Workspace, today: Date) -> Bool {
  every it in was.register.appointments {
    if it.withdrawn_on is none and today <= it.days.last {
      every id in it.reviewers {
        now.directory.people.has(id) or not was.directory.people.has(id)
      }
    }
  }
}

pub spec fn people_follow(was: Directory, wanted: Edit, now: Directory) -> Bool {
  match wanted {
    :add_person(person) => any id: PersonId {
      not was.people.has(id) and now.people.get(id) == person and others_stay(was, id, now)
    }
    :update_person(id, _, person) => now.people.get(id) == person and others_stay(was, id, now)
    :remove_person(id, _) => not now.people.has(id) and others_stay(was, id, now)
    else => identical(now.people, was.people)
  }
}

// Each removal is noted, and nobody is given the id of someone who has left or is in the register.
pub spec fn departures_follow(was: Workspace, wanted: Edit, now: Workspace) -> Bool {
  match wanted {
    :remove_person(id, _) => now.departed == was.departed + [id]
    :add_person(_) => now.departed == was.departed
      and (every id in was.departed {
        now.directory.people.has(id) == was.directory.people.has(id)
      })
      and every it in was.register.appointments {
        every id in it.reviewers + it.authors {
          now.directory.people.has(id) == was.directory.people.has(id)
        }
      }
    else => now.departed == was.departed
  }
}

pub spec fn others_stay(was: Directory, id: PersonId, now: Directory) -> Bool {
  every other: PersonId {
    other == id or now.people.get(other) == was.people.get(other)
  }
}

pub spec fn declarations_follow(was: Directory, wanted: Edit, now: Directory) -> Bool {
  match wanted {
    :declare(typed, _) => is_replaced(was, none, typed, now)
    :correct(wrong, typed, _) => is_replaced(was, wrong, typed, now)
    :withdraw(wrong) => every it: Declaration {
      is_recorded(now, it) == (is_recorded(was, it) and it != wrong)
    }
    :take_off(work, who) => any kept: JointWork {
      is_without(work, who.id, kept) and is_replaced(was, :joint_work(work), :joint_work(kept), now)
    }
    :remove_person(id, _) => is_forgotten(was, id, now)
    else => now.jobs == was.jobs
      and now.joint_work == was.joint_work
      and now.mentorships == was.mentorships
  }
}

pub spec fn is_replaced(
  was: Directory,
  wrong: Declaration?,
  typed: Declaration,
  now: Directory,
) -> Bool {
  any added: Declaration {
    is_as_typed(added, typed) and every it: Declaration {
      is_recorded(now, it) == (it == added or (is_recorded(was, it) and wrong != it))
    }
  }
}

// Only the spelling of a company may differ.
pub spec fn is_as_typed(added: Declaration, typed: Declaration) -> Bool {
  (:employer(job), :employer(entered)) = (added, typed) else return added == typed
  job.person == entered.person
    and job.period == entered.period
    and is_spelling_of(job.employer, entered.employer)
}

pub spec fn is_spelling_of(name: Str, typed: Str) -> Bool {
  name == tidy(typed) or key_of(name) == key_of(typed) or look_of(name) == look_of(typed)
}

pub spec fn is_forgotten(was: Directory, id: PersonId, now: Directory) -> Bool {
  now.jobs == was.jobs.filter(job => job.person != id)
    and now.mentorships == was.mentorships.filter(pair => pair.mentor != id and pair.mentee != id)
    and is_left_without(was.joint_work, id, now.joint_work)
}

// A piece of work stays for as long as two people are left on it.
pub spec fn is_left_without(was: [JointWork], id: PersonId, now: [JointWork]) -> Bool {
  (every work in was {
    work.members.count(member => member != id) < 2 or any kept in now { is_without(work, id, kept) }
  })
    and every kept in now {
      kept.members.size >= 2 and any work in was { is_without(work, id, kept) }
    }
}

pub spec fn is_without(work: JointWork, id: PersonId, kept: JointWork) -> Bool {
  kept.title == work.title
    and kept.period == work.period
    and kept.members == work.members.filter(member => member != id)
}

pub spec fn takeovers_follow(was: [Takeover], wanted: Edit, now: [Takeover]) -> Bool {
  match wanted {
    :add_takeover(typed) => now.size == was.size + 1
      and now[..was.size] == was
      and now[was.size].date == typed.date
      and is_spelling_of(now[was.size].bought, typed.bought)
      and is_spelling_of(now[was.size].buyer, typed.buyer)
    :remove_takeover(wrong) => now == was.filter(sale => sale != wrong)
    else => now == was
  }
}

pub spec fn policy_follows(was: Policy, wanted: Edit, now: Policy) -> Bool {
  :set_months(chosen, months) = wanted else return now == was
  every kind: Kind {
    kind.months(now) == if kind == chosen { months } else { kind.months(was) }
  }
}

// No edit touches an appointment, even one that lowers the limit.
pub spec fn register_follows(was: Register, wanted: Edit, now: Register) -> Bool {
  now.appointments == was.appointments
    and now.limit == if wanted is :set_limit(limit) { limit } else { was.limit }
}

pub spec fn changes_follow(was: [Change], wanted: Edit, now: [Change]) -> Bool {
  :remove_person(id, _) = wanted else return now == was
  now.size == was.size and every at, change in was {
    now[at].picks == change.picks.filter(pick => pick != id)
      and now[at].brief.declined == change.brief.declined.filter(other => other != id)
      and now[at].brief == Brief { ..change.brief, declined: now[at].brief.declined }
      and now[at] == Change { ..change, brief: now[at].brief, picks: now[at].picks }
  }
}
