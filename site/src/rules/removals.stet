// Edits that mustn't be refused, since all that they do is take something away. None of this runs.
import time { Date }
import ./declarations { is_recorded }
import ./edit_rule { is_carried_out }
import ./edits { Edit }
import ./soundness { changes_make_sense, is_sound, makes_sense }
import ./workspace { Workspace }

pub spec fn must_be_accepted(workspace: Workspace, wanted: Edit, today: Date) -> Bool {
  match wanted {
    :withdraw(declared) => is_recorded(workspace.directory, declared)
    :remove_person(id, shown) => workspace.directory.people.get(id) == shown
      and (every change in workspace.changes { not change.brief.authors.has(id) })
      and every it in workspace.register.appointments {
        not it.reviewers.has(id) or it.withdrawn_on is not none or it.days.last < today
      }
    else => false
  }
}

pub proof fn removals_keep_it_sound(was: Workspace, wanted: Edit, now: Workspace, today: Date) {
  require is_carried_out(was, wanted, now)
  claim if is_sound(was) and must_be_accepted(was, wanted, today) { is_sound(now) }

  if is_sound(was) and must_be_accepted(was, wanted, today) {
    prove every job in now.directory.jobs {
      is_recorded(now.directory, :employer(job)) and was.directory.jobs.has(job)
    }

    prove every work in was.directory.joint_work { makes_sense(:joint_work(work), was.directory) }
    prove every work in now.directory.joint_work { makes_sense(:joint_work(work), now.directory) }
    prove changes_make_sense(now.changes, now.directory)
  }
}
