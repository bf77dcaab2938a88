import ../sample { Cast, sample_workspace }
import ./days { one_day }
import ./directory { Directory }
import ./helpers { appointment, review_day, review_days }
import ./period { date }

const trio: List<Int> = [Cast.yuki.id(), Cast.kwame.id(), Cast.greta.id()]

fn sitting_with(picks: List<Int>, search: Review? = none) -> Sitting {
  var workspace = copy sample_workspace
  workspace.changes[0].picks = picks
  fresh = Review(workspace.directory, Register {}, workspace.changes[0].brief, review_days)
  Sitting(workspace, review_day, search else fresh)
}

test "three saved picks are cleared only if they're a panel" {
  expect sitting_with(trio).summary() == "Complete, with no conflicts"
  expect sitting_with(trio).cleared_panel()?.title == "Post-quantum handshake"

  // Tied to an author, tied to Yuki, short of a subject, picked twice, and not in the directory.
  for last in [Cast.ingrid.id(), Cast.vusi.id(), Cast.wren.id(), Cast.yuki.id(), 99] {
    sitting = sitting_with(trio[..2] + [last])
    expect sitting.summary() == "1 possible panel" and sitting.cleared_panel() is none
  }
}

test "a pick that's left out doesn't take the later ones with it, and a fourth gets no seat" {
  expect sitting_with([Cast.ingrid.id()] + trio + [Cast.noor.id()]).review.seated == trio
}

test "a search that was made for something else isn't used" {
  (directory, changes) = (sample_workspace.directory, sample_workspace.changes)
  brief = changes[0].brief
  for search in [
    Review(Directory { ..directory, takeovers: [] }, Register {}, brief, review_days),
    Review(directory, Register {}, changes[1].brief, review_days),
    Review(directory, Register {}, brief, one_day(date("2030-01-01"))),
    Review(
      directory,
      Register { limit: 1, appointments: [appointment(trio, "2027-01-08", "2027-01-08")] },
      brief,
      review_days,
    ),
    sitting_with(trio).review,
  ] {
    expect sitting_with([], search: search).summary() == "31 possible panels"
  }
}
