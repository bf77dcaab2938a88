// A panel that's being chosen, one seat at a time.
import ./conflict_rule { are_in_conflict, conflicts_are_mutual }
import ./days { Days }
import ./directory { Directory, PersonId }
import ./panels {
  Brief, Panel, Reason, bar, find_panels, in_order, is_available, is_expert, is_panel,
  lists_tied_pairs, may_review, order_is_irrelevant, panel_size,
}
import ./register { Register }
import ./ties { Tie, TiedPairs, any_counts, find_ties, is_declared, tied_pairs }
import ./workload { Busy, find_busy, is_busy, lists_busy }

pub type Standing = seated | offered | excluded(Reason)

// Other files can only read these fields, so no handler can break the claims.
pub type Review {
  pub readonly directory: Directory,
  pub readonly register: Register,
  pub readonly brief: Brief,
  pub readonly days: Days,
  pub readonly ties: List<Tie>,
  pub readonly tied: TiedPairs,
  pub readonly busy: Busy,
  pub readonly seated: List<PersonId>,
  pub readonly panels: List<Panel>,
  // Counted once, since there can be half a million panels and every card shows its share.
  tally: Map<PersonId, Int>,
}
  claim lists_tied_pairs(@tied, @directory, @days)
  claim lists_busy(@busy, @register, @days)
  claim every a: PersonId {
    every b: PersonId {
      @tied.has((a, b)) == any_counts(@ties, a, b, @directory.policy, @days)
    }
  }
  claim every tie in @ties { is_declared(@directory, tie) }
  // The panels are all those that can still be reached, and no others.
  claim every panel: Panel {
    @panels.has(panel)
      == (panel.first < panel.second < panel.third
        and is_panel(@directory, @register, @brief, @days, panel)
        and has_all(panel, @seated))
  }
  claim every id: PersonId {
    (@tally.get(id) else 0) == @panels.count(panel => panel.has(id))
  }
  // The secretary is never led into a dead end.
  claim @seated.is_empty() or not @panels.is_empty()
  claim every later in 0..@seated.size {
    every earlier in 0..later { @seated[earlier] != @seated[later] }
  }

pub spec fn has_all(panel: Panel, people: [PersonId]) -> Bool {
  every id in people { id == panel.first or id == panel.second or id == panel.third }
}

// Whether some complete, conflict-free panel has this person and all who are seated.
spec fn can_complete(review: Review, id: PersonId) -> Bool {
  any panel: Panel {
    is_panel(review.directory, review.register, review.brief, review.days, panel)
      and panel.has(id)
      and has_all(panel, review.seated)
  }
}

spec fn conflicts_with_any(review: Review, id: PersonId, others: [PersonId]) -> Bool {
  any other in others { are_in_conflict(review.directory, id, other, review.days) }
}

pub fn Review.new(directory: Directory, register: Register, brief: Brief, days: Days) -> Review {
  claim identical(result.directory, directory) and result.brief == brief and result.days == days
  claim identical(result.register, register) and result.seated.is_empty()

  ties = find_ties(directory, days)
  tied = tied_pairs(ties, directory.policy, days)
  busy = find_busy(register, days)
  panels = find_panels(directory, register, brief, tied, busy, days)
  Review {
    directory,
    register,
    brief,
    days,
    ties,
    tied,
    busy,
    seated: [],
    tally: tally_of(panels),
    panels,
  }
}

fn tally_of(panels: [Panel]) -> Map<PersonId, Int> {
  proved require every panel in panels { panel.first < panel.second < panel.third }
  claim every id: PersonId {
    (result.get(id) else 0) == panels.count(panel => panel.has(id))
  }

  var tally = Map<PersonId, Int>()
  for at, panel in panels {
    invariant every id: PersonId {
      (tally.get(id) else 0) == panels[..at].count(it => it.has(id))
    }

    tally.get_or_insert(panel.first, 0) += 1
    tally.get_or_insert(panel.second, 0) += 1
    tally.get_or_insert(panel.third, 0) += 1
  }

  tally
}

pub fn Review.is_offered(self, id: PersonId) -> Bool {
  claim result == (not @seated.has(id) and can_complete(self, id))

  // The list has each panel in just one order.
  prove every panel: Panel {
    if is_panel(@directory, @register, @brief, @days, panel) and has_all(panel, @seated) {
      @panels.has(in_order(panel)) and in_order(panel).has(id) == panel.has(id)
    }
  } by {
    order_is_irrelevant(@directory, @register, @brief, @days, panel, in_order(panel))
  }

  not @seated.has(id) and @panels_with(id) > 0
}

// Returns false, and changes nothing, unless this person is offered.
pub fn Review.seat(edit self, id: PersonId) -> Bool {
  claim result == (old self).is_offered(id)
  claim @seated == if result { old @seated + [id] } else { old @seated }
  claim identical(@directory, old @directory) and @brief == old @brief and @days == old @days
  claim identical(@register, old @register)

  if not @is_offered(id) { return false }
  @panels = @panels.filter(panel => panel.has(id))
  @tally = tally_of(@panels)
  @seated.push(id)
  true
}

pub fn Review.panels_with(self, id: PersonId) -> Int {
  claim result == @panels.count(panel => panel.has(id))

  @tally.get(id) else 0
}

pub fn Review.is_complete(self) -> Bool { @seated.size == panel_size }

pub fn Review.standing(self, id: PersonId) -> Standing {
  claim (result == :seated) == @seated.has(id)
  claim (result == :offered) == (not @seated.has(id) and can_complete(self, id))

  // Nobody is said to have a tie that they don't have.
  claim if result == :excluded(:tied_to_author) { conflicts_with_any(self, id, @brief.authors) }
  claim if result == :excluded(:tied_to_reviewer) { conflicts_with_any(self, id, @seated) }

  // Each of the other reasons is true too.
  claim (result == :excluded(:author)) == @brief.authors.has(id)
  claim if result == :excluded(:unavailable) { not is_available(@directory, id) }
  claim if result == :excluded(:declined) {
    @brief.declined.has(id) and is_available(@directory, id)
  }

  claim if result == :excluded(:busy) {
    is_busy(@register, id, @days) and is_available(@directory, id) and not @brief.declined.has(id)
  }

  claim if result == :excluded(:not_an_expert) {
    not @brief.declined.has(id) and not is_busy(@register, id, @days)
  }

  claim if result == :excluded(:not_an_expert) {
    not @brief.allows_generalists and not is_expert(@directory, @brief, id)
  }

  claim if result == :excluded(:panel_is_full) { @seated.size == 3 }
  claim if result == :excluded(:dead_end) { @seated.size < 3 }

  // Those two blame the panel, so they're kept for people who have nothing else against them.
  claim if result is :excluded(:dead_end | :panel_is_full) and @brief.is_ready(@directory) {
    may_review(@directory, @register, @brief, @days, id)
  }

  // Nor is a conflict hidden behind a lesser reason.
  claim if result
      is :excluded(:dead_end | :panel_is_full | :unavailable | :declined | :busy | :not_an_expert) {
    not conflicts_with_any(self, id, @brief.authors) and not conflicts_with_any(self, id, @seated)
  }

  // Knowing that there are at most three seats saves the prover a long search.
  proof three_seats_make_a_panel(self)
  if @seated.has(id) { return :seated }
  if @is_offered(id) { return :offered }
  :excluded(@reason_against(id))
}

// Where there are several reasons, a conflict is the one that's given.
fn Review.reason_against(self, id: PersonId) -> Reason {
  match bar(@directory, @brief, @tied, @busy, id) {
    some(reason) if reason is :author | :tied_to_author => reason
    _ if @is_tied_to_any(id, @seated) => :tied_to_reviewer
    some(reason) => reason
    none => if @is_complete() { :panel_is_full } else { :dead_end }
  }
}

pub fn Review.is_tied_to_any(self, id: PersonId, others: [PersonId]) -> Bool {
  others.any(other => @tied.has((id, other)))
}

// These include the ties that have lapsed.
pub fn Review.ties_of(self, id: PersonId) -> List<Tie> { @ties.filter(tie => tie.people().has(id)) }

// The evidence for a conflict. There's some whenever there is a conflict.
pub fn Review.ties_between(self, a: PersonId, b: PersonId) -> List<Tie> {
  claim result.is_empty() == not are_in_conflict(@directory, a, b, @days)
  claim every tie in result {
    is_declared(@directory, tie) and tie.joins(a, b) and tie.counts(@directory.policy, @days)
  }

  @ties.filter(tie => tie.joins(a, b) and tie.counts(@directory.policy, @days))
}

// Expertise never outweighs a conflict: this says nothing of what anyone knows.
pub proof fn a_conflict_always_excludes(review: Review, id: PersonId, other: PersonId) {
  require review.brief.authors.has(other) or review.seated.has(other)
  require are_in_conflict(review.directory, id, other, review.days) or review.brief.authors.has(id)
  claim review.standing(id) is :excluded(..)

  conflicts_are_mutual(review.directory, review.days)
  prove if not review.seated.is_empty() { has_all(review.panels[0], review.seated) }
}

// This holds from the first pick, and not only once the panel is complete.
pub proof fn the_seated_are_independent(review: Review) {
  claim every id in review.seated {
    may_review(review.directory, review.register, review.brief, review.days, id)
      and not conflicts_with_any(review, id, review.seated)
  }

  conflicts_are_mutual(review.directory, review.days)
  prove if not review.seated.is_empty() { has_all(review.panels[0], review.seated) }
}

pub proof fn three_seats_make_a_panel(review: Review) {
  claim review.seated.size <= 3
  claim if review.seated is [first, second, third] {
    is_panel(review.directory, review.register, review.brief, review.days, Panel {
      first,
      second,
      third,
    })
  }

  if review.seated is [first, second, third] {
    seated = Panel { first, second, third }
    prove review.panels.has(review.panels[0])
    order_is_irrelevant(
      review.directory,
      review.register,
      review.brief,
      review.days,
      review.panels[0],
      seated,
    )
  }
}
