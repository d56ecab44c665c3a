// A launch by a link, which leads back to the task, to a buried draft or to something else.
part of replay

fn Phone.follow_link(edit self, via: Via) {
  claim @findings.returns.size == old @findings.returns.size
  claim @arrival?.goals == old @arrival?.goals
  claim @arrival?.return_id is none or @arrival?.return_id == old @arrival?.return_id
  claim if (old self).is_led_elsewhere(via) and old @arrival?.return_id is some(id) {
    @findings.returns[id].outcome is :elsewhere
  }

  claim if via is :link(target)
      and old @arrival is some(arrival)
      and leads_elsewhere(via, arrival.goals)
      and every visit in old @stack.visits { target != visit.place } {
    @arrival?.return_id is none and @only_watches_deaths()
  }

  claim if (old @stack).is_unbuilt() and old @arrival?.is_in_new_process == true {
    @is_excused_by(via)
  }

  // A link to a draft that the user left buried is judged, and it's that screen which is expected.
  claim if via is :link(some(target))
      and old @arrival?.return_id is some(id)
      and (old @findings).returns[id].buried_drafts.has(target)
      and (old @stack).has_work_at(target) {
    @arrival?.return_id == id and @findings.returns[id].expected() == target.screen
  }

  if via is :link(some(target)) and @linked_draft(target) is some(at) {
    return @follow_link_to_draft(at)
  }

  if leads_elsewhere(via, if @arrival is some(arrival) { arrival.goals } else { @stack.goals() }) {
    @follow_link_elsewhere()
  }
}

// The position of the draft that a link leads to. On a return, it's one that the user left buried.
fn Phone.linked_draft(self, target: Place) -> Int? {
  if @arrival?.return_id is some(id) and not @findings.returns[id].buried_drafts.has(target) {
    return none
  }

  @stack.visits.find_where(visit => visit.place == target and visit.draft.holds_work())
}

// The link may fairly close the screens above its own.
fn Phone.follow_link_to_draft(edit self, at: Int) {
  @stack.excuse_drafts_above(at)
  target = @stack.visits[at].place
  edit arrival = @arrival else return
  id = arrival.return_id else return
  arrival.linked = target
  @findings.returns[id].link = DraftLink { target }
}

fn Phone.follow_link_elsewhere(edit self) {
  // Nothing is left that could blame this launch: no screen to judge, and no draft to check
  // but for an earlier death.
  claim @arrival?.return_id is none
  claim @only_watches_deaths()
  claim identical(@findings.losses, old @findings.losses)
  claim if (old @stack).is_unbuilt() and old @arrival?.is_in_new_process == true {
    every visit in @stack.visits { visit.draft.has_nothing_to_lose() }
  }

  claim @arrival?.goals == old @arrival?.goals

  @excuse_drafts()
  edit arrival = @arrival else return
  id = arrival.return_id.take() else return
  @findings.returns[id].outcome = :elsewhere
  @findings.doubts.retain(doubt => doubt.loss.stake.return_id != id)
}

// The link names none of the goals of the return that's being judged, and none of its buried
// drafts.
spec fn Phone.is_led_elsewhere(self, via: Via) -> Bool {
  via is :link(target)
    and @arrival is some(arrival)
    and arrival.return_id is some(id)
    and 0 <= id < @findings.returns.size
    and (every goal in arrival.goals { target != goal })
    and every draft in @findings.returns[id].buried_drafts { target != draft }
}

spec fn Phone.only_watches_deaths(self) -> Bool {
  every visit in @stack.visits {
    if visit.draft.watch is some(watch) { @findings.is_unseen_since_death(watch) }
  }
}
