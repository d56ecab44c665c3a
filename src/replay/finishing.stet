// A `submit` or a `discard`, which finishes a task.
part of replay

fn Phone.finish(edit self, mentioned: Place, now: Moment) {
  // Finishing work never records a loss.
  claim every place: Place {
    @findings.losses_on(place) <= (old @findings).losses_on(place)
  }

  claim every place: Place {
    if (old self).surely_finishes(mentioned, place) {
      not @strays.waiting.has(place) and every at, visit in @stack.visits {
        if visit.place == place {
          visit.draft.is_only(Sent {
            shown: (old @stack).visits[at].draft.filled,
            echo_until: @settled(now),
          })
        }
      }
    }
  }

  // It doesn't end the check on another task's draft, or the judging of a return that has one.
  claim every at, was in old @stack.visits {
    if was.place.task is some(one) and mentioned.task is some(other) and one != other {
      identical(@stack.visits[at], was)
    }
  }

  claim if old @arrival?.return_id is some(id) {
    every visit in @stack.visits {
      if visit.draft.watch is not none and (old @findings).returns[id].path.has(visit.place) {
        @arrival?.return_id == id
      }
    }
  }

  claim @stack.visits.size == old @stack.visits.size
  claim every pledge: Pledge {
    if (old self).keeps(pledge)
        and not (pledge.sent is some(sent) and @settled(now) < sent.echo_until) {
      @keeps(pledge)
    }
  }

  place = if @find_finishing(mentioned, now) is some(at) {
    @stack.visits[at].place
  } else {
    @departed(mentioned, now) else mentioned
  }

  // A draft that has been seen whole came back, however soon it's finished.
  for visit in @stack.visits {
    if visit.place.may_share_task(place) and visit.draft.watch is some(watch) {
      @findings.note_if_whole(visit.place, watch)
    }
  }

  @stack.finish(place, @settled(now))
  if place.task is some(name) { @finished_tasks.add(name) }
  @findings.doubts.retain(doubt => now > doubt.until or not doubt.loss.place.may_share_task(place))
  @strays.finish(place, @stack.path().filter(step => step.may_share_task(place)))

  if @arrival is some(arrival) and arrival.expects_task_of(place) { @expect_other_draft() }
}

// A rotation keeps the visits that the user has left, but a line is still about the last to close.
fn Phone.find_finishing(self, place: Place, now: Moment) -> Int? {
  at = try @stack.find_mentioned(place)
  if @arrival is not none or @stack.visits[at].presence.stays() { return at }
  closed = @departed(place, now) else return at
  @stack.visits.find_where(visit => visit.place == closed and place.refers_to(closed)) else at
}

// The task that the app was coming back to is over. Unless that leaves another's draft, there's no
// screen left to expect.
fn Phone.expect_other_draft(edit self) {
  edit arrival = @arrival else return
  id = arrival.return_id else return
  fallbacks = @stack.from_top_draft(@findings.returns[id].path)
  if fallbacks.is_empty() {
    @decide(if arrival.is_on_goal() { :right } else { :finished })
  } else {
    arrival.fallbacks = fallbacks
  }
}
