// Replays any log twice: as it is, and without its rotations and their own closes. It promises:
//
// 1. The first difference in the visits is one fewer with the rotations, and only where a rule in
//    `may_spare_visit` makes a screen the same visit.
// 2. Until then, a screen that the user opens is the one in front, even after a rotation.
//
// It says nothing about the lines in `leaves_out`, or about a log from the line at which
// `have_parted`. Each exception names the rule, in README.md or NOTES.md, that calls for it.
import ../../events { Event, Place }
import ../../replay { Phone }
import ../support/arbitrary { Line, events_from, open_screens, settings }
import ./turns { Turns }

test "the first difference that rotations make to the visits is to spare a rebuilt screen" (
  lines: List<Line>,
) {
  var replays = Replays {}
  for event in events_from(lines) {
    if replays.leaves_out(event) { continue }
    step = replays.take_event(event)
    if replays.have_parted(step) { return }

    if not replays.have_same_visits() {
      expect visits(replays.rotated) == visits(replays.still) - 1
      expect replays.may_spare_visit(step)
      return
    }

    if event.action is :open(place, _) and place.screen != "pin" and not replays.turns.is_away {
      expect replays.rotated.stack.front_place() == place
    }
  }
}

data Replays {
  rotated: Phone = Phone(settings),
  still: Phone = Phone(settings),
  turns: Turns = Turns {},
}

// An event that has been taken, and what was so just before it.
data Step { event: Event, is_rebuild: Bool, is_built_up_to: Bool, may_expect_otherwise: Bool }

fn Replays.take_event(edit self, event: Event) -> Step {
  lock = @rotated.lock
  @turns.restart_clocks(lock, event.time)
  step = Step {
    event,
    is_rebuild: @turns.may_rebuild(@rotated.stack, event),
    is_built_up_to: @turns.is_built_up_to(@rotated.stack, event),
    may_expect_otherwise: event.action is :launch(_, _, _)
      and (@has_task_waiting() or @has_emptied_draft()),
  }

  @turns.note(event, @rotated.stack)
  if not @turns.owns(event) { @still.take_event(event) }
  @rotated.take_event(event)
  @turns.note_lock(event, lock, @rotated.lock)

  // A return that has only uncovered a torn-down screen has shown nothing, so it goes on settling.
  if @rotated.stack.is_blank() and @rotated.arrival?.has_shown_a_screen() == false {
    @turns.keeps_screens = true
  }

  step
}

fn visits(phone: Phone) -> Int { phone.findings.visits.values().sum() }

fn Replays.have_same_visits(self) -> Bool { @rotated.findings.visits == @still.findings.visits }

fn Replays.have_same_path(self) -> Bool { @rotated.stack.path() == @still.stack.path() }

// The lines that are left out of both logs. The comparison goes on past them.
fn Replays.leaves_out(self, event: Event) -> Bool {
  @restarts_settling(event) or @tears_down_shown_screen(event) or @counts_other_visit(event)
}

// NOTES.md, Rotation: a rotation while a return is settling starts its settling time again. So it
// may fairly change what came back.
fn Replays.restarts_settling(self, event: Event) -> Bool {
  event.action is :rotate and @rotated.arrival is not none
}

// NOTES.md, Rotation: a screen that a return has shown, and a rotation then closes, has to be
// rebuilt to stay for its half second.
fn Replays.tears_down_shown_screen(self, event: Event) -> Bool {
  @rotated.arrival?.has_shown_a_screen() == true and not @turns.is_away and @turns.owns(event)
}

// NOTES.md, Lines with no task: a count skips a visit that a rotation tore down. And The stack: a
// line isn't ignored if its screen may still reopen as the same visit.
fn Replays.counts_other_visit(self, event: Event) -> Bool {
  event.action is :fields(place, _) and counted(@rotated, place) != counted(@still, place)
}

fn counted(phone: Phone, place: Place) -> Place? {
  phone.stack.visits[try phone.stack.find_standing(place)].place
}

// The lines at which the rules tell the two logs apart. The comparison stops there.
fn Replays.have_parted(self, step: Step) -> Bool {
  @count_brought_screen_back(step)
    or @launch_expects_otherwise(step)
    or @only_still_lacks_launch()
    or @rebuild_kept_screens_while_away()
    or @rebuild_kept_screens(step)
}

// NOTES.md, The stack: a count for a missing draft means that the user has gone back to it. With a
// rotation, the same count may be from a screen that's only being torn down.
fn Replays.count_brought_screen_back(self, step: Step) -> Bool {
  step.event.action is :fields(_, _) and not @have_same_path()
}

// The two rules below let a rotation change what a launch has to bring back, and one of them has.
fn Replays.launch_expects_otherwise(self, step: Step) -> Bool {
  step.may_expect_otherwise and expectation(@rotated) != expectation(@still)
}

// NOTES.md, Rotation: a return to a torn-down screen has shown nothing, so its task waits for the
// next launch.
fn Replays.has_task_waiting(self) -> Bool {
  @rotated.arrival?.has_shown_a_screen() == false and @still.arrival?.has_shown_a_screen() != false
}

// NOTES.md, Rotation: a form that's rebuilt in the background loses every field that isn't put
// back. So it's still a draft, where without the rotation it may have been edited away.
fn Replays.has_emptied_draft(self) -> Bool {
  @rotated.stack.visits.any(visit => {
    visit.draft.left_behind() > visit.draft.unfinished()
      and not @still.stack.has_work_at(visit.place)
  })
}

// Whether a launch is being judged, and the screens that would be right.
fn expectation(phone: Phone) -> (Bool, List<Place>?, Place?) {
  (phone.arrival?.return_id is not none, phone.arrival?.goals, phone.arrival?.linked)
}

// NOTES.md, Gaps in the log: an `open` between two `background` lines shows a missing launch,
// unless a rotation is settling.
fn Replays.only_still_lacks_launch(self) -> Bool {
  @rotated.findings.missing_launches < @still.findings.missing_launches
}

// NOTES.md, Rotation: a screen that's rebuilt in the background doesn't close those above it.
fn Replays.rebuild_kept_screens_while_away(self) -> Bool {
  @have_same_visits() and @turns.is_unseen and not @have_same_path()
}

// NOTES.md, Rotation: a screen that's rebuilt in the half second, or before the user's own, doesn't
// close those above it.
fn Replays.rebuild_kept_screens(self, step: Step) -> Bool {
  @have_same_visits() and step.is_rebuild and open_screens(@rotated) != open_screens(@still)
}

// The rules by which a screen is the same visit with the rotation, and a new one without it.
fn Replays.may_spare_visit(self, step: Step) -> Bool {
  // NOTES.md, The stack: a screen that closes and reopens while a rotation settles is the same
  // visit.
  is_settling = @turns.settles_at is some(end) and step.event.time <= end

  // That rule covers a return too, and by NOTES.md, Rotation, one that's left in the middle of a
  // rotation goes on settling.
  is_prolonged = @rotated.arrival is not none and @still.arrival is none

  // README.md, Rotation: a screen that a rotation closes is the same visit however much later it's
  // rebuilt.
  is_kept = @turns.keeps_screens

  // README.md, Rotation: one that the user goes back past is still the same visit if it opens less
  // than half a second after a screen beneath it.
  is_built_up_to = step.is_built_up_to

  is_settling or is_prolonged or is_kept or is_built_up_to
}
