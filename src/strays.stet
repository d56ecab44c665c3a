// Drafts whose screens went missing when the app came back on the wrong one. The user may still
// find them again, so they only count as lost once they're seen empty, or the log ends.
import ./events { Place }
import ./stack { Visit }

pub data Stray {
  visit: Visit,
  // The screens that the user was working on at the time, including this one.
  companions: List<Place>,
}

// What a submit or a discard can look a stray up by.
type Clue = task(Text?) | companion(Place) | companion_screen(Text)

fn Stray.clues(self) -> List<Clue> {
  claim result.has(:task(@visit.place.task))
  claim every place in @companions { result.has(:companion_screen(place.screen)) }

  var clues: List<Clue> = [:task(@visit.place.task)]
  for place in @companions {
    clues += [:companion(place), :companion_screen(place.screen)]
  }

  clues
}

// Strays pile up for as long as the log lasts, so no event may have to search them all.
pub type Strays {
  pub readonly waiting: Map<Place, Stray> = Map(),
  by_clue: Map<Clue, Set<Place>> = Map(),
  // Oldest first. Only the last in each list is certain to be still waiting.
  by_screen: Map<Text, List<Place>> = Map(),
}
  claim every place, stray in @waiting { stray.visit.place == place }
  // A stray can be found by its own task, and by its own screen.
  claim every place, stray in @waiting {
    stray.companions.has(place)
      and is_listed(@by_clue, :task(place.task), place)
      and is_listed(@by_clue, :companion_screen(place.screen), place)
  }
  claim every screen, places in @by_screen {
    every place in places { place.screen == screen }
  }

spec fn is_listed(by_clue: Map<Clue, Set<Place>>, clue: Clue, place: Place) -> Bool {
  by_clue.get(clue) is some(places) and places.has(place)
}

pub fn Strays.new() -> Strays { Strays {} }

pub fn Strays.add(edit self, take stray: Stray) {
  proved require stray.companions.has(stray.visit.place)

  place = stray.visit.place
  clues = stray.clues()
  for at, clue in clues {
    invariant every done in clues[..at] { is_listed(@by_clue, done, place) }
    invariant every other: Clue {
      every key: Place {
        if is_listed(old @by_clue, other, key) { is_listed(@by_clue, other, key) }
      }
    }

    @by_clue.get_or_insert(clue, Set()).add(place)
  }

  @by_screen.get_or_insert(place.screen, []).push(place)
  @waiting[place] = stray
}

pub fn Strays.remove(edit self, place: Place) -> Visit? {
  stray = try @waiting.swap_remove(place)
  for clue in stray.clues() {
    edit places = @by_clue.get(clue) else panic("a stray is listed under each of its clues")
    _ = places.swap_remove(place)
  }

  edit twins = @by_screen.get(place.screen) else panic("a stray is listed under its screen")
  while twins.last() is some(twin) and not @waiting.has(twin) { _ = twins.pop() }

  stray.visit
}

pub fn Strays.latest(self, screen: Str) -> Place? { @by_screen.get(screen)?.last() }

// A line with no task is about the screen's stray that has none, or else its latest one.
pub fn Strays.remove_mentioned(edit self, place: Place) -> Visit? {
  is_loose = place.task is none and not @waiting.has(place)
  @remove(if is_loose { try @latest(place.screen) } else { place })
}

pub fn Strays.remove_all(edit self) -> List<Visit> {
  replace(edit self, Strays()).waiting.map((_, stray) => stray.visit)
}

pub spec fn is_named_by(finished: Place, place: Place) -> Bool {
  if finished.task is none { place.screen == finished.screen } else { place.task == finished.task }
}

// Forgets the drafts that may have been steps of a task that's now finished. `steps` are the task's
// screens. Signing in on the wrong screen finishes none, since it wasn't one of their companions.
pub fn Strays.finish(edit self, place: Place, steps: [Place]) {
  claim every key, stray in @waiting { (old @waiting).get(key) == stray }
  claim every key, _ in @waiting { not is_named_by(place, key) }

  clues: List<Clue> = if place.task is none {
    steps.map(step => Clue.companion(step)) + [:companion_screen(place.screen)]
  } else {
    [:task(place.task), :task(none)]
  }

  spec own_clue: Clue = if place.task is none {
    :companion_screen(place.screen)
  } else {
    :task(place.task)
  }

  for done, clue in clues {
    invariant every key, stray in @waiting { (old @waiting).get(key) == stray }
    invariant if clues[..done].has(own_clue) {
      every key, _ in @waiting { not is_named_by(place, key) }
    }

    candidates = @by_clue.get(clue)?.keys() else []
    for at, candidate in candidates {
      invariant every key, stray in @waiting { (old @waiting).get(key) == stray }
      invariant every key, _ in @waiting {
        if is_named_by(place, key) {
          not clues[..done].has(own_clue) and if clue == own_clue { candidates[at..].has(key) }
        }
      }

      stray = @waiting.get(candidate) else panic("only a waiting stray is listed")
      if stray.is_finished_by(place, steps) { _ = @remove(candidate) }
    }
  }
}

fn Stray.is_finished_by(self, place: Place, steps: [Place]) -> Bool {
  if not @visit.place.may_share_task(place) { return false }
  if place.task is not none and place.task == @visit.place.task { return true }
  @companions.any(companion => place.refers_to(companion) or steps.has(companion))
}
