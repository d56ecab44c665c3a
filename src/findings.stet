// What replaying one device's events has shown.
import ./events { Count, Event, Place, Source, Via }
import ./watch { Stake, Watch }

// What became of the process while the user was away.
pub type Absence =
  | survived
  | killed   // It ended in the background.
  | crashed  // It ended with no `background` before it.

pub type Outcome =
  | unseen        // The app never showed a screen.
  | right         // The interrupted screen came back, or the draft that a link named.
  | wrong(Place)  // This screen came up in its place.
  | elsewhere     // The user followed a link to something else.
  | finished      // The task was finished before the app had settled, and left no other draft.

// When the phone was rotated, if that has to be a step of the return's reproduction.
pub type RotationTiming = while_away | on_return

// A link to one of the user's drafts, beneath the screen that they left.
pub data DraftLink { target: Place, was_opened: Bool = false }

// A launch, joined to the task that had been interrupted.
pub data Return {
  path: List<Place>,           // the stack that the user left
  screen: Text,                // the screen that was interrupted
  buried_drafts: List<Place>,  // the screens beneath the top one that held unfinished work
  has_draft: Bool,             // whether any open screen did, including the top one
  time: Moment,
  shown: Moment,  // when its first screen came up, or else its time
  away: Duration,
  // The same, less the time spent on earlier launches that showed nothing or were left at a lock.
  in_background: Duration,
  absence: Absence = :survived,
  via: Via,
  // This may have been delivered just after the launch.
  link: DraftLink? = none,
  source: Source,  // the launch's line
  // The releases that were running when the task was left, and from this launch.
  left_in: Text?,
  came_back_in: Text?,
  rotation: RotationTiming? = none,
  outcome: Outcome = :unseen,
}

// The screen that should come back.
pub fn Return.expected(self) -> Text { @link?.target.screen else @screen }

// The user was away for so long that the app may fairly start afresh. Unfinished work is always
// expected back, and a crash doesn't show when they left.
pub fn Return.is_late(self, max_away: Duration) -> Bool {
  @in_background > max_away and not @has_draft and @absence is not :crashed
}

pub fn Return.belongs_to(self, release: Text) -> Bool {
  @left_in == release and @came_back_in == release
}

pub spec fn Return.is_launched_by(self, event: Event) -> Bool {
  event.action is :launch(_, via, _) and @via == via and @source == event.source
}

// The goals are the interrupted screen, and those above it.
pub spec fn Return.is_aimed_at(self, goals: List<Place>) -> Bool {
  first = @path.size - goals.size
  0 <= first < @path.size
    and @path[first].screen == @screen
    and every at, goal in goals { @path[first + at] == goal }
}

// The launch came from a link that doesn't name the interrupted screen, one above it or a buried
// draft.
pub spec fn Return.is_by_other_link(self) -> Bool {
  @via is :link(target)
    and (every draft in @buried_drafts { target != draft })
    and every at, step in @path {
      if target == step {
        every below in 0..at + 1 { @path[below].screen != @screen }
      }
    }
}

// Fields that the user had filled in, and didn't get back.
pub data Loss {
  place: Place,
  stake: Stake,
  fields: Count,
  // False if the screen went missing, and the log never shows it again.
  was_seen: Bool = true,
}

pub spec fn Loss.is_within_stake(self) -> Bool { 1 <= @fields <= @stake.fields }

// A loss that a submit or a discard may yet explain, since apps often clear a form first.
pub data Doubt { loss: Loss, until: Moment }

// A draft that was seen to have all of its fields, at some time after a return.
pub data Whole {
  place: Place,
  return_id: Int,  // the return that its loss would have been put down to
  returns_so_far: Int,
}

// A whole draft that had been through a death. `death_id` is the return from the first one.
pub data Survivor { place: Place, return_id: Int, death_id: Int }

// One release's share of the counts that aren't tied to a return.
pub data Usage { visits: Map<Text, Int> = Map(), deaths: Int = 0, missing_launches: Int = 0 }

pub data Findings {
  visits: Map<Text, Int> = Map(),  // by screen
  deaths: Int = 0,
  returns: List<Return> = [],
  losses: List<Loss> = [],
  whole_drafts: List<Whole> = [],
  // There are none once the log has ended.
  doubts: List<Doubt> = [],
  // Drafts whose screens logged no count after they were rebuilt, or never were rebuilt.
  unchecked_drafts: List<Stake> = [],
  missing_launches: Int = 0,
  // Every release that the phone has launched.
  releases: Map<Text, Usage> = Map(),
}

pub fn Findings.usage_of(edit self, release: Str) -> edit Usage {
  @releases.get_or_insert_by(release, () => Usage {})
}

// The stake is that of a return which wasn't by a link to something else.
pub spec fn Findings.may_blame(self, stake: Stake) -> Bool {
  0 <= stake.return_id < @returns.size and @returns[stake.return_id].outcome is not :elsewhere
}

pub spec fn Findings.excuses_links(self) -> Bool {
  every back in @returns {
    if back.is_by_other_link() { back.outcome is :elsewhere }
  }
}

pub spec fn Findings.keeps_returns(self, before: Findings) -> Bool {
  @returns.size >= before.returns.size and every id, was in before.returns {
    back = @returns[id]
    back.path == was.path
      and back.screen == was.screen
      and back.buried_drafts == was.buried_drafts
      and back.via == was.via
      and back.source == was.source
      and back.left_in == was.left_in
      and back.came_back_in == was.came_back_in
      and (was.outcome is :unseen or back.outcome == was.outcome)
  }
}

// The drafts that a screen has lost, or that may yet be confirmed as lost.
pub fn Findings.losses_on(self, place: Place) -> Int {
  @losses.count(loss => loss.place == place) + @doubts.count(doubt => doubt.loss.place == place)
}

pub fn Findings.is_unseen_since_death(self, watch: Watch) -> Bool {
  watch.fate() is :unchecked and @returns[watch.stake.return_id].absence is not :survived
}

pub fn Findings.visits_to(self, place: Place) -> Int { @visits.get(place.screen) else 0 }

pub spec fn Findings.counts_a_visit(self, before: Findings, place: Place) -> Bool {
  @visits_to(place) == before.visits_to(place).saturating_add(1)
}

pub fn Findings.conclude(edit self, place: Place, watch: Watch) {
  match watch.fate() {
    :intact => @note_if_whole(place, watch)
    :lost(fields) => @doubts.push(Doubt {
      loss: Loss { place, stake: watch.stake, fields },
      until: watch.deadline,
    })
    :unchecked => @unchecked_drafts.push(watch.stake)
  }
}

pub fn Findings.note_if_whole(edit self, place: Place, watch: Watch) {
  if not watch.is_found_whole() { return }
  @whole_drafts.push(Whole {
    place,
    return_id: watch.stake.return_id,
    returns_so_far: @returns.size,
  })
}

// This has to wait for the end of the log, since a link or a lock can still leave a return unjudged
// after one of its drafts has been seen.
pub fn Findings.survivors(self) -> List<Survivor> {
  var deaths = List<Int>()
  for id, back in @returns {
    if back.absence is not :survived and back.outcome is not :unseen | :elsewhere {
      deaths.push(id)
    }
  }

  @whole_drafts.filter_map(whole => {
    death_id = try deaths.get(deaths.partition_point(id => id < whole.return_id))
    if death_id >= whole.returns_so_far { return none }
    Survivor { place: whole.place, return_id: whole.return_id, death_id }
  })
}

// Counts the oldest doubts as losses, as far as the first one that isn't due.
pub fn Findings.confirm_doubts(edit self, is_due: fn(Doubt) -> Bool) {
  due = @doubts.find_where(doubt => not is_due(doubt)) else @doubts.size
  if due == 0 { return }
  @losses += @doubts[..due].map(doubt => doubt.loss)
  @doubts.remove_range(0, due)
}
