// Adds up every device's findings by screen, either in all or for one release.
import ./events { History }
import ./findings { Findings, Loss, Return, Survivor }
import ./replay { Settings }

// One time that a screen failed. It has no loss if it only came back as the wrong screen.
pub data Incident { device: Text, back: Return, loss: Loss? }

pub fn Incident.fields_lost(self) -> Int { @loss?.fields else 0 }

pub data Screen {
  name: Text,
  visits: Int = 0,
  // The judged returns for which it was somewhere in the stack.
  returns: Int = 0,
  fields_lost: Int = 0,
  drafts_lost: Int = 0,
  wrong_screens: Int = 0,
  incidents: List<Incident> = [],
  // Its drafts that were found whole after a death, and how many deaths those came from.
  whole_drafts: Int = 0,
  deaths_with_whole_drafts: Int = 0,
  // The right returns after a death at which it was the expected screen.
  right_after_death: Int = 0,
}

pub fn Screen.devices_affected(self) -> Int {
  Set.of(@incidents.map(incident => incident.device)).size
}

pub data Totals {
  devices: Int = 0,
  process_deaths: Int = 0,
  right_screen: Int = 0,
  wrong_screen: Int = 0,
  linked_elsewhere: Int = 0,
  not_judged: Int = 0,
  // Late returns that would have been right or wrong. None if there's no limit.
  too_long_away: Int? = none,
  fields_lost: Int = 0,
  drafts_lost: Int = 0,
  drafts_never_seen_again: Int = 0,
  drafts_unchecked: Int = 0,
  missing_launches: Int = 0,
  // Returns that came back in the release, but weren't left in it. None if no release was chosen.
  across_updates: Int? = none,
}

pub data Tally {
  // None if every release is counted.
  release: Text? = none,
  // None if a screen is expected back however long the user was away.
  max_away: Duration? = none,
  totals: Totals = Totals {},
  screens: Map<Text, Screen> = Map(),
}

pub fn Tally.of(
  histories: [History],
  settings: Settings,
  release: Text?,
  max_away: Duration? = none,
) -> Tally {
  totals = Totals { too_long_away: max_away.map(_ => 0), across_updates: release.map(_ => 0) }
  var tally = Tally { release, max_away, totals }
  for history in histories {
    tally.add(history.device, replay.replay(history.events, settings))
  }

  tally
}

fn Tally.includes(self, back: Return) -> Bool {
  if @release is some(release) { back.belongs_to(release) } else { true }
}

spec fn Tally.fields_lost(self, name: Text) -> Int { @screens.get(name)?.fields_lost else 0 }

spec fn Tally.drafts_lost(self, name: Text) -> Int { @screens.get(name)?.drafts_lost else 0 }

spec fn Tally.wrong_screens(self, name: Text) -> Int { @screens.get(name)?.wrong_screens else 0 }

spec fn Tally.whole_drafts(self, name: Text) -> Int { @screens.get(name)?.whole_drafts else 0 }

spec fn Tally.has_failures_of(self, before: Tally) -> Bool {
  every name: Text {
    @fields_lost(name) == before.fields_lost(name)
      and @drafts_lost(name) == before.drafts_lost(name)
      and @wrong_screens(name) == before.wrong_screens(name)
  }
}

spec fn is_within(back: Return, release: Text?) -> Bool {
  release is none or (back.left_in == release and back.came_back_in == release)
}

spec fn is_own(return_id: Int, all_returns: [Return], release: Text?) -> Bool {
  all_returns.get(return_id) is some(back) and is_within(back, release)
}

spec fn fields_on(loss: Loss, name: Text, all_returns: [Return], release: Text?) -> Int {
  if is_lost_on(loss, name, all_returns, release) { loss.fields } else { 0 }
}

spec fn is_lost_on(loss: Loss, name: Text, all_returns: [Return], release: Text?) -> Bool {
  loss.place.screen == name and is_own(loss.stake.return_id, all_returns, release)
}

spec fn is_whole_on(draft: Survivor, name: Text, all_returns: [Return], release: Text?) -> Bool {
  draft.place.screen == name
    and is_own(draft.return_id, all_returns, release)
    and is_own(draft.death_id, all_returns, release)
}

spec fn is_expected_back(back: Return, max_away: Duration?) -> Bool {
  limit = max_away else return true
  back.in_background <= limit or back.has_draft or back.absence is :crashed
}

spec fn is_wrong_for(back: Return, name: Text, release: Text?, max_away: Duration?) -> Bool {
  back.outcome is :wrong(_)
    and back.expected() == name
    and is_within(back, release)
    and is_expected_back(back, max_away)
}

pub fn Tally.add(edit self, device: Str, findings: Findings) {
  // A phone adds its own failures to each screen, whatever the other phones have added. A release
  // gets each of those that lie within it once, and no others. The limit on time away has no part
  // in what's lost.
  claim every name: Text {
    @fields_lost(name)
      == (old self).fields_lost(name)
        + findings.losses.sum(loss => fields_on(loss, name, findings.returns, @release))
  }

  claim every name: Text {
    @drafts_lost(name)
      == (old self).drafts_lost(name)
        + findings.losses.count(loss => is_lost_on(loss, name, findings.returns, @release))
  }

  claim every name: Text {
    @wrong_screens(name)
      == (old self).wrong_screens(name)
        + findings.returns.count(back => is_wrong_for(back, name, @release, @max_away))
  }

  claim @totals.process_deaths
    == old @totals.process_deaths + match @release {
      none => findings.deaths
      some(release) => findings.releases.get(release)?.deaths else 0
    }

  if @release is none {
    @add_usage(findings.visits, findings.deaths, findings.missing_launches)
  } else if @release is some(release) and findings.releases.get(release) is some(usage) {
    @add_usage(usage.visits, usage.deaths, usage.missing_launches)
  }

  @totals.drafts_unchecked += findings.unchecked_drafts.count(
    stake => @includes(findings.returns[stake.return_id])
  )
  spec deaths = @totals.process_deaths
  for at, back in findings.returns {
    invariant @totals.process_deaths == deaths
    invariant every name: Text {
      @wrong_screens(name)
        == (old self).wrong_screens(name)
          + findings.returns[..at].count(done => is_wrong_for(done, name, @release, @max_away))
    }

    invariant every name: Text { @fields_lost(name) == (old self).fields_lost(name) }
    invariant every name: Text { @drafts_lost(name) == (old self).drafts_lost(name) }

    @add_return(device, back)
  }

  for at, loss in findings.losses {
    invariant every name: Text {
      @wrong_screens(name)
        == (old self).wrong_screens(name)
          + findings.returns.count(done => is_wrong_for(done, name, @release, @max_away))
    }

    invariant every name: Text {
      @fields_lost(name)
        == (old self).fields_lost(name)
          + findings.losses[..at].sum(done => fields_on(done, name, findings.returns, @release))
    }

    invariant every name: Text {
      @drafts_lost(name)
        == (old self).drafts_lost(name)
          + findings.losses[..at].count(done => is_lost_on(done, name, findings.returns, @release))
    }

    @add_loss(device, findings.returns[loss.stake.return_id], loss)
  }

  // These are only needed to compare one release with another.
  if @release is not none { @add_survivors(findings.survivors(), findings.returns) }
}

fn Tally.add_usage(edit self, visits: Map<Text, Int>, deaths: Int, missing_launches: Int) {
  claim @has_failures_of(old self)
  claim @totals.process_deaths == old @totals.process_deaths + deaths

  @totals.devices += 1
  @totals.process_deaths += deaths
  @totals.missing_launches += missing_launches
  for screen, count in visits {
    invariant @has_failures_of(old self)

    @screen(screen).visits += count
  }
}

fn Tally.screen(edit self, name: Str) -> edit Screen {
  @screens.get_or_insert_by(name, () => Screen { name })
}

fn Tally.add_return(edit self, device: Str, back: Return) {
  claim every name: Text {
    @wrong_screens(name)
      == (old self).wrong_screens(name)
        + if is_wrong_for(back, name, @release, @max_away) { 1 } else { 0 }
  }

  claim every name: Text { @fields_lost(name) == (old self).fields_lost(name) }
  claim every name: Text { @drafts_lost(name) == (old self).drafts_lost(name) }
  claim @totals.process_deaths == old @totals.process_deaths

  // Another release's return, or one across an update, counts neither for a screen nor against it.
  claim if not is_within(back, @release) { identical(@screens, old @screens) }

  // Nor does a late one.
  claim if not is_expected_back(back, @max_away) { identical(@screens, old @screens) }

  // Each of a release's returns adds one to the total for its kind, and changes no other.
  claim if is_within(back, @release) {
    was = old @totals
    @totals == match back.outcome {
      :right | :wrong(_) if not is_expected_back(back, @max_away) => Totals {
        ..was,
        too_long_away: was.too_long_away.map(count => count + 1),
      }
      :right => Totals { ..was, right_screen: was.right_screen + 1 }
      :wrong(_) => Totals { ..was, wrong_screen: was.wrong_screen + 1 }
      :elsewhere => Totals { ..was, linked_elsewhere: was.linked_elsewhere + 1 }
      :unseen | :finished => Totals { ..was, not_judged: was.not_judged + 1 }
    }
  }

  if not @includes(back) {
    if back.came_back_in == @release and edit @totals.across_updates is some(count) { count += 1 }
    return
  }

  if back.outcome is :right | :wrong(_) and @max_away is some(limit) and back.is_late(limit) {
    edit count = @totals.too_long_away else panic("a tally with a limit counts its late returns")
    count += 1
    return
  }

  match back.outcome {
    :right => {
      @totals.right_screen += 1
      if back.absence is not :survived { @screen(back.expected()).right_after_death += 1 }
    }
    :wrong(_) => {
      @totals.wrong_screen += 1
      edit screen = @screen(back.expected())
      screen.wrong_screens += 1
      screen.incidents.push(Incident { device, back, loss: none })
    }
    :elsewhere => @totals.linked_elsewhere += 1
    :unseen | :finished => @totals.not_judged += 1
  }

  if back.outcome is :right | :wrong(_) {
    spec before = self
    for screen in Set.of(back.path.map(place => place.screen)) {
      invariant every name: Text { @wrong_screens(name) == before.wrong_screens(name) }

      @screen(screen).returns += 1
    }
  }
}

fn Tally.add_loss(edit self, device: Str, back: Return, loss: Loss) {
  claim if not is_within(back, @release) { identical(self, old self) }

  if not @includes(back) { return }
  @totals.drafts_lost += 1
  @totals.fields_lost += loss.fields
  if not loss.was_seen { @totals.drafts_never_seen_again += 1 }

  edit screen = @screen(loss.place.screen)
  screen.drafts_lost += 1
  screen.fields_lost += loss.fields
  screen.incidents.push(Incident { device, back, loss })
}

fn Tally.add_survivors(edit self, survivors: [Survivor], all_returns: [Return]) {
  claim @has_failures_of(old self) and @totals == old @totals

  // A release is only credited with a draft if both the return and the death were its own.
  claim every name: Text {
    @whole_drafts(name)
      == (old self).whole_drafts(name)
        + survivors.count(draft => is_whole_on(draft, name, all_returns, @release))
  }

  var deaths = Set<(Text, Int)>()
  for at, draft in survivors {
    invariant @has_failures_of(old self)
    invariant every name: Text {
      @whole_drafts(name)
        == (old self).whole_drafts(name)
          + survivors[..at].count(done => is_whole_on(done, name, all_returns, @release))
    }

    if not (@includes(all_returns[draft.return_id]) and @includes(all_returns[draft.death_id])) {
      continue
    }

    edit screen = @screen(draft.place.screen)
    screen.whole_drafts += 1
    if deaths.add((draft.place.screen, draft.death_id)) { screen.deaths_with_whole_drafts += 1 }
  }
}

pub fn Tally.ranked(self) -> List<Screen> { rank(@screens.values()) }

// The screens that failed, worst first.
pub fn rank(screens: [Screen]) -> List<Screen> {
  claim every at in 1..result.size { result[at - 1].fields_lost >= result[at].fields_lost }
  claim result.size == screens.count(screen => screen.incidents.size > 0)
  claim every screen in screens {
    if screen.incidents.size > 0 { result.has(screen) }
  }

  var failed = screens.filter(screen => not screen.incidents.is_empty())
  failed.sort_by(
    screen => (-screen.fields_lost, -screen.drafts_lost, -screen.wrong_screens, screen.name[..])
  )
  failed
}
