// Which release of the app is running. Nothing is judged by it: it only labels the findings.
part of replay

// The process that a launch was in, and the release that it ran.
data Launch { process: Text, release: Text? }

fn Phone.release(self) -> Text? { @last_launch?.release }

// The release that will be running once this event has been taken.
fn Phone.release_after(self, event: Event) -> Text? {
  :launch(process, _, named) = event.action else return @release()
  if named is none and @last_launch?.process == process { @release() } else { named }
}

fn Phone.follow_release(edit self, process: Str, has_died: Bool, launch: Event) {
  release = @release_after(launch)
  if release is some(name) {
    // This lists the release, even if nothing is ever counted for it.
    edit usage = @findings.usage_of(name)
    if has_died and @last_launch?.release == name { usage.deaths += 1 }
  }

  @last_launch = Launch { process, release }
}

// Each of these counts for the whole log, and for the release that's running.
fn Phone.record_visit(edit self, screen: Str) {
  @findings.visits.increment(screen)
  if @last_launch?.release is some(name) { @findings.usage_of(name).visits.increment(screen) }
}

fn Phone.record_missing_launch(edit self) {
  @findings.missing_launches += 1
  if @last_launch?.release is some(name) { @findings.usage_of(name).missing_launches += 1 }
}
