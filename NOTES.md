# Notes

## Rules that must always hold
1. Rotating the screen never counts as a process death or a new visit.
2. Work that I submitted or discarded is never reported as lost. Nor is work that I left by Back, whichever
   of its lines comes first, or by going back past it, whether or not I'd turned the phone.
3. A launch from a link to something else is never treated as a failed restoration, and no loss is put
   down to it.
4. If I come back to the wrong screen or an emptied form, it's reported against the task that I left.
5. No draft is counted as lost twice, or for more fields than I had filled in.
6. One phone's events never affect what's reported about another's.
7. The screen that lost the most work comes first, and its steps come from a real failure.
8. How long I take over an ignored lock never changes the verdict on the return that it covers.
9. Rotating the phone while I'm away never makes a new visit or hides a lost draft. In front too, a
   rotation's own `close` never makes a new visit, or hides what a death lost.
10. No release is blamed or credited for another's return, or for an update. Each failure within a
    release is in its report exactly once.
11. Nothing is called fixed if the new release still shows that failure, or if too few deaths have put
    it to the test.
12. Unfinished work is expected back however long I was away, so `--max-away` never changes the fields
    or drafts that are lost.
13. A return within that limit is judged just as it is without one.
14. Finishing one task never hides the loss of another's draft.

## Other rules
Where the log could mean either lost work or finished work, it's read as finished.

**The stack**
- A screen and its task are in the stack once. Opening it again goes back to it, and closes what was
  above it.
- While a rotation or a return is settling, a screen that closes and reopens is the same visit. So is one
  that I go back past and reopen in a rotation's settling time, though its draft is still discarded after
  the half second.
- A rotation goes on settling in the background, and after a return to the same process. But a screen
  that's closed at that return stays closed, unless the rotation was in the last half second.
- A screen that a rotation rebuilds in the background doesn't close those above it. It's only going back if
  the top screen has been rebuilt and then closes, before that `open` or less than half a second after it.
- In front, a screen that a rotation closed doesn't close those above it if it's rebuilt within the half
  second, or while the user's screen has yet to be, unless a return is settling. Opening any other screen
  beneath is going back to it.
- A rotation is no longer waiting for the user's screen once one that's showing in front closes, as when it
  never tore the top screen down, or showed another in its place.
- If an app builds its way up to a screen that a rotation closed, the others that it closed stay beneath it.
- If a rotation closed the top screen before a return, that has shown nothing until a screen opens, or
  that one logs a count. If the return had already shown it, it's still the screen that's judged, but it
  has to be rebuilt to stay for its half second.
- A restored screen is taken to have its old stack beneath it.
- A line about a screen that isn't open is ignored, unless it's a submit or a discard, its draft is missing,
  or it may still reopen as the same visit.
- If a screen is open for several tasks, a line with no task is about the top one that's built. One that
  a rotation tore down counts as built, except for that rotation's closes, and for counts unless a return
  is settling in front.
- While a return is settling, a `close` with no task is about the visit that the user went back from, if
  the one in front has been there for less than half a second.
- If it isn't open, the line is about the visit that closed last. But if the screen has missing drafts,
  it's about those, unless it comes within half a second of that close.
- A count for a missing draft means that the user has gone back to it, unless it comes in the background.
- An ignored screen's submit or discard only counts if it names a task.
- Each device's events are sorted by time, and ties keep the order in which they were read.

**Returns**
- A death with no `background` before it is taken for a crash. It's counted and judged like any other.
- The settling time runs from the first screen that's shown. If the user leaves or the log ends
  sooner, the screen that was showing is judged. The right screen settles a return in half a second.
- A rotation while a return is settling starts its settling time again. If the user leaves while a rotation
  is settling, a screen that then opens can still change the verdict, but one that only closes can't.
- A launch that shows no screen isn't judged, and the task waits for the next launch.
- Nothing has to come back if the top screen was submitted or discarded, and no other has a draft.
  A receipt that opens after the submit is expected back, like any screen, unless it's ignored.
- If finishing the expected screen leaves several drafts, the return is judged by the top one. The finished
  screen has to stay for half a second too. If it leaves none, the return is right if that screen or
  another right one was showing, and otherwise isn't judged.
- A link with no target leads elsewhere. A link that's delivered while a launch is settling belongs to it.
- If a link to a buried draft is delivered while a launch is settling, the steps name the link, and the
  line is the launch's. One that comes later, with the app in front, is no return, but leaves that draft
  and those beneath it to be checked.
- The first launch in a device's log isn't judged. Nor is one after a missing launch, which shows as
  two `background` lines with an `open` between them.
- If any count, a `background` or a crash follows such a launch before an `open`, the screens are still
  open, even if the process is a new one. An ignored screen's lines don't decide that. If the launch is a
  link to something else, it still excuses their drafts.

**Late returns**
- `--max-away` adds up only the times in the background, while the report's "after … away" runs from when
  the user first left. So after a lock, or a launch that showed nothing, it can show more than the limit.
- A draft that the app wiped in the background was still left unfinished, and so was a buried one that's
  unseen since a death. One that was finished, closed or edited away in the background wasn't. Nor was
  one that had already gone missing, or that a link to something else had excused by starting a new process.
- A launch that takes over from one that showed nothing, or was left at a lock, isn't late if a draft was
  open at either. It follows a crash if that's how the process first ended. If the earlier launch crashed,
  the time since then doesn't count as time away.
- A late return's death still tests a draft that had gone missing before it.

**Locks**
- An ignored screen doesn't cover a fresh start: the first launch, or one after `quit` or a missing launch.
- A second ignored screen takes the place of the first, and the cover ends when the second closes.
- A rotation's settling time starts again after the cover too, and so does the time in which a submit
  or a discard cancels a low count, and the half second in which an app may build its way up.
- In front, a lock's own `close` always ends the cover, and a rotation's half second ends when a lock opens.
  If the phone was turned at the lock, and that hasn't been rebuilt since, the half second runs from the end
  of the cover.
- A launch that ends in a crash or `quit` while it's covered isn't judged either.
- A launch that was left while covered waits for the next, even if the lock closes in the background.
- If only a draft is covered when the user leaves, it goes on settling at the next launch. A low count
  that's still covered when the log ends is "not checked".
- A missing draft that was still settling when a lock came up is taken to have settled.
- If the user leaves a link to something else while it's covered, their next launch in that process
  belongs to the link.

**Drafts**
- `close` and `quit` discard a draft, even in the background. The exceptions are a rotation's own `close`,
  and a screen that the app closes on its way to the wrong screen. It's the user who closed that if it
  had been in front for half a second, with no rotation in that time, whether its `close` or the next
  screen's `open` comes first. If it never logs a `close`, it has gone missing.
- After a submit or a discard, only fields beyond those are new work, until the form has been empty.
  Until there's new work, a count within the settling time of the submit, or of a rebuild, is taken to
  repeat the finished work. That goes for a new visit too, if it names the finished task.
- If a form held both finished and new fields, and only some come back, those are taken for the new ones.
- A submit or a discard within the settling time of a low count cancels that loss, even if the screen
  has closed by then. Retyping later doesn't.
- A screen that wasn't rebuilt only loses its draft if two or more fields all go at once, in the
  background or while the return is settling.
- In the background, falling counts that are each less than half a second after the last go at once.
  They're judged as one drop, from the count before the first. A rise ends them, and a repeat doesn't.
- A rebuilt screen loses its draft in the same way, within its settling time, even if it was first
  shown whole. That's unless the user has already cleared a field.
- A buried screen that survived a return is checked if it's rebuilt before it next logs a count, the
  phone is turned or the user leaves again.
- If a rebuilt screen logs no count until it has settled, its first count may be one lower without a loss.
- A rotation that empties a form isn't reported, unless it comes in the background or in the settling
  time after a return, or the form isn't rebuilt until the user has left. A form that it rebuilds in the
  background loses every field that isn't put back.
- A missing draft is finished by a submit or a discard of its task, or of a screen that was being
  worked on with it. For a submit with no task, that includes a screen with a draft that only lay beneath it.

**The report**
- Screens are ranked by fields lost, then drafts lost, then wrong screens, then name.
- A wrong screen counts against the screen that should have come back, and a loss against the screen
  that held the draft.
- A buried draft's loss is put down to the first death since it was last seen, or if there was none,
  to the latest return. If its screen went missing, it's put down to that return.
- A screen's reproduction is its shortest failure of the kind (killed, crashed or survived) that lost
  the most. It has a lost draft if any of them does.
- Its counts, of fields and of saved state, leave out the fields that were already submitted or discarded.
- Only the first ten bad lines are listed. An unknown event is a bad line, and a blank one isn't.

**Releases**
- A launch with the last launch's `process` is in the same process, and keeps its release, even after `quit`.
- A launch that takes over from one that showed nothing, or was left at a lock, has the task as it was
  first left. Only that release and its own decide where it belongs.
- A return comes back in its own launch's release, whatever a link just after it names.
- A draft that's seen whole and then finished counts as whole, even in the settling time. One that a link
  excuses in that time doesn't, and nor does one whose low count is cancelled by a submit or a discard.
- A draft isn't found whole by a launch that shows nothing, or that never gets past its lock.
- If a draft's loss would be put down to a return that its process survived, it's only found whole if a
  death came before it was seen, and the first such death's return belongs to the same release.
- The releases that the logs have are listed in the order of their text.
