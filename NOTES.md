# Notes

## Rules that must always hold
1. Rotating the screen never counts as a process death or a new visit. Rotating while I'm away never hides a
   lost draft, and in front, a rotation's own `close` never hides what a death lost.
2. Work that I submitted or discarded is never reported as lost. Nor is work that I left by Back, whichever
   of its lines comes first, or by going back past it, whether or not I'd rotated the phone.
3. A launch from a link to something else is never treated as a failed restoration, and no loss is put
   down to it.
4. If I come back to the wrong screen or an emptied form, it's reported against the task that I left.
   Finishing one task never hides the loss of another's draft.
5. No draft is counted as lost twice, or for more fields than I had filled in.
6. One phone's events never affect what's reported about another's.
7. The screen that lost the most work comes first, and its steps come from a real failure.
8. How long I take over an ignored lock never changes the verdict on the return that it covers.
9. No release is blamed or credited for another's return, or for an update. Each failure within a
   release is in its report exactly once.
10. Nothing is called fixed if the new release still shows that failure, or if too few deaths have put
    it to the test.
11. `--max-away` never changes the fields or drafts that are lost, however long I was away, or how a return
    within its limit is judged.

## Other rules

**The stack**
- While a rotation or a return is settling, a screen that closes and reopens is the same visit. So is one
  that the user goes back past and reopens in a rotation's settling time, though its draft is still
  discarded after the half second.
- A restored screen is taken to have its old stack beneath it.
- A line about a screen that isn't open is ignored, unless it's a submit or a discard, its draft is missing,
  or it may still reopen as the same visit.
- A count for a missing draft means that the user has gone back to it, unless it comes in the background.

**Lines with no task**
- If a screen is open for several tasks, the line is about the top one that's built. One that a rotation
  tore down counts as built, except for that rotation's closes, and for counts unless a return is settling
  in front.
- While a return is settling, a `close` is about the visit that the user went back from, if the one in
  front has been there for less than half a second.
- If the screen isn't open, the line is about the visit that closed last. But if the screen has missing
  drafts, it's about those, unless it comes within half a second of that close.

**Returns**
- The settling time runs from the first screen that's shown. If the user leaves or the log ends sooner, the
  screen that was showing is judged. The right screen settles a return in half a second.
- A launch that shows no screen isn't judged, and the task waits for the next launch, which takes over.
- A link with no target leads elsewhere.
- A link that's delivered while a launch is settling belongs to that launch, and the return keeps that launch's
  line and release. If it's to a buried draft, the steps name the link. One to a buried draft that comes
  later, with the app in front, is no return, but leaves that draft and those beneath it to be checked.

**Gaps in the log**
- A missing launch shows as two `background` lines with an `open` between them, unless a rotation is settling
  at that `open`.
- After a launch that a gap leaves unjudged, any count, a `background` or a crash before an `open` shows that
  the screens are still open, even if the process is a new one. An ignored screen's lines don't decide that.
  If the launch is a link to something else, it still excuses their drafts.

**Rotation**
- A rotation goes on settling in the background, and after a return to the same process. But a screen
  that's closed at that return stays closed, unless the rotation was in the last half second.
- A screen that a rotation rebuilds in the background doesn't close those above it. It's only going back if
  the top screen has been rebuilt and then closes, before that `open` or less than half a second after it.
- In front, a screen that a rotation closed doesn't close those above it if it's rebuilt within the half
  second, or before the user's own screen, unless a return is settling. The rotation stops waiting for the
  user's screen once one that's showing in front closes. Opening any other screen beneath is going back.
- If an app builds its way up to a screen that a rotation closed, the others that it closed stay beneath it.
- A rotation while a return is settling starts its settling time again. A return that the user leaves while a
  rotation is settling goes on settling too: a screen that then opens can still change the verdict, but one
  that only closes can't.
- If a rotation closed the top screen before a return, that has shown nothing until a screen opens, or
  that one logs a count. If the return had already shown it, it's still the screen that's judged, but it
  has to be rebuilt to stay for its half second.
- A form that a rotation rebuilds in the background loses every field that isn't put back, even if the
  rotation began in front.

**Locks**
- An ignored screen doesn't cover a fresh start: the first launch, or one after `quit` or a missing launch.
- A second ignored screen takes the place of the first, and the cover ends when the second closes.
- The end of a cover also restarts a rotation's settling time, the half second in which an app may build its
  way up, and the time in which a submit or a discard cancels a low count. But a missing draft that was still
  settling when the lock came up is taken to have settled.
- In front, a lock's own `close` always ends the cover, and a rotation's half second ends when a lock opens.
  If the phone was rotated at the lock, and that hasn't been rebuilt since, the half second runs from the end
  of the cover.
- A launch isn't judged if it ends in a crash or `quit` while it's covered, or if the user leaves it covered
  and the lock then closes in the background. If it was a link to something else that they left, their next
  launch in that process belongs to the link.
- If only a draft is covered when the user leaves, it goes on settling at the next launch. A low count
  that's still covered when the log ends is "not checked".

**Drafts**
- `close` and `quit` discard a draft, even in the background. The exceptions are a rotation's own `close`,
  and a screen that the app closes on its way to the wrong screen. That one has gone missing, and so has one
  that's passed on the way and never logs a `close`.
- A screen that wasn't rebuilt only loses its draft if two or more fields all go at once, in the background or
  while the return is settling. A rebuilt one loses it that way within its own settling time, even if it was
  first shown whole, unless the user has already cleared a field.
- In the background, falling counts that are each less than half a second after the last go at once.
  They're judged as one drop, from the count before the first. A rise ends them, and a repeat doesn't.
- If a rebuilt screen logs no count until it has settled, its first count may be one lower without a loss.
- A buried screen that survived a return is checked if it's rebuilt before it next logs a count, the
  phone is rotated or the user leaves again.
- A buried draft's loss is put down to the first death since it was last seen, or if there was none,
  to the latest return. If its screen went missing, it's put down to that return.

**Finished work**
- Where the log could mean either lost work or finished work, it's read as finished.
- An ignored screen's submit or discard only counts if it names a task.
- Nothing has to come back if the top screen was submitted or discarded, and no other has a draft. A receipt
  that opens after the submit does, unless it's ignored.
- If finishing the expected screen leaves several drafts, the return is judged by the top one. The finished
  screen has to stay for half a second too. If it leaves none, the return is right if that screen or
  another right one was showing, and otherwise isn't judged.
- After a submit or a discard, only fields beyond those are new work, until the form has been empty. If only
  some of a form's fields come back, those are taken for the new ones.
- Until there's new work, a count within the settling time of the submit, or of a rebuild, is taken to
  repeat the finished work. That goes for a new visit too, if it names the finished task.
- A submit or a discard within the settling time of a low count cancels that loss, even if the screen
  has closed by then. Retyping later doesn't.
- A missing draft is finished by a submit or a discard of its task, or of a screen that was being
  worked on with it.

**Late returns**
- `--max-away` adds up only the times in the background, while the report's "after … away" runs from when
  the user first left. So after a lock, or a launch that showed nothing, it can show more than the limit.
- A draft that the app wiped in the background was still left unfinished, and so was a buried one that's
  unseen since a death. One that was finished, closed or edited away in the background wasn't. Nor was
  one that had already gone missing, or that a link to something else had excused by starting a new process.
- A launch that takes over from one that showed nothing, or was left at a lock, isn't late if a draft was
  open at either. It follows a crash if that's how the process first ended. If the earlier launch crashed,
  the time since then doesn't count as time away.

**The report**
- A screen's reproduction is its shortest failure of the kind (killed, crashed or survived) that lost the
  most. Its counts, of fields and of saved state, leave out the fields that were already finished.
- Only the first ten bad lines are listed. An unknown event is a bad line, and a blank one isn't.

**Releases**
- A launch with the last launch's `process` is in the same process, and keeps its release, even after `quit`.
- A launch that takes over from one that showed nothing, or was left at a lock, has the task as it was
  first left. Only that release and its own decide where it belongs.
- A draft that's seen whole counts as whole, even if it's finished in the settling time. It doesn't if a link
  excuses it in that time, a submit or a discard cancels its low count, or its launch shows nothing or never
  gets past its lock.
- If a draft's loss would be put down to a return that its process survived, it's only found whole if a
  death came before it was seen, and the first such death's return belongs to the same release.
- The releases that the logs have are listed in the order of their text.
