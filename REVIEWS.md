# Reviews

## 2027-01-09, of 124f8ad

**Tried,** on the built program: about 100 hand-made trips in which rotations, crashes, locks, links,
submits, releases and `--max-away` meet; 120,000 random phones, with and without `--max-away` and
`--against` (no panic, and the limit changed no loss); a log given twice, cut short, or with a BOM, CRLF or
control characters; times from year 1 to 9999; test/large.sh; and a stack 4,000 screens deep (2 seconds).

Logs are in the shorthand of src/shorthand.tests, where events are ten seconds apart unless one begins
with its delay in milliseconds. FORM stands for `launch 1 icon; open home; open form#7 0; fields form 4`.

### Bugs, worst first

**1. A rotation on the code screen throws away the form beneath it.** The app tears down both screens, and
only rebuilds the form when the user goes back to it.

    FORM; open code#c 0; rotate; +20 close code; +20 close form; +50 open code#c 0;
    background; launch 2 recents; +300 open code#c 0; close code; +50 open form#7 0

- Right: `Lost: 4 fields in 1 draft`, as the program prints without the rotation. README.md lets an app log
  `close` within half a second of its `rotate`, and NOTES.md says that a rotation's own `close` discards
  nothing.
- Seen: `Lost: 0 fields in 0 drafts`, and "No task was seen to come back on the wrong screen or lose its
  draft."
- It makes a new visit too, against SPEC.md. Replace the second line by `close code; +50 open form#7 4;
  background; launch 2 icon; open form#7 0`, and the form has 2 visits. Without the rotation it has 1.
- It lets `--max-away 30m` set aside a return to unfinished work. Replace the second line by `background;
  +86400000 launch 2 icon; open home`, and it's "1 after too long away" with nothing lost. Without the
  rotation it's a wrong screen and 4 lost fields.

**2. If the app crashes or is left halfway through a rotation, the form is forgotten and home is blamed.**

    FORM; rotate; +50 close form; launch 2 icon; +300 open home

- Right: a wrong screen and 4 fields presumed lost, both against the form, as the program prints without
  the rotation's `close`. The rules are those of bug 1, and NOTES.md says that a crash is judged like any
  other death.
- Seen: `1 to the right screen, 0 to the wrong one`, and nothing lost.
- If the app does restore the form, so that the log ends with `open form#7 4`, that's a right return and the
  same visit. The program reports a wrong screen against home ("Expected: home, Actual: it opens on form"),
  and counts a second visit, against SPEC.md. With `open form#7 0` it also misses the 4 lost fields.
- It does the same with no crash, if the user leaves as the phone turns: `FORM; rotate; +50 background;
  +50 close form; launch 1 icon; +50 open form#7 4`. A test in src/replay.tests expects no loss from a log
  like this one, though SPEC.md rules out the new visit.

**3. Submitting something unrelated erases a lost draft, if home has a field filled in,** such as a search box.

    launch 1 icon; open home 1; open form#7 4; background; launch 2 icon; +50 open home 1;
    +86400000 open feedback 1; submit feedback

- Right: 4 fields presumed lost on the form, as the program prints without the second line, or with
  `open home 0`. By NOTES.md, a missing draft is finished by a submit of its task, or of a screen that was
  being worked on with it. Feedback is neither, and was first opened a day later.
- Seen: the wrong screen, but `Lost: 0 fields in 0 drafts`.

### For the owner to decide

Each was tried, and can hide a real failure or report a false one. README.md or NOTES.md gives the rule
behind all but the last.

- **A code screen with no task** hides the loss of the form, even when it's next used a day later for another
  task: `FORM; open code; background; launch 2 icon; +50 open home; +86400000 open pay#9 2; open code;
  submit code` loses nothing. So does a sign-in with no task, if it's submitted while the return is settling.
- **One submit stops the screens beneath it from being judged,** if they have no task, for as long as they
  stay open. `launch 1 icon; open home; open status; open form#1 2; submit form; +50 close form;
  +600000 background; launch 2 icon; open home` has no return at all, not even one that's "not judged".
- **A second copy of a screen drops the drafts in between.** With home > help > form > help, a form that's
  empty after a death isn't reported. README.md doesn't list that among the losses that can't be seen.
- **Those that it does list** were all missed, as it says. The likeliest to matter are a form that a rotation
  empties in front, and one that a timeout closes in the background. If the app then shows that form again,
  empty, it's home that gets a wrong screen.
- **A draft of two fields isn't reported** if it's rebuilt empty with no count, and the user starts to retype it.
- **Submitted work can be reported as lost** if the app refills the form slowly: `FORM; submit form;
  background; launch 2 icon; open form#7 0; +5000 fields form 4; background; launch 3 icon; open form#7 0`
  loses 4 fields. So does a buried form that's only refilled on Back, and one that's swiped away with no `quit`.
- **A release can be blamed for what an update lost.** A buried draft that goes unseen through a death in
  release 1, and is empty after the update to 2, counts against 1.
- **One phone can make a screen `fixed`,** as with 11 of 11 on one phone against 0 of 11 on another.
- **A search box with text in it turns `--max-away` off** for every screen above it, since it's a draft.
- **A log that's given twice, or uploaded twice, can change the verdict with no warning.** Once,
  `launch 1 icon; open home; open item#1 3; open item#2 2; close item; background; launch 2 icon;
  open item#1 0` loses 3 fields. Twice, it loses none, and home gets a wrong screen. The two example logs
  give the same report either way.

## 2027-01-09, of ecfc45e

The code is the same as at the review above, so its three bugs are still open. The shorthand is the same too.

**Tried,** on the built program, looking where that review didn't: logs that start partway through a process
or lack a launch; what the user does in the first seconds of a wrong return; links to missing drafts; stacked
and rotated locks; odd times, ids, JSON and option values, a 70 MB line, and the report piped back in; 75,000
random phones with ignored screens, most also with `--settle` of 100ms and 1h (no panic); and single phones
with 100,000 deaths (a second). The slowest was one phone that lost 20,000 screens of different names (9 seconds).

### Bugs, worst first

**4. If a phone's log starts partway through a process, a later death can lose a form unreported.** Any one
day's log can start like that.

    open home; open form#7 0; background; launch 1 icon; fields form 4;
    background; launch 2 icon; +50 open form#7 0

- Right: a right screen and `Lost: 4 fields in 1 draft`. NOTES.md only leaves the first launch unjudged. This
  is the second, and the fields were all typed after the first. With `launch 1 icon` put in front, the
  program does report the loss.
- Seen: `1 process death inferred`, `0 to the right screen, 0 to the wrong one` and `Lost: 0 fields in 0
  drafts`. Nothing is "not judged" or "not checked". A wrong screen is missed too, if the log ends with
  `open home`, and so is any number of returns until a screen opens.
- If the user goes on to a code screen, the form is dropped from the stack. Replace the second line by `open
  code#c; background; launch 2 icon; +50 open code#c; close code; open form#7 0`, and nothing is lost.
  `--timeline` shows `code#c` alone once they've left.
- It does the same after a missing launch. Put `launch 1 icon;` in front, and `background;` after `open home;`.
  The report names one missing launch, but the second launch after it isn't judged either.

**5. Signing in or sending a code just after a wrong return hides the loss of a form with another task.**

    FORM; open code#c; background; launch 2 icon; +100 open home; +1000 submit code#c; open form#7 0

- Right: 4 fields lost on the form. Task 7 was never finished, and is seen empty. README.md says that giving
  the code screen and the form different tasks prevents just this. The program reports the loss if the submit
  comes at `+4000`. An app that reads the code from a text message can submit it sooner.
- Seen: `1 not judged`, `Lost: 0 fields in 0 drafts`, and "Not checked: 1 draft with no field count after the
  return", though the last line is that count.
- A sign-in does it too, even with the task that README.md asks for, if the top screen has none: `FORM; open
  help; background; launch 2 icon; +100 open login#s; +1000 submit login#s; +50 close login; +50 open home;
  open form#7 0`. With `+4000`, that's a wrong screen and 4 lost fields.
- If the process survived, there's no "Not checked" either: `FORM; open help; background; launch 1 icon;
  +50 close help; +0 close form; +0 open login#s; +1000 submit login#s; +50 close login; open form#7 0`.

**6. A form that came back whole, and that the user then left by Back, is reported as lost,** if the screen
beneath is built before the form logs its `close`.

    FORM; open code#c; background; launch 2 recents; +100 open form#7 4; +1500 open home; +20 close form

- Right: a wrong screen against the code screen, which "opens on form", and nothing lost. By NOTES.md, it's the
  user who closed a screen that had been in front for half a second, and SPEC.md never reports discarded work.
  The program prints that with `+1500 close form; +20 open home`, or with `+3500` in place of `+1500`.
- Seen: `Lost: 4 fields in 1 draft (1 presumed lost, since the screen never came back)`. The form is ranked
  first, with "Actual: it opens on home, and form is gone", though the log shows it back with all 4 fields.

### For the owner to decide

Each was tried, and gives no warning. None is in the list above.

- **Times in seconds since 1970 are read as milliseconds,** so a day passes in a minute and a half, and failures
  vanish. `FORM; background; launch 2 icon; +1000 open home; open form#7 0; fields form 1; fields form 4` is
  then a right screen with nothing lost. All of such a log's dates are in January 1970, so it could be refused.
- **A screen that's built beneath a lock ends the cover,** as README.md says, so a slow PIN changes the verdict
  despite rule 8. With `--ignore pin`, `FORM; background; launch 2 icon; +50 open pin; +50 open form#7 0;
  +20000 close pin; +100 fields form 4` loses 4 fields, and with `+1000` none. A rotation at the lock does the
  same, if it rebuilds the screen beneath after the lock.
- **A link can erase a loss that's already been seen,** within the settling time: `FORM; background; launch 2
  icon; +50 open form#7 0; +2000 launch 2 link promo`. So can a link to the missing form itself, which counts
  as a link to something else: `FORM; background; launch 2 icon; +50 open home; background; launch 3 icon;
  +50 open form#7 0; +100 launch 3 link form#7`. Both lose 4 fields without the link.
- **A missing draft that's reopened with no count is only "not checked",** though README.md presumes it lost
  until it's shown intact: `FORM; background; launch 2 icon; +50 open home; open form#7`.
- **A slow `close` on the way to the wrong screen reads as a discard.** `FORM; background; launch 1 icon;
  +50 open home; +4000 close form; open form#7 0` loses nothing, and with `+1000` it loses 4 fields.
- **A return from the camera is a wrong screen** if the app shows the result at once: `FORM; background;
  launch 1 icon; +100 open crop`.
- **"State: saved in full, but not restored" can come from a save before an earlier death,** though nothing was
  saved this time: `FORM; save form 4; background; launch 2 icon; +50 open form#7 4; fields form 0;
  fields form 3; background; launch 3 icon; +50 open form#7 0`. That points at restoring, and not at saving.
- **A phone's clock that's set back can make submitted work look lost,** since the submit is then sorted before
  the typing.
- **The order of the files matters,** though README.md allows any, if they part a `launch` from an `open` in the
  same millisecond. In reverse, a right return became "not judged".
