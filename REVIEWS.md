# Reviews

## 2027-01-09, of 124f8ad

**Tried,** on the built program: about 100 hand-made trips in which rotations, crashes, locks, links,
submits, releases and `--max-away` meet; 120,000 random phones, with and without `--max-away` and
`--against` (no panic, and the limit changed no loss); a log given twice, cut short, or with a BOM, CRLF or
control characters; times from year 1 to 9999; test/large.sh; and a stack 4,000 screens deep (2 seconds).

Logs are in the shorthand of src/shorthand.tests, where events are ten seconds apart unless one begins
with its delay in milliseconds. FORM stands for `launch 1 icon; open home; open form#7 0; fields form 4`.

### Bugs, worst first

**1. A rotation on the code screen throws away the form beneath it.** The app tears down both screens, and
only rebuilds the form when the user goes back to it.

    FORM; open code#c 0; rotate; +20 close code; +20 close form; +50 open code#c 0;
    background; launch 2 recents; +300 open code#c 0; close code; +50 open form#7 0

- Right: `Lost: 4 fields in 1 draft`, as the program prints without the rotation. README.md lets an app log
  `close` within half a second of its `rotate`, and NOTES.md says that a rotation's own `close` discards
  nothing.
- Seen: `Lost: 0 fields in 0 drafts`, and "No task was seen to come back on the wrong screen or lose its
  draft."
- It makes a new visit too, against SPEC.md. Replace the second line by `close code; +50 open form#7 4;
  background; launch 2 icon; open form#7 0`, and the form has 2 visits. Without the rotation it has 1.
- It lets `--max-away 30m` set aside a return to unfinished work. Replace the second line by `background;
  +86400000 launch 2 icon; open home`, and it's "1 after too long away" with nothing lost. Without the
  rotation it's a wrong screen and 4 lost fields.

**2. If the app crashes or is left halfway through a rotation, the form is forgotten and home is blamed.**

    FORM; rotate; +50 close form; launch 2 icon; +300 open home

- Right: a wrong screen and 4 fields presumed lost, both against the form, as the program prints without
  the rotation's `close`. The rules are those of bug 1, and NOTES.md says that a crash is judged like any
  other death.
- Seen: `1 to the right screen, 0 to the wrong one`, and nothing lost.
- If the app does restore the form, so that the log ends with `open form#7 4`, that's a right return and the
  same visit. The program reports a wrong screen against home ("Expected: home, Actual: it opens on form"),
  and counts a second visit, against SPEC.md. With `open form#7 0` it also misses the 4 lost fields.
- It does the same with no crash, if the user leaves as the phone turns: `FORM; rotate; +50 background;
  +50 close form; launch 1 icon; +50 open form#7 4`. A test in src/replay.tests expects no loss from a log
  like this one, though SPEC.md rules out the new visit.

**3. Submitting something unrelated erases a lost draft, if home has a field filled in,** such as a search box.

    launch 1 icon; open home 1; open form#7 4; background; launch 2 icon; +50 open home 1;
    +86400000 open feedback 1; submit feedback

- Right: 4 fields presumed lost on the form, as the program prints without the second line, or with
  `open home 0`. By NOTES.md, a missing draft is finished by a submit of its task, or of a screen that was
  being worked on with it. Feedback is neither, and was first opened a day later.
- Seen: the wrong screen, but `Lost: 0 fields in 0 drafts`.

### For the owner to decide

Each was tried, and can hide a real failure or report a false one. README.md or NOTES.md gives the rule
behind all but the last.

- **A code screen with no task** hides the loss of the form, even when it's next used a day later for another
  task: `FORM; open code; background; launch 2 icon; +50 open home; +86400000 open pay#9 2; open code;
  submit code` loses nothing. So does a sign-in with no task, if it's submitted while the return is settling.
- **One submit stops the screens beneath it from being judged,** if they have no task, for as long as they
  stay open. `launch 1 icon; open home; open status; open form#1 2; submit form; +50 close form;
  +600000 background; launch 2 icon; open home` has no return at all, not even one that's "not judged".
- **A second copy of a screen drops the drafts in between.** With home > help > form > help, a form that's
  empty after a death isn't reported. README.md doesn't list that among the losses that can't be seen.
- **Those that it does list** were all missed, as it says. The likeliest to matter are a form that a rotation
  empties in front, and one that a timeout closes in the background. If the app then shows that form again,
  empty, it's home that gets a wrong screen.
- **A draft of two fields isn't reported** if it's rebuilt empty with no count, and the user starts to retype it.
- **Submitted work can be reported as lost** if the app refills the form slowly: `FORM; submit form;
  background; launch 2 icon; open form#7 0; +5000 fields form 4; background; launch 3 icon; open form#7 0`
  loses 4 fields. So does a buried form that's only refilled on Back, and one that's swiped away with no `quit`.
- **A release can be blamed for what an update lost.** A buried draft that goes unseen through a death in
  release 1, and is empty after the update to 2, counts against 1.
- **One phone can make a screen `fixed`,** as with 11 of 11 on one phone against 0 of 11 on another.
- **A search box with text in it turns `--max-away` off** for every screen above it, since it's a draft.
- **A log that's given twice, or uploaded twice, can change the verdict with no warning.** Once,
  `launch 1 icon; open home; open item#1 3; open item#2 2; close item; background; launch 2 icon;
  open item#1 0` loses 3 fields. Twice, it loses none, and home gets a wrong screen. The two example logs
  give the same report either way.
