# Notes

## Open questions
- SPEC.md gives no log format, so README.md defines one, in JSON Lines. The agency's logs have to be
  converted to it.
- A user who swipes the app away looks just like a death, unless the app logs `quit`. Can the
  agency's app log that?
- Is a return after several days still expected to restore the screen? For now it is, however long
  the user was away.

## Rules that must always hold
1. Rotating the screen never counts as a process death or a new visit.
2. Work that I submitted or discarded is never reported as lost.
3. A launch from a link to something else is never treated as a failed restoration.
4. If I come back to the wrong screen or an emptied form, it's reported against the task that I left.
5. No draft is counted as lost twice, or for more fields than I had filled in.
6. One phone's events never affect what's reported about another's.
7. The screen that lost the most work comes first, and its steps come from a real failure.
