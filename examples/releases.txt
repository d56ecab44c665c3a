Release 4.2
3 devices, 11 process deaths inferred
Returns: 10 to the right screen, 1 to the wrong one
Lost: 0 fields in 0 drafts
Left out: 1 return across an update

#  Screen      Fields lost  Drafts lost  Wrong screen  Returns  Visits  Devices
1  claim_form            0            0             1       11       3        1

#1 claim_form
  1. Open home > claim_form.
  2. Send the app to the background, and kill its process.
  3. Return from recent apps.
  Expected: claim_form
  Actual:   it opens on home
  Seen:     on dee after 1m30s away, at examples/releases.jsonl:78

Screen      Failure                 4.1           4.2  Change
claim_form  draft lost    5 of 11 (45%)  0 of 11 (0%)  fixed
claim_form  wrong screen   1 of 11 (9%)  1 of 11 (9%)  no clear change
