4 devices, 4 process deaths inferred
Returns: 1 to the right screen, 1 to the wrong one, 1 by a link to something else
Lost: 10 fields in 2 drafts (1 presumed lost, since the screen never came back)

#  Screen          Fields lost  Drafts lost  Wrong screen  Returns  Visits  Devices
1  claim_form                6            1             0        1       3        1
2  change_address            4            1             1        1       1        1

#1 claim_form
  1. Open home > claim_form.
  2. Fill in 6 fields.
  3. Go on to enter_code.
  4. Send the app to the background, and kill its process.
  5. Return from recent apps.
  6. Go back to claim_form.
  Expected: claim_form with 6 fields filled in
  Actual:   claim_form is empty
  State:    never saved
  Seen:     on ana after 48s away, at examples/agency.jsonl:10

#2 change_address
  1. Open home > profile > change_address.
  2. Fill in 4 fields.
  3. Send the app to the background, and kill its process.
  4. Return by the app's icon.
  Expected: change_address with 4 fields filled in
  Actual:   it opens on home, and change_address is gone
  State:    saved in full, but not restored
  Seen:     on ben after 2m10.02s away, at examples/agency.jsonl:22
