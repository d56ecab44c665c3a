#!/bin/sh
# Runs the built program on logs of a million lines, whose answers are known.
set -e

# Writes $1 returns for each of $2 devices. Each loses a draft of 4 fields, for a task of its own,
# and is followed by another task that's submitted.
write_log() {
  awk -v returns="$1" -v devices="$2" '
    function line(rest) { printf "{\"time\":%.0f,\"device\":\"d%d\",%s}\n", now += 5000, d, rest }
    function on(event, screen, rest) {
      line("\"event\":\"" event "\",\"screen\":\"" screen "\"" rest)
    }
    BEGIN {
      for (r = 0; r < returns; r++) for (d = 0; d < devices; d++) {
        if (r == 0) {
          line("\"event\":\"launch\",\"process\":0,\"via\":\"icon\"")
          on("open", "home", "")
        }
        on("open", "form", ",\"task\":" r ",\"filled\":0")
        on("fields", "form", ",\"filled\":4")
        line("\"event\":\"rotate\"")
        on("save", "form", ",\"filled\":4")
        line("\"event\":\"background\"")
        line("\"event\":\"launch\",\"process\":" r + 1 ",\"via\":\"recents\"")
        on("open", "home", "")
        on("open", "search", ",\"task\":\"s\",\"filled\":1")
        on("submit", "search", "")
        on("close", "search", "")
      }
    }'
}

check() {
  write_log "$1" "$2" > log.jsonl
  timeout 50 "$PROGRAM" log.jsonl > report.txt
  grep -q ', 100,000 process deaths inferred$' report.txt
  grep -q '^Lost: 400,000 fields in 100,000 drafts' report.txt
  grep -q '^  1. Open home > form.$' report.txt
}

check 10 10000
check 100000 1
"$PROGRAM" --json < log.jsonl | grep -q '"fields_lost": 400000'
test "$("$PROGRAM" --timeline d0 log.jsonl | wc -l)" -eq 1000003

# One phone, with 250,000 deaths in each of two releases. The first loses every other draft.
awk '
  function line(rest) { printf "{\"time\":%.0f,\"device\":\"d\",%s}\n", now += 5000, rest }
  BEGIN {
    for (release = 1; release <= 2; release++) for (r = 0; r <= 250000; r++) {
      line("\"event\":\"launch\",\"process\":" ++process ",\"via\":\"icon\",\"release\":" release)
      line("\"event\":\"open\",\"screen\":\"form\",\"filled\":" (release == 1 && r % 2 ? 3 : 4))
    }
  }' > log.jsonl
timeout 50 "$PROGRAM" --release 2 --against 1 log.jsonl > report.txt
grep -q '^1 device, 250,000 process deaths inferred$' report.txt
grep -q '^Left out: 1 return across an update$' report.txt
grep -q '^form    draft lost  125,000 of 250,000 (50%)  0 of 250,000 (0%)  fixed$' report.txt

# One phone, with 333,333 returns to the wrong screen. Every third is quick, and the rest take a day.
awk '
  function line(rest) { printf "{\"time\":%.0f,\"device\":\"d\",%s}\n", now += 5000, rest }
  BEGIN {
    for (r = 0; r <= 333333; r++) {
      if (r % 3) now += 86400000
      line("\"event\":\"launch\",\"process\":" r ",\"via\":\"icon\"")
      line("\"event\":\"open\",\"screen\":\"" (r % 2 ? "help" : "home") "\"")
      line("\"event\":\"background\"")
    }
  }' > log.jsonl
timeout 50 "$PROGRAM" --max-away 30m log.jsonl > report.txt
grep -q '^1 device, 333,333 process deaths inferred$' report.txt
grep -q '^Returns: 0 to the right screen, 111,111 to the wrong one, 222,222 after too long away$' report.txt
