// Shows one device's stack after each of its events, so that a finding can be checked by eye.
import time
import unicode
import ./events { Action, Event, Via }
import ./replay { Phone, Settings }
import ./stack { Stack, Visit }

pub fn render(events: [Event], settings: Settings) -> Text {
  var phone = Phone(settings), rows: List<List<Text>> = [["Time", "Event", "Stack"]]
  for event in events {
    phone.take_event(event)
    rows.push([time.format_ms(event.time), describe(event.action), describe_stack(phone.stack)])
  }

  unicode.format_table(rows, [])
}

fn describe(action: Action) -> Text {
  match action {
    :launch(_, via, _) => "launch from {describe_via(via)}"
    :background => "background"
    :quit => "quit"
    :rotate => "rotate"
    :open(place, none) => "open {place.label()}"
    :open(place, some(filled)) => "open {place.label()} ({filled})"
    :close(place) => "close {place.label()}"
    :fields(place, filled) => "fields {place.label()} ({filled})"
    :save(place, filled) => "save {place.label()} ({filled})"
    :submit(place) => "submit {place.label()}"
    :discard(place) => "discard {place.label()}"
  }
}

fn describe_via(via: Via) -> Text {
  match via {
    :icon => "icon"
    :recents => "recents"
    :link(none) => "link"
    :link(some(target)) => "link to {target.label()}"
  }
}

// A screen that isn't built now is in brackets.
fn describe_stack(stack: Stack) -> Text {
  labels = stack.visits.filter_map(visit => match visit.presence {
    :live if visit.is_built() => describe_visit(visit)
    :live | :dormant | :passed_by_app | :passed_by_user => "[{describe_visit(visit)}]"
    :closed => none
  })

  if labels.is_empty() { "-" } else { labels.join(" > ") }
}

fn describe_visit(visit: Visit) -> Text {
  fields = visit.draft.unfinished()
  if fields == 0 { visit.place.label() } else { "{visit.place.label()} ({fields})" }
}
