// What the drawn trips share. A file that needs another range declares its own, and says why.
import ../../events { Place }
import ../../findings { Findings }

pub type Fields = Int where 0 <= it <= 3

// These are in milliseconds. A glance is any time under half a second.
pub type Pause = Int where 0 <= it <= 600_000
pub type Glance = Int where 0 <= it <= 499

pub data Form { had: Fields, comes_back_with: Fields }

// A form for the trips that only ask whether its draft is checked.
pub data WholeOrEmpty { had: Fields, comes_back_empty: Bool }

pub fn WholeOrEmpty.comes_back_with(self) -> Int {
  if @comes_back_empty { 0 } else { @had }
}

// Each form has its own task. Twins are one screen, so only the task tells them apart.
pub fn form_at(at: Int, are_twins: Bool = false) -> Place {
  Place { screen: if are_twins { "form" } else { "form{at}" }, task: "{at}" }
}

// A screen in a stack that has home at depth 0, and forms above it.
pub fn place_at(depth: Int, are_twins: Bool = false) -> Place {
  if depth == 0 { Place { screen: "home", task: "0" } } else { form_at(depth, are_twins) }
}

pub fn open_line(place: Place, filled: Int) -> Text { "open {place.label()} {filled}" }

// The process that the user comes back to, having left process 1.
pub fn process_after(is_killed: Bool) -> Int {
  if is_killed { 2 } else { 1 }
}

// The size of each loss that was found on this screen.
pub fn losses_on(place: Place, found: Findings) -> List<Int> {
  found.losses.filter(loss => loss.place == place).map(loss => Int(loss.fields))
}
