// What replaying one device's events has shown.

pub data Findings {
  visits: Map<Text, Int> = Map(),  // by screen
}
