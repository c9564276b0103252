// Reading the saved text, and salvaging what can be read of one that's damaged.
import json { Json }
import ./attempts { Attempt, Progress }
import ./awards { Stars }
import ./puzzles

// A save, unless some part of it is damaged.
pub fn read_whole(text: Str) -> Progress? {
  progress = try json.try_decode<Progress>(text)
  if progress.all_attempts(belongs) { progress } else { none }
}

// What's left of a damaged save. Each puzzle's work is read by itself, and so are its stars.
pub fn salvage(text: Str) -> Progress {
  // One part's repeated name or deep nesting mustn't stop the others from being read.
  options = json.Options { allow_duplicates: true, keep_deeper_raw: true }
  save = json.parse_with(text, options) catch _ { return Progress() }
  var sound = readable_entries<Attempt>(save.at("attempts"))
  sound.retain((id, work) => belongs(id, work))
  Progress.from_parts(sound, readable_entries<Stars>(save.at("stars")))
}

// Whether work suits the puzzle with this id. An unknown id may be a later release's act.
fn belongs(id: Str, work: Attempt) -> Bool {
  puzzle = puzzles.find(id) else return true
  work.notebook.suits(puzzle.secret)
}

fn readable_entries<T: Json + Owned>(object: json.Node) -> Map<Text, T> {
  var entries = Map<Text, T>()
  for member in object.as_object() else json.no_members {
    entries[member.name] = member.value.decode<T>() catch _ { continue }
  }

  entries
}
