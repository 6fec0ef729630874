// Finds the keys that a JSON object has more than once, so that a refusal can name them.
import json

// Searches every object in the value, apart from those inside its own member `except`.
pub fn describe_repeats(value: json.Node, except: Str? = none) -> Text? {
  var repeats = Set<Text>()
  note_repeats(value, edit repeats, except)
  if repeats.is_empty() { return none }

  "has a duplicate key in an object: {repeats.map(key => json.quote(key)).join(", ")}"
}

fn note_repeats(value: json.Node, edit repeats: Set<Text>, except: Str? = none) {
  for item in value.as_list() else json.no_items { note_repeats(item, edit repeats) }

  members = value.as_object() else return
  var seen = Set<Text>()
  for member in members {
    if seen.has(member.name) { repeats.add(member.name) } else { seen.add(member.name) }
    if member.name != except { note_repeats(member.value, edit repeats) }
  }
}
