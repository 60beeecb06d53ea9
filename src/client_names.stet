// Finds the client that a typed name stands for, and returns its name as the terms spell it.
//
// The terms file refuses two clients that sound alike, but a caller's own practice may have them.
// A choice can then pick one by its exact name, and the timers file can't name either.
import ./names
import ./phrases { refuse }
import ./terms { Practice }
import ./words { sentence }

// `alike` has the clients with the same key as the name. A blank name has the same one as "?".
fn only_client(name: Str, alike: [Text]) -> Text {
  if alike.is_empty() or names.is_blank(name) {
    fail refuse(sentence("The terms have no client named {name}"))
  }

  [only] = alike else fail refuse(sentence("The terms have more than one client named {name}"))
  only
}

// A choice only looks up one name, so it needs no index.
pub fn for_choice(practice: Practice, name: Str) -> Text {
  if practice.clients.has(name) { return name }
  heard = names.key(name)
  only_client(name, practice.clients.keys().filter(client => names.key(client) == heard))
}

// The clients, for looking up the name on each line of a timers file.
pub type Index { by_key: Map<Text, List<Text>> }

pub fn Index.new(practice: Practice) -> Index {
  Index { by_key: practice.clients.keys().group_by(name => names.key(name)) }
}

pub fn Index.find(self, name: Str) -> Text {
  alike = @by_key.get(names.key(name)) else return only_client(name, [])
  only_client(name, alike)
}
