// How donors are told apart, and the people whose gifts a match is limited to.
import unicode
import ./problem { Problem }

// The same for every spelling of one person's name, and none if the name stands for nobody.
pub fn donor_key(name: Str) -> Text? {
  key = unicode.name_key(unicode.words(name).join(" "))
  if key is "" | "anon" | "anonymous" { none } else { key }
}

// `names` has each person once, as they were first listed, and `keys` has their donor keys.
pub type Roster { pub readonly names: List<Text>, pub readonly keys: Set<Text> }

pub fn Roster.new(listed: [Text]) -> Roster {
  if listed.is_empty() { fail Problem { message: "donors needs at least one name" } }
  var names = List<Text>(), keys = Set<Text>()
  for name in listed {
    key = donor_key(name)
      else fail Problem { message: "donors can't have \"{name}\", which is blank or anonymous" }
    if keys.add(key) { names.push(name) }
  }

  Roster { names, keys }
}
