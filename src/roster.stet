// How donors are told apart, and the people whose gifts a match is limited to.
import unicode
import ./problem { Problem }

// The same for every spelling of one person's name, and none if the name stands for nobody.
pub fn donor_key(name: Str) -> Text? {
  words = unicode.words(without_apostrophes_or_full_stops(name))
  key = without_latin_accents(unicode.name_key(words.join(" ")))
  if key is "" | "anon" | "anonymous" { none } else { key }
}

fn without_apostrophes_or_full_stops(name: Str) -> Text {
  var kept = ""
  for character in name.chars {
    if character is not '\'' | '‘' | '’' | '.' { kept.push_char(character) }
  }

  kept
}

// Marks in other scripts are kept, since й isn't и, and कु isn't क.
fn without_latin_accents(take name: Text) -> Text {
  if name.is_ascii() { return name }
  var kept = "", is_after_latin = false
  for character in unicode.nfd(name).chars {
    is_mark = unicode.category(character) is :nonspacing_mark
    if is_mark and is_after_latin { continue }
    is_after_latin = unicode.script(character) is :latin
    kept.push_char(if character == 'ı' { 'i' } else { character })
  }

  kept
}

// `names` has each person once, as they were first listed, and `keys` has their donor keys.
pub type Roster { pub readonly names: List<Text>, pub readonly keys: Set<Text> }

pub fn Roster.new(listed: [Text]) -> Roster {
  if listed.is_empty() { fail Problem { message: "donors needs at least one name" } }
  var names = List<Text>(), keys = Set<Text>()
  for name in listed {
    key = donor_key(name)
      else fail Problem { message: "donors can't have \"{name}\", which is blank or anonymous" }
    if keys.add(key) { names.push(name) }
  }

  Roster { names, keys }
}
