// What the treasurer sets up for the night, and the JSON file that it's read from.
import json { Json }
import scan
import unicode
import ./money { Amount }
import ./problem { Problem }

pub type Name = Text where not unicode.trim(it).is_empty(), "can't be blank"

pub data Cause { name: Name, goal: Amount }
pub type Causes = List<Cause> where it.size > 0, "needs at least one cause"

pub data Appeal { title: Name, causes: Causes }
Appeal is Json

// An unknown field is refused, since a misspelled limit would otherwise be no limit.
pub fn Appeal.parse(text: Str) -> Appeal {
  appeal = json.decode_strict<Appeal>(text) catch e {
    place = if e.offset is some(at) { "line {scan.position(text, at).line}: " } else { "" }
    fail Problem { message: "{place}{e}" }
  }

  refuse_repeats("cause", appeal.causes.map(cause => cause.name))
  appeal
}

fn refuse_repeats(noun: Str, names: [Name]) {
  var seen = Set<Text>()
  for name in names {
    if not seen.add(unicode.name_key(name)) {
      fail Problem { message: "the {noun} \"{name}\" is listed twice" }
    }
  }
}
