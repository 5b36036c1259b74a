// A cause's name as it's written under its thermometer.
import unicode
import extra/tui

// The name on two lines, of which the second may be blank.
pub data Label { top: Text, bottom: Text = "" }

pub fn Label.columns(self) -> Size { max(tui.display_width(@top), tui.display_width(@bottom)) }

// Breaks the name between the words that leave it narrowest.
pub fn Label.narrowest(name: Str) -> Label {
  words = unicode.words(name)
  ways = List.filled_by(words.size, last => Label {
    top: words[..last + 1].join(" "),
    bottom: words[last + 1..].join(" "),
  })

  ways.min_by(way => way.columns()) else panic("a cause's name isn't blank")
}

// Keeps the name on one line if it fits in `columns`.
pub fn Label.fitted(name: Str, columns: Int) -> Label {
  if tui.display_width(name) <= columns { Label { top: name } } else { Label.narrowest(name) }
}
