// SVG doesn't wrap text, so the poster's lines are broken and placed here.
import ./rules/act { Show }
import ./rules/padding { without_padding }
import ./rules/wording { sentence }

const letters_per_line = 46
pub const line_height = 25

// The room that a feat needs for its odds, its dice and its margins.
const room_besides_lines = 92

pub data Entry { feat: Show, lines: List<Text>, top: Int }

pub fn Entry.bottom(self) -> Int { @top + room_besides_lines + @lines.size * line_height }

// Sets the feats one below another.
pub fn set_entries(feats: [Show], top: Int) -> List<Entry> {
  var entries = List<Entry>()
  for feat in feats {
    lines = wrap(sentence(without_padding(feat.offer)), letters_per_line)
    entries.push(Entry { feat, lines, top: entries.last()?.bottom() else top })
  }

  entries
}

fn wrap(text: Str, width: Int) -> List<Text> {
  var lines = List<Text>()
  for word in text.words() {
    if edit lines.last() is some(line) and line.size + 1 + word.size <= width {
      line.add(" {word}")
    } else {
      lines.push(word)
    }
  }

  lines
}
