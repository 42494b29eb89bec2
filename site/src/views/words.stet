import ../rules/dice { Flea }

// Some words, in which each flea's name has that flea's color.
pub view Words(text: Str) {
  for at, piece in pieces(text) key at {
    if Flea.all.first_where(flea => flea.title == piece) is some(flea) {
      <b class="name-{flea.name}">{piece}</b>
    } else {
      {piece}
    }
  }
}

fn pieces(text: Str) -> List<Text> {
  var marked = Text(text)
  for flea in Flea.all { marked = marked.replace(flea.title, "|{flea.title}|") }

  marked.split('|').list().map(piece => Text(piece))
}
