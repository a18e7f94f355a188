// Tells which names look alike. The library takes names as exact keys, so it would make two workers
// of them, and the first would leave when the second's contract began.
import unicode

// Two different names look alike if they have the same key. Invisible characters go first, since
// one may stand between two spaces, or between a letter and its accent.
pub fn key(name: Str) -> Text {
  visible = unicode.split_where(name, unicode.is_default_ignorable).join("")
  unicode.name_key(unicode.words(visible).join(" "))
}
