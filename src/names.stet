// Reads a worker's name from any of the files, and tells which names look alike. The library takes
// names as exact keys, so it would make two workers of look-alikes, and the first would leave when
// the second's contract began.
import unicode

pub type Name { pub readonly trimmed: Text }
  // A name is never blank: it isn't empty, and isn't just spaces of any kind.
  claim not unicode.trim(@trimmed).is_empty()

pub Name is Shown {
  fn text(self) -> Text { @trimmed }
}

pub Name is FromText {
  misfit = "can't be blank"

  // `trim_cells` leaves a no-break space, which would make a second worker who looks the same.
  fn read(text: Str) -> Name? {
    trimmed = unicode.trim(text)
    if trimmed.is_empty() { none } else { Name { trimmed } }
  }
}

// Two different names look alike if they have the same key. Invisible characters go first, since
// one may stand between two spaces, or between a letter and its accent.
pub fn key(name: Str) -> Text {
  visible = unicode.split_where(name, unicode.is_default_ignorable).join("")
  unicode.name_key(unicode.words(visible).join(" "))
}

// Any two of these names are either the same, or don't look alike.
pub spec fn none_look_alike(names: [Text]) -> Bool {
  every one in names {
    every other in names { one == other or key(one) != key(other) }
  }
}

// Finds the first name that looks like an earlier one. Returns the position at which that earlier
// one first appears, and then its own.
pub fn find_look_alikes(names: [Text]) -> (Size, Size)? {
  claim if result is some((first, second)) {
    first < second < names.size
      and names[first] != names[second]
      and key(names[first]) == key(names[second])
      and not names[..first].has(names[first])
  }

  // No two look alike before that, or anywhere if none is found.
  spec end = if result is some((_, second)) { second } else { names.size }
  claim every i in 0..end {
    every j in 0..end { names[i] == names[j] or key(names[i]) != key(names[j]) }
  }

  var first_with = Map<Text, Size>()
  for at, name in names {
    invariant every known, first in first_with {
      first < at and key(names[first]) == known and not names[..first].has(names[first])
    }

    invariant every i in 0..at {
      first_with.get(key(names[i])) is some(first) and names[first] == names[i]
    }

    first = first_with.get_or_insert(key(name), at)
    if names[first] != name { return (first, at) }
  }

  none
}
