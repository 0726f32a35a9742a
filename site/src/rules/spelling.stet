// The three ways to compare names and units, and when each applies.
import unicode
import ./spaces

// The usual way, which ignores both capitals and spaces. It says whether a name is taken, which
// item or supplier a row names, and whether a row gives its item's unit.
pub fn mean_the_same(a: Str, b: Str) -> Bool { meaning_of(a) == meaning_of(b) }

// For asking whether text has changed to the eye, since capitals can be seen and spaces often
// can't. It applies to an awaited unit, to a name that another tab may have changed, and to a row's
// cells under a repeated heading.
pub fn same_but_for_spaces(a: Str, b: Str) -> Bool { spaces.tidy(a) == spaces.tidy(b) }

// Only for telling apart the doubles in an older list, which was saved when spaces made names
// differ.
pub fn same_but_for_capitals(a: Str, b: Str) -> Bool { without_capitals(a) == without_capitals(b) }

// Where the name is among these. Of an older list's doubles, it's the one with the same spaces, or
// else the first.
pub fn find_name(names: [Text], name: Str) -> Int? {
  claim (result is none) == not names.any(it => mean_the_same(it, name))
  claim if result is some(at) { 0 <= at < names.size and mean_the_same(names[at], name) }

  // An import calls this for every row, so the name's side of each comparison is worked out once.
  (meaning, lettering) = (meaning_of(name), without_capitals(name))
  var first: Int? = none
  for at, it in names {
    if first is none and meaning_of(it) == meaning { first = at }
    if first is not none and without_capitals(it) == lettering { return at }
  }

  first
}

inline fn meaning_of(text: Str) -> Text { spaces.tidy(without_capitals(text)) }

inline fn without_capitals(text: Str) -> Text { unicode.name_key(text) }
