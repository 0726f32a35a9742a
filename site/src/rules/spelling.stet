// The three ways to compare names and units, and when each applies.
import unicode
import ./spaces

// The usual way, which ignores both capitals and spaces. It says whether a name is taken, which
// item or supplier a row names, and whether a row gives its item's unit.
pub fn mean_the_same(a: Str, b: Str) -> Bool { meaning_of(a) == meaning_of(b) }

fn meaning_of(text: Str) -> Text { spaces.tidy(unicode.name_key(text)) }

// For asking whether text has changed to the eye, since capitals can be seen and spaces often
// can't. It applies to an awaited unit, to a name that another tab may have changed, and to a row's
// cells under a repeated heading.
pub fn same_but_for_spaces(a: Str, b: Str) -> Bool { spaces.tidy(a) == spaces.tidy(b) }

// Only for telling apart the doubles in an older list, which was saved when spaces made names
// differ.
pub fn same_but_for_capitals(a: Str, b: Str) -> Bool { unicode.name_key(a) == unicode.name_key(b) }

// Where the name is among these. Of an older list's doubles, it's the one with the same spaces, or
// else the first.
pub fn find_name(names: [Text], name: Str) -> Int? {
  claim (result is none) == not names.any(it => mean_the_same(it, name))
  claim if result is some(at) { 0 <= at < names.size and mean_the_same(names[at], name) }

  // This is `mean_the_same` with one side worked out once, since an import calls it for every row.
  wanted = meaning_of(name)
  var found: Int? = none
  for at, it in names {
    if meaning_of(it) != wanted { continue }
    if same_but_for_capitals(it, name) { return at }
    if found is none { found = at }
  }

  found
}
