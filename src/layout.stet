// Fits names into the columns of a screen or a paper, and tiny amounts into one line.
import unicode
import unicode/wrapping

pub const min_name_width = 12
const min_name_end_width = 5

// Leaves room for the figures on a screen of 80 columns.
const name_columns = 28.0

// A name that's too long is cut in its middle, since its end may be all that tells two farmers
// apart.
pub fn fit_name(name: Str, width: Int) -> Text {
  if unicode.display_width(name) <= width { return unicode.pad_end(name, width) }

  // A wide letter can't be split, so the end may take a column more.
  var end_at = name.size
  while unicode.display_width(name[end_at..]) < max((width - 1) / 2, min_name_end_width) {
    end_at = unicode.grapheme_start(name, end_at - 1)
  }

  end = name[end_at..]
  unicode.fit(unicode.truncate(name, width - unicode.display_width(end)) + end, width)
}

// A long name in the first column goes on below, since its end may be all that tells two farmers
// apart.
pub fn wrap_names(rows: [List<Text>]) -> List<List<Text>> {
  var wrapped = List<List<Text>>()
  for row in rows {
    pieces = wrapping.at_spaces(row[0], name_columns, word => F64(unicode.display_width(word)))
    wrapped.push([pieces[0]] + row[1..])
    for piece in pieces[1..] { wrapped.push(["  {piece}"]) }
  }

  wrapped
}

// Returns the items that get a line each, and the tiny ones that share one. It takes two to share.
pub fn set_tiny_apart<T: Copy>(items: [T], is_tiny: fn(T) -> Bool) -> (List<T>, List<T>) {
  tiny = items.filter(item => is_tiny(item))
  if tiny.size < 2 { return (items, []) }
  (items.filter(item => not is_tiny(item)), tiny)
}
