// Which names are one farmer's.
import unicode

// Two names have the same key if they differ only in capitals, in spacing, or in characters that
// can't be seen, such as the direction marks that come with a pasted name.
pub fn key(name: Str) -> Text {
  // Most names are this plain, and correcting one looks at all of a season's several times.
  if name.bytes.all(byte => byte is ' '..='~') and not name.contains("  ") {
    return name.trim().lower_ascii()
  }

  key_of_any(name)
}

// `key`, for claims. To a proof, this is none if the call doesn't return, which lets a spec
// function or a sum use it.
pub fn key_of(name: Str) -> Text? { key(name) }

fn key_of_any(name: Str) -> Text {
  visible = unicode.split_where(name, char => unicode.is_default_ignorable(char)).join("")
  unicode.name_key(unicode.words(visible).join(" "))
}
