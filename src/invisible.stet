// Characters that can't be seen, which text that's pasted from a web page often has.
import unicode

// Leaves out each zero-width space, word joiner and byte-order mark. The other invisible characters
// are kept, as they can change how a word or an emoji looks.
pub fn without_ignored(text: Str) -> Text {
  text.replace("\u{200b}", "").replace("\u{2060}", "").replace("\u{feff}", "")
}

const blank_braille = '\u{2800}'

// Says whether there's nothing to see in the text. `is_blank` misses some, such as a soft hyphen.
pub fn looks_empty(text: Str) -> Bool {
  (_, seen) = unicode.split_prefix_where(text, c => {
    c.is_space()
      or unicode.is_default_ignorable(c)
      or unicode.category(c) is :format
      or c == blank_braille
  })

  seen.is_empty()
}
