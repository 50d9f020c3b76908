// Which characters a holder, or a name in the plan, may have.
pub module

// Whether the text will do as a name: it has no space of any kind, and no control character or
// invisible one.
pub fn is_word(text: Str) -> Bool {
  not text.is_empty()
    and not text.chars.any(
      char => char.is_space() or char.is_unsafe_to_print() or is_invisible(char)
    )
}

// Unicode's default-ignorable characters.
table is_invisible(char: Char) -> Bool {
  '\u{ad}'                  => true  // soft hyphen
  '\u{34f}'                 => true  // combining grapheme joiner
  '\u{61c}'                 => true  // Arabic letter mark
  '\u{115f}'..='\u{1160}'   => true  // Hangul fillers
  '\u{17b4}'..='\u{17b5}'   => true  // Khmer inherent vowels
  '\u{180b}'..='\u{180f}'   => true  // Mongolian selectors and vowel separator
  '\u{200b}'..='\u{200f}'   => true  // zero-width space, joiners and direction marks
  '\u{202a}'..='\u{202e}'   => true  // direction controls
  '\u{2060}'..='\u{206f}'   => true  // word joiner, invisible operators and format controls
  '\u{3164}'                => true  // Hangul filler
  '\u{fe00}'..='\u{fe0f}'   => true  // variation selectors
  '\u{feff}'                => true  // zero-width no-break space
  '\u{ffa0}'                => true  // halfwidth Hangul filler
  '\u{fff0}'..='\u{fff8}'   => true  // reserved
  '\u{1bca0}'..='\u{1bca3}' => true  // shorthand format controls
  '\u{1d173}'..='\u{1d17a}' => true  // musical format controls
  '\u{e0000}'..='\u{e0fff}' => true  // tags and more variation selectors
  else                      => false
}
