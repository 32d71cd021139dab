// The reason that a reviewer gives for a ruling, a handback or a reinstatement.
import unicode

// What's saved. Older reasons may be only punctuation, or invisible, so this can't be narrowed.
pub type Reason = Text
  where it.size <= 4_000 and not unicode.trim(it).is_empty(),
    "must be 1 to 4,000 bytes, and not blank"

// What a reviewer may send.
pub type NewReason = Reason
  where it.chars.any(char => is_letter_or_digit(char)), "must have a letter or a digit"

// Unicode counts Hangul's fillers as letters, though they show nothing.
fn is_letter_or_digit(char: Char) -> Bool {
  (unicode.is_letter(char) or unicode.is_digit(char)) and not unicode.is_default_ignorable(char)
}
