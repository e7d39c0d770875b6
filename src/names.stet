// The name of a line, a family, a bundle or a feature, as an input gives it. Names are
// compared exactly and printed as they are, so padding and control characters are refused.
import unicode

pub type Name = Text where is_name(it), "can't be blank, padded or hold control characters"

pub fn is_name(text: Str) -> Bool {
  not text.is_empty()
    and unicode.trim(text) == text
    and not text.chars.any(char => char.is_unsafe_to_print() or char is '\t' | '\n')
}

// Outside printable ASCII, two names can look the same, and one line would be taken for two.
pub type LineName = Name where it.bytes.all(byte => byte is ' '..='~'), "must be printable ASCII"

expect is_name(each("voice", "+44 7700 900001", "Müller, A"))
expect not is_name(each("", " ", "voice ", "\u{a0}voice", "a\nb", "a\rb", "a\tb", "a\u{1b}[2J"))
