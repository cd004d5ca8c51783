// The texts that people choose. None is meant for a secret.

// Names one thing in a register, in paths and in other records, as in "maria-phone".
pub type Key = Text where is_key(it), "must have 1 to 40 lower-case letters, digits or hyphens"

pub type Name = Text where is_line(it, 100), "must be one line of 1 to 100 characters"

pub type Note = Text where is_line(it, 200), "must be one line of 1 to 200 characters"

fn is_key(text: Str) -> Bool {
  1 <= text.size <= 40 and text.bytes.all(byte => byte is 'a'..='z' | '0'..='9' | '-')
}

// These texts are printed in plans, where a line break could pass for another step.
fn is_line(text: Str, max_chars: Int) -> Bool {
  text.char_count() <= max_chars
    and text.chars.any(char => not char.is_space())
    and text.chars.all(char => not char.is_unsafe_to_print() and char is not '\n' | '\t')
}

expect is_key("maria-phone-2") and is_key("a".repeat(40))
expect not is_key(each("", "Phone", "a b", "a/b", "a,b", "é", "a".repeat(41)))
expect is_line("María's phone", 13)
expect not is_line(each("", " ", "a\nb", "a\rb", "a\tb", "a\u{1b}", "a\u{2028}b", "four"), 3)
