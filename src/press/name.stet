const name_bytes = ascii_set_where(c => c is 'a'..='z' | 'A'..='Z' | '0'..='9' | '-' | '_' | '.')

// What a page or a folding table is called. It can go in a URL or a file name as it is.
pub type Name = Text
  where is_name(it),
    "must have 1 to 64 letters, digits, dots, hyphens or underscores, and not begin with a dot"

fn is_name(text: Str) -> Bool {
  1 <= text.size <= 64 and not text.starts_with(".") and text.bytes.all(c => name_bytes.has(c))
}

expect is_name("ch01-p003.pdf") and is_name("a".repeat(64))
expect ["", "..", "a/b", "a b", "a".repeat(65)[..]].all(text => not is_name(text))
