// The texts that callers choose, with their limits.

const key_bytes = ascii_set("abcdefghijklmnopqrstuvwxyz0123456789.-_")

// A key goes into a path as it is, so it can't be "." or "..", and has only one spelling.
fn is_key(text: Str) -> Bool {
  1 <= text.size <= 64 and not text.starts_with(".") and text.bytes.all(byte => key_bytes.has(byte))
}

pub type Slug = Text
  where is_key(it), "must be 1 to 64 of a-z, 0-9, '-', '_' and '.', and can't begin with '.'"

pub type Title = Text
  where not it.is_blank() and it.char_count() <= 300, "must be 1 to 300 characters"

pub type Address = Text
  where it.size <= 2000 and (it.starts_with("https://") or it.starts_with("http://")),
    "must be an http or https address of at most 2000 bytes"

pub type Note = Text where it.char_count() <= 2000, "must be at most 2000 characters"

expect ["1.4.3", "main-menu", "a".repeat(64)].all(text => is_key(text))
expect not ["", "..", "Menu", "a/b", "plată", "a".repeat(65)].any(text => is_key(text))
