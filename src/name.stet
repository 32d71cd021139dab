// The names of components and services.

const name_bytes = ascii_set("abcdefghijklmnopqrstuvwxyz0123456789-_")

// A name has only one spelling, so that "DB" and "db" can't pass for independent components.
pub type Name = Text
  where 1 <= it.size <= 64 and it.bytes.all(byte => name_bytes.has(byte)),
    "must be 1 to 64 lower-case letters, digits, hyphens or underscores"

expect Name.of("db-1_east") is not none
expect Name.of(each("", "DB", "db ", "a/b", "..", "dβ")) is none
