// What a board's or an overlay's file says.

pub table Kind | plural: Str | heading: Str {
  board        | "boards"    | "Boards"
  overlay      | "overlays"  | "Overlays"
}

pub const max_name_size = 64

// The name of a board, an overlay, a label or a pin group. It's in lower case, so that two
// spellings of one pin group can't pass for two groups.
pub type Name = Text where is_name(it)

pub fn is_name(text: Str) -> Bool {
  1 <= text.size <= max_name_size
    and text[0] is 'a'..='z' | '0'..='9'
    and text.bytes.all(byte => byte is 'a'..='z' | '0'..='9' | '_' | '-' | '.')
}

expect is_name("i2c1") and is_name("3v3") and is_name("pi-4_rev1.2") and is_name("a".repeat(64))
expect not is_name(each("", "I2C1", "..", "-a", "a/b", "a b", "é", "a".repeat(65)))

pub data Description {
  title: Text = "",
  labels: Set<Name> = Set(),
  pin_groups: Set<Name> = Set(),  // the ones that it claims
  references: Set<Name> = Set(),  // the labels that it expects to find
}
