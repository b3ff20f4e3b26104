// # Kinds
// The first byte of an encoded value says what kind it is, so it can be read without its type.

pub const record: u8 = 'r'
pub const entry: u8 = 'e'
pub const boolean: u8 = 'b'
pub const integer: u8 = 'i'
pub const text: u8 = 't'
pub const list: u8 = 'l'
pub const case: u8 = 'c'
pub const set: u8 = 's'
pub const map: u8 = 'm'
