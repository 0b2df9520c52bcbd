// The byte-order marks that an editor may put before a text. They're looked for in its *opening*,
// which is its first bytes, as many as the longest mark has.
pub const opening_size = 3

// The mark of UTF-8, or either of UTF-16's.
pub fn begins_with_mark(opening: [u8]) -> Bool {
  opening is [0xef, 0xbb, 0xbf] | [0xff, 0xfe, ..] | [0xfe, 0xff, ..]
}

// These two bytes can't begin a piece, but only the next one can tell a mark from a bad word.
pub fn is_unfinished_mark(opening: [u8]) -> Bool { opening is [0xef, 0xbb] }
