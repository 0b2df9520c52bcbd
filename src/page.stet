// A buffer for part of some long output, which can be used again without being cleared.

// The text is the first `size` of the bytes, and the rest is room to write in.
pub type Page { bytes: List<u8> = [], size: Size = 0 }

pub fn Page.new() -> Page { Page {} }

pub fn Page.text(self) -> [u8] { @bytes[..@size] }

pub fn Page.clear(edit self) { @size = 0 }

// `write` is given this much room, and returns how much of it is text.
pub inline fn Page.write(edit self, room: Size, write: fn(edit [u8]) -> Size) {
  @bytes.grow_to(@size + room, 0)
  @size += write(edit @bytes[@size..][..room])
}

pub fn Page.add(edit self, text: [u8]) {
  @write(text.size, (edit out) => {
    out.copy_from(text)
    text.size
  })
}

// Makes a new page big enough for about this much, so that growing leaves no old copies behind.
pub fn Page.reserve(edit self, room: Size) {
  if @bytes.size == 0 { @bytes.reserve_exact(room + room / 16) }
}
