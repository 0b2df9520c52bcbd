// What the tests of several modules share.
import ./layout { Layout }

// For links that are known to name each block once.
pub fn layout_of(links: [u32]) -> Layout { Layout.of(links) else panic("not a layout") }
