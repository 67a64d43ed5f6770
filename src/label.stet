// What a puzzle has besides its picture.
import ./picture { side }

pub const max_name_size = 64

const name_characters =
  ascii_set_where(c => c is 'a'..='z' | 'A'..='Z' | '0'..='9' | '-' | '_' | '.')

pub type Name = Text
  where 1 <= it.size <= max_name_size and it.bytes.all(c => name_characters.has(c))

type Extent = u8 where 1 <= it <= side

// The puzzle's grid is at the top left of its picture, and the rest of that is paper.
pub data Label { name: Name, width: Extent, height: Extent }
