// The sizes that an image is measured in. Their limits come from the widths of its stored fields.

pub const pointer_size = 8
pub const min_page_size = 64
pub const max_page_size = 1 << 16
pub const max_image_size = 1 << 32

pub type PageSize = Int
  where min_page_size <= it <= max_page_size and it.is_power_of_two(),
    "must be a power of two from 64 to 65536"

pub type Alignment = Int where 1 <= it <= max_page_size and it.is_power_of_two()

// A count of bytes from the start of an image, or of an object.
pub type Offset = Int where 0 <= it < max_image_size

// Pointers are aligned, so a page is a row of slots that can each hold one.
pub type Slot = Int where 0 <= it < max_page_size / pointer_size

pub type ObjectSize = Int where 1 <= it <= max_image_size
pub type ImageSize = Int where 0 <= it <= max_image_size
