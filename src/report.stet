// What the commands say about an image and its pages.

import ./image { Image }

pub fn image_summary(image: Image) -> Text {
  objects = image.symbols.size.with_noun("object", "objects")
  pages = image.page_count().with_noun("page", "pages")
  chained = image.chain_starts.count(first => first is not none)
  "{objects} in {pages} of {image.page_size} bytes, {chained} with pointers"
}
