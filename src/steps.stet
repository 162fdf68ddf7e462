// What a simulated program does with an image once it's loaded.

import cli
import ./loader { Loader }
import ./readback

pub type Step =
  | read(Text)   // read an object
  | write(Text)  // write to an object
  | walk(Text)   // read an object, and all that its pointers lead to
  | page(Size)   // read a page, counting from 0
  | all_pages    // read every page

pub Step is cli.Cli {
  read as "--read NAME",
  write as "--write NAME",
  walk as "--walk NAME",
  page as "--page N",
  all_pages as "--all"
}

pub type BadStep = no_object(Text) | no_page(Size) | read_only(Text)

pub BadStep is Shown {
  fn text(self) -> Text {
    match self {
      :no_object(name) => "the image has no object named {name}"
      :no_page(number) => "the image has no page {number}"
      :read_only(name) => "object {name} is read-only"
    }
  }
}

pub fn run(edit loader: Loader, step: Step) {
  match step {
    :read(name) => loader.touch_object(find(loader, name))
    :write(name) => {
      index = find(loader, name)
      if not loader.image.symbols[index].is_writable { fail BadStep.read_only(name) }
      (first, last) = loader.image.pages_of(index)
      for number in first..=last { loader.touch_to_write(number) }
    }
    :walk(name) => readback.walk(edit loader, find(loader, name))
    :page(number) => {
      if number >= loader.pages.size { fail BadStep.no_page(number) }
      loader.touch(number)
    }
    :all_pages => for number in 0..loader.pages.size { loader.touch(number) }
  }
}

fn find(loader: Loader, name: Str) -> Size {
  loader.image.symbols.find_where(symbol => symbol.name == name) else fail BadStep.no_object(name)
}
