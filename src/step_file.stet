// Reads steps from their text form, which README.md describes.

must not panic

import ./lines { Line, Mistake, mistake_at, parse_name, parse_number }
import ./reach { Depth, unlimited }
import ./startup { are_object_steps }
import ./steps { Action, Source, Step }

pub table Problem | message: Str {
  bad_step        | "expected `read NAME`, `write NAME`, `walk NAME` or `walk NAME DEPTH`"
  bad_depth       | "a depth is an unsigned 64-bit number"
}

pub Problem is Shown {
  fn text(self) -> Text { @message }
}

pub data MalformedLine { file: Text, mistake: Mistake }

pub MalformedLine is Shown {
  fn text(self) -> Text { "{quoted_line(@file)}: {@mistake}" }
}

pub data NoSteps { file: Text }

pub NoSteps is Shown {
  fn text(self) -> Text { "{quoted_line(@file)}: the file has no steps" }
}

// `file` is the name that messages give the input.
pub fn parse(file: Str, input: [u8]) -> List<Step> {
  claim terminates
  claim if succeeds { result.size > 0 and are_object_steps(result) }

  found = parse_lines(file, input) catch mistake { fail MalformedLine { file, mistake } }

  // This is what a generator leaves if it fails before it prints anything.
  if found.is_empty() { fail NoSteps { file } }
  found
}

fn parse_lines(file: Str, input: [u8]) -> List<Step> {
  claim terminates
  claim if succeeds { are_object_steps(result) }

  var reader = lines.Reader(input), found = List<Step>()
  while reader.next() is some(line) {
    decreases reader.bytes_left()

    parsed = parse_action(line) catch problem { fail mistake_at(line.number, problem) }
    if parsed is some(action) {
      found.push(Step { action, source: Source { file, line_number: line.number } })
    }
  }

  found
}

// Returns none for a line that has only blanks or a comment.
fn parse_action(line: Line) -> Action? {
  match (line.keyword, line.value.words().list()) {
    ("", _) => none
    ("read", [name]) => :read(parse_name(name))
    ("write", [name]) => :write(parse_name(name))
    ("walk", [name]) => :walk(parse_name(name), unlimited)
    ("walk", [word, digits]) => {
      name = parse_name(word)
      depth = parse_depth(digits)

      // They'd differ on a damaged image, where a walk checks more than a read does.
      if depth == 0 { :read(name) } else { :walk(name, depth) }
    }
    else => fail Problem.bad_step
  }
}

// A depth that's greater than any route's length is no limit at all.
fn parse_depth(digits: Str) -> Depth {
  Depth.of(parse_number(digits) else fail Problem.bad_depth) else unlimited
}
