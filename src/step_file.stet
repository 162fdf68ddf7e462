// Reads steps from their text form, which README.md describes.

must not panic

import ./graph { is_name }
import ./graph_parser { blanks, byte_order_mark, check_is_one_line, cut_line, parse_number }
import ./reach { Depth, unlimited }
import ./startup { name_objects }
import ./steps { Action, Source, Step }

pub table Problem | message: Str {
  bad_step        | "expected `read NAME`, `write NAME`, `walk NAME` or `walk NAME DEPTH`"
  bad_depth       | "a depth is an unsigned 64-bit number"
}

pub data MalformedLine { source: Source, reason: Text }

pub MalformedLine is Shown {
  fn text(self) -> Text { "{@source}: {@reason}" }
}

pub data NoSteps { file: Text }

pub NoSteps is Shown {
  fn text(self) -> Text { "{quoted_line(@file)}: the file has no steps" }
}

// `file` is the name that messages give the input.
pub fn parse(file: Str, input: [u8]) -> List<Step> {
  claim terminates
  claim if succeeds { result.size > 0 and name_objects(result) }

  var unread = input.strip_prefix(byte_order_mark) else input
  var found = List<Step>(), line_number = 0
  while not unread.is_empty() {
    (line, rest) = cut_line(unread)
    unread = rest
    line_number += 1
    source = Source { file, line_number }
    parsed = parse_line(line) catch e {
      fail MalformedLine {
        source,
        reason: match e {
          Problem(problem) => problem.message
          graph_parser.Problem(problem) => problem.message
        },
      }
    }

    if parsed is some(action) { found.push(Step { action, source }) }
  }

  // This is what a generator leaves if it fails before it prints anything.
  if found.is_empty() { fail NoSteps { file } }
  found
}

// Returns none for a line that has only blanks or a comment.
fn parse_line(bytes: [u8]) -> Action? {
  line = bytes.utf8() else fail graph_parser.Problem.not_utf8
  check_is_one_line(line)
  (keyword, rest) = line.trim().cut('#').0.cut_in(blanks)
  match (keyword, (rest else "").words().list()) {
    ("", _) => none
    ("read", [name]) => :read(parse_name(name))
    ("write", [name]) => :write(parse_name(name))
    ("walk", [name]) => :walk(parse_name(name), unlimited)
    ("walk", [word, digits]) => {
      name = parse_name(word)
      depth = parse_depth(digits)

      // They'd differ on a damaged image, where a walk checks more than a read does.
      if depth == 0 { :read(name) } else { :walk(name, depth) }
    }
    else => fail Problem.bad_step
  }
}

fn parse_name(word: Str) -> Text {
  if not is_name(word) { fail graph_parser.Problem.bad_name }
  word
}

// A depth that's greater than any route's length is no limit at all.
fn parse_depth(digits: Str) -> Depth {
  Depth.of(parse_number(digits) else fail Problem.bad_depth) else unlimited
}
