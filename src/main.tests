// Runs the real main on a simulated machine, for the tests in commands/, which has a file for each
// subject.

import server/scenarios { CommandResult, read_file_bytes }
import ./samples { television }

pub fn with_tool(scene: fn()) {
  scenarios.run(main, autostart: false, files: [("tv.graph", television)], scene)
}

pub fn prints(lines: Str) -> CommandResult { CommandResult { stdout: "{lines}\n" } }

pub fn refuses(message: Str) -> CommandResult {
  CommandResult { exit_code: 1, stderr: "objimage: {message}\n" }
}

// The bytes of an image that has to be there.
pub fn baked_file(name: Str) -> List<u8> { read_file_bytes(name) else panic("it was baked") }
