// The lines of a list of files. find ends each with LF, and prints a name's own CR as it is. A list
// that was saved on Windows ends them all with CR LF.
import io

const byte_order_mark = "\u{feff}"

pub fn each_line<E>(take input: io.Reader, handle: fn([u8]) fails E | io.Error) {
  if not has_bare_line_feed(edit input) { return input.each_line(f: handle) }

  if input.buffered().starts_with(byte_order_mark) { input.skip(byte_order_mark.size) }
  while input.read_until('\n') is some(line) { handle(line) }
}

// Looks ahead for a line that isn't empty and ends in LF alone. In find's lists, that's the first.
fn has_bare_line_feed(edit input: io.Reader) -> Bool {
  var at = 1
  while input.fill(at + 1) > at {
    bytes = input.buffered()
    if bytes[at] == '\n' and bytes[at - 1] is not '\r' | '\n' { return true }
    at += 1
  }

  false
}
