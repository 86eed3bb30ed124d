// The lines of a list of files. find ends each with LF or NUL, and prints a name's own CR or LF as
// it is. A list that was saved on Windows ends them all with CR LF.
import io

const byte_order_mark = "\u{feff}"

pub table ListError | message: Str {
  has_null          | "the catalog holds a NUL byte: give --null if its lines end in one"
  cut_short         | "the catalog's last line doesn't end in a NUL byte"
}

pub fn each_line<E>(
  take input: io.Reader,
  ends_in_null: Bool,
  handle: fn([u8]) fails E | io.Error,
) {
  _ = input.fill(byte_order_mark.size)
  if input.buffered().starts_with(byte_order_mark) { input.skip(byte_order_mark.size) }
  if ends_in_null { each_null_line(input, handle) } else { each_text_line(input, handle) }
}

fn each_null_line<E>(take input: io.Reader, handle: fn([u8]) fails E | io.Error) {
  loop {
    start = input.position()
    line = input.read_until(0) else return
    if input.position() == start + line.size { fail ListError.cut_short }
    handle(line)
  }
}

fn each_text_line<E>(take input: io.Reader, handle: fn([u8]) fails E | io.Error) {
  if not has_bare_line_feed(edit input) { return input.each_line(f: handle) }

  while input.read_until('\n') is some(line) {
    refuse_null(line)
    handle(line) catch e {
      // If there's a NUL further on, this was only a piece of a name, and that's the thing to say.
      while input.next() is some(bytes) { refuse_null(bytes) }
      fail e
    }
  }
}

fn refuse_null(bytes: [u8]) {
  if bytes.has(0) { fail ListError.has_null }
}

// Looks ahead for a line that isn't empty and ends in LF alone. In find's lists, that's the first.
// It refuses any NUL on the way, so a list that has no such line has no NUL.
fn has_bare_line_feed(edit input: io.Reader) -> Bool {
  var at = 0
  while input.fill(at + 1) > at {
    bytes = input.buffered()
    if bytes[at] == 0 { fail ListError.has_null }
    if bytes[at] == '\n' and at > 0 and bytes[at - 1] is not '\r' | '\n' { return true }
    at += 1
  }

  false
}
