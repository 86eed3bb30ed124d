// The lines of a list of files. find ends each with LF or NUL, and prints a name's own CR or LF as
// it is. A list that was saved on Windows ends them all with CR LF. So in a list that has both, a
// CR before an LF could end either the name or the line.
import io

const byte_order_mark = "\u{feff}"

pub table ListError | message: Str {
  has_null          | "the catalog holds a NUL byte: give --null if its lines end in one"
  cut_short         | "the catalog's last line doesn't end in a NUL byte"
}

// `line` is the first whose ending differs from those before it.
pub data MixedEndings { line: Int }

pub fn MixedEndings.message(self) -> Text {
  "line {@line} of the catalog: some lines end in CR LF and others in LF alone: "
    + "end them all alike, or use --null to list a name that ends in CR"
}

pub fn each_line<E>(
  take input: io.Reader,
  ends_in_null: Bool,
  handle: fn([u8]) fails E | io.Error,
) {
  _ = input.fill(byte_order_mark.size)
  if input.buffered().starts_with(byte_order_mark) { input.skip(byte_order_mark.size) }
  if ends_in_null { each_null_line(input, handle) } else { each_text_line(input, handle) }
}

fn each_null_line<E>(take input: io.Reader, handle: fn([u8]) fails E | io.Error) {
  loop {
    start = input.position()
    line = input.read_until(0) else return
    if input.position() == start + line.size { fail ListError.cut_short }
    handle(line)
  }
}

fn each_text_line<E>(take input: io.Reader, handle: fn([u8]) fails E | io.Error) {
  var list = TextList { input }
  while list.next_line() is some(line) {
    handle(line) catch e {
      // A NUL or another ending further on means that the lines can't be trusted, so say that.
      while list.next_line() is not none {}
      fail e
    }
  }
}

type Ending = lf | cr_lf

type TextList {
  input: io.Reader,
  lines_read: Int = 0,
  ending: Ending? = none,  // That of every line so far that isn't empty.
}

// Returns the next line without its ending. The last one may not have any.
fn TextList.next_line(edit self) -> List<u8>? {
  end = find_line_feed(edit @input) else return @input.read_until('\n')
  var line = copy @input.buffered()[..end]
  @input.skip(end + 1)
  @lines_read += 1

  ending: Ending = if line.last() == '\r' { :cr_lf } else { :lf }
  if ending == :cr_lf { line.truncate(line.size - 1) }
  if line.is_empty() { return line }
  if @ending is some(usual) and usual != ending {
    while @input.next() is some(bytes) { refuse_null(bytes) }
    fail MixedEndings { line: @lines_read }
  }

  @ending = ending
  line
}

// Buffers the input as far as its next LF. A NUL is refused as soon as it's seen, since a list of
// lines that end in NUL may be huge and have no LF at all.
fn find_line_feed(edit input: io.Reader) -> Int? {
  var at = 0
  while input.fill(at + 1) > at {
    (piece, rest) = input.buffered()[at..].cut('\n')
    refuse_null(piece)
    at += piece.size
    if rest is not none { return at }
  }

  none
}

fn refuse_null(bytes: [u8]) {
  if bytes.has(0) { fail ListError.has_null }
}
