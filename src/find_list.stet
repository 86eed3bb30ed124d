// Reads a list of files. find ends each line with LF or NUL, and prints a name's own CR or LF as it
// is. A list that was saved on Windows ends them all with CR LF. So in a list that has both, a CR
// before an LF could end either the name or the line.
import io
import ./catalog { Catalog }
import ./path_reader { LineError, PathReader }

const byte_order_mark = "\u{feff}"

pub type ListError =
  | has_null
  | mixed_endings(line: Int)  // The first line whose ending differs from those before it.
  | bad_line(line: Int, LineError)
  | cut_short
  | empty

pub fn ListError.message(self) -> Text {
  match self {
    :has_null => "the catalog holds a NUL byte: give --null if its lines end in one"
    :mixed_endings(line) => about_line(
      line,
      "some lines end in CR LF and others in LF alone: "
        + "end them all alike, or use --null to list a name that ends in CR",
    )
    :bad_line(line, error) => about_line(line, error.message)
    :cut_short => "the catalog's last line doesn't end in a NUL byte"
    :empty => "the catalog is empty"
  }
}

fn about_line(line: Int, message: Str) -> Text { "line {line} of the catalog: {message}" }

type Ending = lf | cr_lf | null | missing

// `text` leaves out the ending. Only the last line's can be missing.
type Line { text: List<u8>, ending: Ending }

// If lines end in NUL, the first error is the one that's reported. Otherwise a NUL anywhere comes
// first, then mixed endings, and only then the first bad line, since either of the others means
// that the list wasn't cut into the right lines.
pub fn read_catalog(take input: io.Reader, ends_in_null: Bool) -> Catalog {
  _ = input.fill(byte_order_mark.size)
  if input.buffered().starts_with(byte_order_mark) { input.skip(byte_order_mark.size) }

  var paths = PathReader(), line_number = 0
  var usual_ending: Ending = :missing, bad_line: ListError? = none
  while next_line(edit input, ends_in_null) is some(line) {
    line_number += 1
    if line.text.is_empty() { continue }
    if usual_ending == :missing { usual_ending = line.ending }
    if line.ending != usual_ending and line.ending != :missing {
      while input.next() is some(bytes) { refuse_null(bytes) }
      fail ListError.mixed_endings(line_number)
    }

    if bad_line is not none { continue }
    paths.add_line(line.text) catch error {
      bad_line = :bad_line(line_number, error)
      if ends_in_null { break }
    }
  }

  if bad_line is some(error) { fail error }
  paths.finish() else fail ListError.empty
}

inline fn next_line(edit input: io.Reader, ends_in_null: Bool) -> Line? {
  if ends_in_null { next_null_line(edit input) } else { next_text_line(edit input) }
}

inline fn next_null_line(edit input: io.Reader) -> Line? {
  start = input.position()
  text = try input.read_until(0)
  if input.position() == start + text.size { fail ListError.cut_short }
  Line { text, ending: :null }
}

inline fn next_text_line(edit input: io.Reader) -> Line? {
  end = find_line_feed(edit input)
    else return Line { text: try input.read_until('\n'), ending: :missing }
  var text = copy input.buffered()[..end]
  input.skip(end + 1)
  if text.last() != '\r' { return Line { text, ending: :lf } }
  text.truncate(text.size - 1)
  Line { text, ending: :cr_lf }
}

// Buffers the input as far as its next LF. A NUL is refused as soon as it's seen, since a list of
// lines that end in NUL may be huge and have no LF at all.
fn find_line_feed(edit input: io.Reader) -> Int? {
  var at = 0
  while input.fill(at + 1) > at {
    (piece, rest) = input.buffered()[at..].cut('\n')
    refuse_null(piece)
    at += piece.size
    if rest is not none { return at }
  }

  none
}

fn refuse_null(bytes: [u8]) {
  if bytes.has(0) { fail ListError.has_null }
}
