// How the command reads a list of files, and which lists it refuses.
import server/scenarios { CommandResult, run_command, write_file }
import ../assembly
import ../catalog { Catalog }
import ../comparison
import ../main { default_hardware, expect_run, printed, refused, size_source, with_tool }
import ../report
import ../workload { Workload }

const folders_run = "run size.asm --catalog - --layout folders"

// What `folders_run` should print for this tree.
fn report_on(tree: Catalog) -> CommandResult {
  workload = Workload(assembly.assemble(size_source), tree, seed: 1)
  comparisons = comparison.compare(workload, default_hardware(), [:folders])
  printed(report.report(workload, default_hardware(), comparisons))
}

fn refused_as_empty() -> CommandResult { refused("the catalog is empty") }

fn refused_for_null() -> CommandResult {
  refused("the catalog holds a NUL byte: give --null if its lines end in one")
}

fn refused_as_cut_short() -> CommandResult {
  refused("the catalog's last line doesn't end in a NUL byte")
}

fn refused_at(line: Int, reason: Str) -> CommandResult {
  refused("line {line} of the catalog: {reason}")
}

fn malformed_at(line: Int) -> CommandResult {
  refused_at(line, "expected a size, a space and a path")
}

fn padded_at(line: Int) -> CommandResult {
  refused_at(line, "the path begins with a space: don't pad sizes, or list it as './ name'")
}

fn mixed_at(line: Int) -> CommandResult {
  refused_at(
    line,
    "some lines end in CR LF and others in LF alone: "
      + "end them all alike, or use --null to list a name that ends in CR",
  )
}

// Generated lists

// What a name may have in it that a reader of lines or paths could take for something else.
table Piece | text: Str {
  letter    | "a"
  digit     | "7"
  space     | " "
  tab       | "\t"
  cr        | "\r"
  lf        | "\n"
  new_line  | "\n12 "
  dots      | ".."
  backslash | "\\"
  mark      | "\u{feff}"
}

table Ending | text: Str {
  lf         | "\n"
  cr_lf      | "\r\n"
}

data Listed { folder: u8, first: Piece, rest: List<Piece>, size: u32 }

// Returns a tree, and its lines without their endings.
fn list_tree(entries: [Listed], has_line_feeds: Bool) -> (Catalog, List<Text>) {
  var tree = Catalog(), paths: List<Text> = ["."]
  for Listed { folder, first, rest, size } in entries {
    parent = Int(folder) % paths.size
    path = "{paths[parent]}/{first.text}" + rest.first_items(2).map(piece => piece.text).join("")
    if paths.has(path) or (path.has('\n') and not has_line_feeds) { continue }
    paths.push(path)
    tree.add(u32(parent), size)
  }

  lines = List.filled_by(paths.size, at => "{tree.sizes[at]} {paths[at]}")
  (tree, lines)
}

fn mark_if(has_mark: Bool) -> Str {
  if has_mark { "\u{feff}" } else { "" }
}

// Lists that are read, and lists that are refused

test "a catalog can come from a file or from standard input" with scenarios {
  lines = "4096 .\n4096 ./a\n1000 ./a/x\n234 ./y\n"
  with_tool(() => {
    write_file("files.txt", lines)
    from_file = run_command("run size.asm --catalog files.txt")
    expect from_file.stdout.contains("Every run gave the answer 1,234,")
    expect run_command("run size.asm --catalog -", input: lines) == from_file
  })
}

test "any tree reads back from find's list, and from a Windows editor's copy of it" (
  entries: List<Listed>,
  ending: Ending,
  has_mark: Bool,
  ends_last_line: Bool,
) with scenarios {
  (tree, lines) = list_tree(entries, has_line_feeds: false)
  list =
    mark_if(has_mark) + lines.join(ending.text) + (if ends_last_line { ending.text } else { "" })

  // A name's last CR and the LF after it look like another ending.
  ended = if ends_last_line { lines.size } else { lines.size - 1 }
  expected = match lines[..ended].find_where(line => line.ends_with("\r")) {
    some(index) if ending == :lf => mixed_at(index + 1)
    else => report_on(tree)
  }

  with_tool(() => { expect run_command(folders_run, input: list) == expected })
}

test "a catalog that can't be used is refused with the reason" with scenarios {
  with_tool(() => {
    expect run_command("run size.asm --catalog x") == refused("x: no such file or folder")
    expect run_command("run size.asm --catalog -", input: "1 a\nb\n") == malformed_at(2)
    expect run_command("run size.asm --catalog - --null", input: "1 a\nb\u{0}c\u{0}")
      == malformed_at(2)
    expect run_command("run size.asm --catalog - --null", input: "1 a\n2 b\n")
      == refused_as_cut_short()
  })
}

test "the list from a find that failed is refused" with scenarios {
  expect_run(size_source, "", "", refused_as_empty())
}

test "any list of empty lines is refused, and is fine once it has the root" (
  endings: List<Ending>,
  has_mark: Bool,
  has_nulls: Bool,
) with scenarios {
  command = folders_run + (if has_nulls { " --null" } else { "" })
  list = mark_if(has_mark)
    + (if has_nulls {
      "\u{0}".repeat(endings.size)
    } else {
      endings.map(ending => ending.text).join("")
    })

  root = if has_nulls { "0 .\u{0}" } else { "0 .\r\n" }
  expected = report_on(Catalog())
  with_tool(() => {
    expect run_command(command, input: list) == refused_as_empty()
    expect run_command(command, input: list + root) == expected
  })
}

// Paths

test "a backslash and .. are only names, and so is a CR that ends the list" with scenarios {
  expected = """
    4 threads, one for each file in a catalog of 7 entries
    4 at a time, on 2 nodes with 16 slots each

    Traffic
    layout   strategy  migrations  bytes carried  fetches  writes  all bytes  cycles
    striped  migrate            3             54        0       0        102     227
    striped  fetch              0              0        3       0         96     225

    Migrating against fetching (below 1, migrating wins)
    layout   bytes  cycles
    striped   1.06    1.01

    No thread lost a cycle waiting for a slot.

    No load bounced.

    Every run gave the answer 4,122, and left the same memory.

    """
  options = "--nodes 2"
  expect_run(size_source, "5 a/x\r\n1 a/../y\r\n20 b\\z\r\n4096 a\r", options, printed(expected))
}

test "an empty directory counts as a file" with scenarios {
  with_tool(() => {
    expect run_command(folders_run, input: "4096 .\n4096 ./empty\n5 ./x\n").stdout
      .contains("the answer 4,101,")
  })
}

test "the folders above find's starting point are entries too" with scenarios {
  with_tool(() => {
    expect run_command(folders_run, input: "4096 /a/b/top\n5 /a/b/top/x\n").stdout
      .contains("a catalog of 5 entries\n")
  })
}

// Sizes

test "a list whose sizes are padded is refused, with or without --null" with scenarios {
  (ending, option) = each(("\n", ""), ("\r\n", ""), ("\u{0}", " --null"))
  list = "4096 .{ending}5    ./a{ending}70   ./b{ending}"
  with_tool(() => {
    expect run_command(folders_run + option, input: list) == padded_at(2)
  })
}

test "sizes in a column of any width give the right tree, or the first line that's in doubt" (
  entries: List<Listed>,
  width: u8,
  pads_start: Bool,
  keeps_dot: Bool,
) with scenarios {
  (tree, lines) = list_tree(entries, has_line_feeds: true)
  columns = Int(width) % 12
  var list = "", refusal: CommandResult? = none
  for index, line in lines {
    (size, some(full_path)) = line.cut(' ') else panic("each line has a path")
    path = if keeps_dot { full_path } else { full_path.trim_prefix("./") }
    column = if pads_start { size.pad_start(columns) } else { size.pad_end(columns) }
    list.add("{column} {path}\u{0}")
    if refusal is not none { continue }
    if column.starts_with(" ") {
      refusal = malformed_at(index + 1)
    } else if column != size or path.starts_with(" ") {
      refusal = padded_at(index + 1)
    }
  }

  expected = refusal else report_on(tree)
  with_tool(() => {
    expect run_command("{folders_run} --null", input: list) == expected
  })
}

test "the error for a size that's too large gives its line and the largest size" with scenarios {
  with_tool(() => {
    expect run_command(folders_run, input: "1 a\n9223372036854775808 b\n")
      == refused_at(2, "a size can be at most 9223372036854775807")
  })
}

// Line endings

test "a list that mixes line endings is refused, whichever comes first" with scenarios {
  with_tool(() => {
    expect run_command(folders_run, input: "4096 .\r\n4096 ./a\r\n5 ./a/x\r\n3 ./y\n")
      == mixed_at(4)
    expect run_command(folders_run, input: "4096 .\n4096 ./a\r\n5 ./a/x\r\n") == mixed_at(2)
  })
}

test "an empty line doesn't decide how a list's lines end" with scenarios {
  lines = each("", "\u{feff}") + each("\n", "\r\n") + "4096 ./a\r\n\n3 ./a/x\r\n\r\n\n"
  with_tool(() => {
    expect run_command("run size.asm --catalog -", input: lines).stdout.contains("the answer 3,")
  })
}

const usage_source = """
  .each file
  load r1, [r0 + size]
  load r0, [r0 + parent]
  jeq r0, 0, 5
  tally [r0 + total], r1
  jump 1
  return r1
  """

test "an empty line and a last line with no ending don't make a list mixed" with scenarios {
  expected = """
    2 threads, one for each file in a catalog of 4 entries
    2 at a time, on 2 nodes with 16 slots each

    Traffic
    layout   strategy  migrations  bytes carried  fetches  writes  all bytes  cycles
    striped  migrate            5            114        0       3        202     501
    striped  fetch              0              0        5       1        184     696

    Migrating against fetching (below 1, migrating wins)
    layout   bytes  cycles
    striped   1.10    0.72

    No thread lost a cycle waiting for a slot.

    Loads that most often send a thread straight back where it came from
    layout   load                       migrations  bounces  share
    striped  1: load r0, [r0 + parent]           3        3   100%

    Every run gave the answer 8, and left the same memory.

    """
  list = "4096 .\r\n\n4096 ./ a\r\n5 ./ a/x\r\n3 ./y"
  expect_run(usage_source, list, "--nodes 2", printed(expected))
}

test "a last line with no ending is taken as it is, even if it ends in a carriage return"
    with scenarios {
  lines = "1 a" + each("\n", "\r\n") + "2 a\r"
  with_tool(() => {
    expect run_command(folders_run, input: lines).stdout.contains("the answer 3,")
  })
}

// Each entry is inside the one before it, so an ending that's left in a name changes the tree.
data Row { content: Content, ending: Ending }
type Content = empty | entry | malformed

fn expect_rows(rows: [Row], has_mark: Bool, ends_last_line: Bool) {
  var list: Text = mark_if(has_mark), tree = Catalog(), endings = List<(Int, Ending)>()
  for index, Row { content, ending } in rows {
    if content == :entry {
      list.add("{index} ." + "/a".repeat(tree.count()))
      tree.add(u32(tree.count() - 1), index)
    }

    if content == :malformed { list.add("x") }
    if index + 1 < rows.size or ends_last_line {
      list.add(ending.text)
      if content != :empty { endings.push((index + 1, ending)) }
    }
  }

  expected = if endings.first_where(line => line.1 != endings[0].1) is some((line, _)) {
    mixed_at(line)
  } else if rows.find_where(row => row.content == :malformed) is some(index) {
    malformed_at(index + 1)
  } else if tree.count() == 1 {
    refused_as_empty()
  } else {
    report_on(tree)
  }

  expect run_command(folders_run, input: list) == expected
  expect run_command(folders_run, input: "{list}\u{0}") == refused_for_null()
}

test "however each line ends, no ending is read as part of a name" (
  rows: List<Row>,
  usual: Ending,
  has_mark: Bool,
  ends_last_line: Bool,
) with scenarios {
  sound = rows.filter(row => row.content != :malformed)
  alike = sound.map(row => if row.content == :empty { row } else { Row { ..row, ending: usual } })
  with_tool(() => {
    for list in [sound, alike, rows] { expect_rows(list, has_mark, ends_last_line) }
  })
}

// Lines that end in NUL

// A shell script that was saved with CR LF makes such names, and so does a Mac's folder icon.
test "a name that ends in a carriage return needs --null, and then keeps it" with scenarios {
  (lines, line) =
    each(("4096 .\n4096 ./build\r\n3 ./build\r/a\n", 2), ("4096 .\n1 ./Icon\n2 ./Icon\r\n", 3))
  with_tool(() => {
    expect run_command(folders_run, input: lines) == mixed_at(line)
    report = run_command("{folders_run} --null", input: lines.replace("\n", "\u{0}")).stdout
    expect report.contains("a catalog of 3 entries\n") and report.contains("the answer 3,")
  })
}

const null_list = "4096 .\u{0}3 ./Chapter\n12 notes\u{0}5 ./Icon\u{0}7 ./Icon\r\u{0}"

test "with --null, a name may hold a line feed or a carriage return" with scenarios {
  expected = """
    3 threads, one for each file in a catalog of 4 entries
    3 at a time, on 2 nodes with 16 slots each

    Traffic
    layout   strategy  migrations  bytes carried  fetches  writes  all bytes  cycles
    striped  migrate            3             54        0       0        102     227
    striped  fetch              0              0        3       0         96     225

    Migrating against fetching (below 1, migrating wins)
    layout   bytes  cycles
    striped   1.06    1.01

    No thread lost a cycle waiting for a slot.

    No load bounced.

    Every run gave the answer 15, and left the same memory.

    """
  expect_run(size_source, null_list, "--nodes 2 --null", printed(expected))
}

test "without --null, a name that holds a line feed can be read as two files" with scenarios {
  with_tool(() => {
    expect run_command(folders_run, input: "1 Chapter\n12 notes\n").stdout.starts_with("2 threads,")
  })
}

test "without --null, find's list of lines that end in NUL is refused" with scenarios {
  expect_run(size_source, null_list, "--nodes 2", refused_for_null())
}

test "with --null, any tree reads back whatever its names, and no line is read in part" (
  entries: List<Listed>,
  has_mark: Bool,
  bytes_lost: u8,
) with scenarios {
  (tree, lines) = list_tree(entries, has_line_feeds: true)
  list = mark_if(has_mark) + lines.join("\u{0}") + "\u{0}"
  cut = list.first_bytes(list.size - 1 - Int(bytes_lost) % 3)
  expected = report_on(tree)
  with_tool(() => {
    expect run_command("{folders_run} --null", input: list) == expected
    expect run_command("{folders_run} --null", input: "{list}\u{0}") == expected
    expect run_command("{folders_run} --null", input: cut) == refused_as_cut_short()
  })
}

test "with --null, a bad line is reported ahead of a last line that's cut short" with scenarios {
  expect_run(size_source, "1 a\u{0}\u{0}b\u{0}2 c", "--null", malformed_at(3))
}

test "without --null, any list that holds a NUL is refused for that, whatever else is wrong" (
  entries: List<Listed>,
  ending: Ending,
  before: List<Piece>,
  after: List<Piece>,
) with scenarios {
  (_, lines) = list_tree(entries, has_line_feeds: true)
  list = lines.join(ending.text)
    + before.map(piece => piece.text).join("")
    + "\u{0}"
    + after.map(piece => piece.text).join("")
  with_tool(() => {
    expect run_command(folders_run, input: list) == refused_for_null()
  })
}
