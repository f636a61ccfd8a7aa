// What the two input files have in common: CSV with a header, and mistakes that name their line.
import csv
import unicode

pub data Row { line: Int, cells: List<Text> }

pub spec fn Row.cell(self, column: Int) -> [u8] {
  if 0 <= column < @cells.size { @cells[column].bytes } else { [] }
}

// Every row has as many cells as the header, and no cell has space around it.
pub data Sheet { header: Row, rows: List<Row> }

pub data Mistake { line: Int, message: Text }

// Two names are the same if they have the same key.
pub type Name { pub readonly typed: Text, pub readonly key: Text }
  claim @key == key_of(@typed)

pub fn Name.of(typed: Str) -> Name {
  claim result.typed == typed

  Name { typed, key: key_of(typed) }
}

pub spec fn is_same_name(one: Str, other: Str) -> Bool { key_of(one) == key_of(other) }

// Leaves out case, and what can't be seen in a spreadsheet: invisible characters, and which or how
// many spaces are between two words.
fn key_of(typed: Str) -> Text {
  var visible = ""
  for c in typed.chars {
    is_invisible = unicode.is_default_ignorable(c) or c.is_unsafe_to_print()
    if c.is_space() or not is_invisible { visible.push_char(c) }
  }

  unicode.name_key(unicode.words(visible).join(" "))
}

pub fn Sheet.parse(text: Str) -> Sheet {
  var rows = filled_rows(text)
  if rows.is_empty() { fail Mistake { line: 1, message: "the file is empty" } }

  header = rows.remove(0)
  for row in rows {
    if row.cells.size != header.cells.size {
      fail row.mistake("expected {header.cells.size} cells, but found {row.cells.size}")
    }
  }

  Sheet { header, rows }
}

// Spreadsheets often save rows of empty cells, which are left out here.
fn filled_rows(text: Str) -> List<Row> {
  lines = text.lines()
  var rows = List<Row>()
  for at, line in lines {
    row = Row.read(line, at + 1) catch csv.ParseError(e) {
      // An open quote can only run past a line break. At the very end of the file there's none, so
      // the library's own message, that the quote isn't closed, is the true one.
      has_break = at + 1 < lines.size or text.ends_with("\n")
      if e.kind == :unclosed_quote and has_break { fail runs_past(at + 1) }
      fail Mistake { line: at + 1, message: e.kind.message().text() }
    }

    if row.cells.any(cell => not cell.is_empty()) { rows.push(row) }
  }

  rows
}

fn runs_past(line: Int) -> Mistake {
  Mistake { line, message: "a quoted cell runs past the end of this line" }
}

// Each line is read alone. CSV would make one cell of all that's between two ditto marks.
fn Row.read(typed: Str, line: Int) -> Row {
  // Unlike `csv.reader`, this keeps a byte order mark, which only belongs on the first line.
  var reader = csv.reader_with_blank_lines(typed, ',')
  _ = reader.next()

  // A lone CR is a line break too, though it only gets this far in quotes.
  if typed.has('\r') { fail runs_past(line) }

  Row { line, cells: reader.row.map(cell => copy unicode.trim(cell)) }
}

pub fn Row.mistake(self, take message: Text) -> Mistake { Mistake { line: @line, message } }

// The name of each column.
pub fn Sheet.headings(self) -> List<Name> {
  claim result.map(name => name.typed) == @header.cells

  @header.cells.map(cell => Name.of(cell))
}

pub spec fn Sheet.has_heading(self, column: Int, name: Str) -> Bool {
  0 <= column < @header.cells.size and key_of(@header.cells[column]) == key_of(name)
}

// The position of the one column with this name.
pub fn Sheet.column(self, name: Str) -> Int {
  claim if succeeds { @has_heading(result, name) }

  keys = @header.cells.map(cell => key_of(cell))
  key = key_of(name)
  if keys.count(other => other == key) > 1 {
    fail @header.mistake("two columns are called \"{name}\"")
  }

  keys.find(key) else fail @header.mistake("there's no column called \"{name}\"")
}

// A column with a blank heading is blank all the way down.
pub spec fn Sheet.has_no_stray_cell(self) -> Bool {
  every row in @rows {
    every column in 0..@header.cells.size {
      if is_blank(@header.cells[column]) { column < row.cells.size and is_blank(row.cells[column]) }
    }
  }
}

fn is_blank(cell: Str) -> Bool { key_of(cell).is_empty() }

// Fails at the first cell that has something in it, though its column has no heading.
pub fn Sheet.check_headings(self) {
  claim succeeds == @has_no_stray_cell()

  is_unnamed = @header.cells.map(heading => is_blank(heading))
  for row in @rows {
    for column in 0..is_unnamed.size {
      if is_unnamed[column] and not is_blank(row.cells[column]) {
        fail row.mistake("\"{row.cells[column]}\" is in a column that has no heading")
      }
    }
  }
}

// Each row's name, from this column. Fails unless each has its own. `kind` says what the rows are.
pub fn Sheet.names(self, column: Int, kind: Str) -> List<Name> {
  claim if succeeds {
    result.size == @rows.size
      and (every i, row in @rows { result[i].typed == row.cell(column) })
      and result.all_distinct(name => name.key)
  }

  if @rows.is_empty() {
    fail @header.mistake("there are no {kind}s below the header")
  }

  var names = List<Name>(), lines = Map<Text, Int>()
  for row in @rows {
    invariant every name in names { lines.has(name.key) }

    name = Name.of(row.cells[column])
    if name.key.is_empty() { fail row.mistake("the {kind} has no name") }

    if lines.get(name.key) is some(line) {
      fail row.mistake("{kind} \"{name.typed}\" is already on line {line}")
    }

    lines[name.key] = row.line
    names.push(name)
  }

  names
}

pub fn Row.whole_number(self, column: Int, what: Str) -> Int {
  claim if succeeds { result >= 0 and @cell(column).parse_digits(10) == result }

  cell = @cells[column]
  if cell.is_empty() or not cell.bytes.all(byte => byte.is_digit()) {
    fail @mistake("{what} must be a whole number, 0 or more, but is \"{cell}\"")
  }

  cell.parse_digits(10) else fail @mistake("{what} is too large")
}
