// Reads the CSV forms of the price file and the action feed.

import csv
import time { Date }
import unicode
import ./days { Close, CorporateAction }
import ./due_actions { DatedAction }
import ./last_closes { DatedClose }
import ./prices { Price, Shares }
import ./references { Action, Split }

// One bad row fails the whole file, since skipping it could leave a close unadjusted.
pub data BadLine { line: Int, reason: Text }

// A symbol with a hidden character looks right, but its action would never meet its close.
type Symbol = FilledText where it.chars.all(is_visible), "has a hidden or unprintable character"
type FilledText = Text where not it.is_empty(), "can't be blank"

// The plain space counts, as in "BRK B".
fn is_visible(char: Char) -> Bool {
  unicode.is_printable(char) and not unicode.is_default_ignorable(char)
}

data CloseRow { symbol: Symbol, close: Price? }
CloseRow is csv.Csv

type Kind = split | dividend

data ActionRow {
  symbol: Symbol,
  action: Kind,
  new_shares: Shares?,
  old_shares: Shares?,
  amount: Price?,
}

ActionRow is csv.Csv

// The CSV library would also take "2027-01-07 00:00:00" for a Date.
data DateCell { value: Date }

DateCell is Shown {
  fn text(self) -> Text { "{@value}" }
}

DateCell is FromText {
  misfit = "must be a real date, such as 2027-01-07"

  fn read(text: Str) -> DateCell? { DateCell { value: try Date.parse(text) } }
}

data DatedCloseRow { symbol: Symbol, date: DateCell, close: Price? }
DatedCloseRow is csv.Csv

// The cells of a dated action that are read whatever its kind is.
data DatedActionRow { symbol: Symbol, ex_date: DateCell, action: FilledText }
DatedActionRow is csv.Csv

const trimmed = csv.RecordOptions { trim_cells: true }

// A type of row that a whole file can be read as. `CsvFolder` and its claims treat all four alike.
internal trait FileRow: Equal + Owned {
  parse_file(text: Str) -> List<Self> fails BadLine uses nothing
    // No row is skipped, and a repeated one isn't merged, since a day has to see it to refuse it.
    claim if succeeds { result.size == row_count(text) }
    claim if succeeds { is_ended(text) and file_is_unbroken(text) }
}

Close is FileRow {
  fn parse_file(text: Str) -> List<Close> fails BadLine {
    read_rows(text, csv.column_names<CloseRow>(), reader => {
      row = reader.decode<CloseRow>(trimmed)
      Close { symbol: row.symbol, price: row.close }
    })
  }
}

CorporateAction is FileRow {
  fn parse_file(text: Str) -> List<CorporateAction> fails BadLine {
    // Unlike a dated feed, this reports any other fault in the file ahead of terms that don't suit
    // their kind. So `to_action` has to wait until every row has been read.
    read_rows(
      text,
      csv.column_names<ActionRow>(),
      reader => (reader.line, reader.decode<ActionRow>(trimmed)),
    ).map(((line, row)) => CorporateAction { symbol: row.symbol, action: row.to_action(line) })
  }
}

DatedClose is FileRow {
  fn parse_file(text: Str) -> List<DatedClose> fails BadLine {
    read_rows(text, csv.column_names<DatedCloseRow>(), reader => {
      row = reader.decode<DatedCloseRow>(trimmed)
      DatedClose { symbol: row.symbol, date: row.date.value, price: row.close }
    })
  }
}

DatedAction is FileRow {
  fn parse_file(text: Str) -> List<DatedAction> fails BadLine {
    // An unknown or unfinished action is kept too, since its instrument is refused if it's due.
    read_rows(text, csv.column_names<ActionRow>() + csv.column_names<DatedActionRow>(), reader => {
      row = reader.decode<DatedActionRow>(trimmed)
      action: Action? = if Kind.from_name(row.action) is none {
        none
      } else {
        terms = reader.decode<ActionRow>(trimmed)
        if terms.is_unfinished() { none } else { terms.to_action(reader.line) }
      }

      DatedAction { symbol: row.symbol, ex_date: row.ex_date.value, action }
    })
  }
}

// Whether it's been announced with none of its terms yet.
fn ActionRow.is_unfinished(self) -> Bool {
  @new_shares is none and @old_shares is none and @amount is none
}

// A cell that the action has no use for is refused, since it may be a second action.
fn ActionRow.to_action(self, line: Int) -> Action fails BadLine {
  // The action holds just what the row's cells do, and no cell is ignored.
  claim if succeeds {
    match result {
      :split(split) => @action is :split
        and @amount is none
        and @new_shares == split.new_shares
        and @old_shares == split.old_shares
      :dividend(amount) =>
        @action is :dividend and @amount == amount and @new_shares is none and @old_shares is none
    }
  }

  match (@action, @new_shares, @old_shares, @amount) {
    (:split, some(new_shares), some(old_shares), none) => :split(Split { new_shares, old_shares })
    (:dividend, none, none, some(amount)) => :dividend(amount)
    (:split, _, _, _) => fail BadLine {
      line,
      reason: "a split needs new_shares and old_shares, and no amount",
    }
    (:dividend, _, _, _) => fail BadLine {
      line,
      reason: "a dividend needs an amount, and no shares",
    }
  }
}

// Returns what `convert` makes of each row. The header has to have all of `columns`.
fn read_rows<Row: Owned>(
  text: Str,
  columns: [Text],
  convert: fn(csv.Reader) -> Row fails csv.RecordError | BadLine,
) -> List<Row> fails BadLine {
  // Looking for a column is what refuses a text that has no header.
  proved require not columns.is_empty()

  claim if succeeds { result.size == row_count(text) }
  claim if succeeds { is_ended(text) and file_is_unbroken(text) }

  // CSV doesn't ask for a last line break, but without one, 148.30 that's cut to 14 would be read.
  if not text.ends_with("\n") { fail cut_off(text) }

  var rows = List<Row>()
  {
    var reader = read_header(text)

    // Checked even if there are no rows, so that the wrong file isn't a day without actions.
    for column in columns {
      if not reader.names.any(name => name.trim() == column) {
        fail BadLine { line: reader.line, reason: "there's no column called {column}" }
      }
    }

    // So there was a header.
    prove reader.names.any(name => name.trim() == columns[0])

    while next_row(edit reader) {
      invariant rows.size + csv.table_of(reader.remaining(), ',').size == row_count(text)
      invariant file_is_unbroken(text) == table_is_unbroken(csv.table_of(reader.remaining(), ','))

      // The order decides the message. A cell that's converted is refused by its column's name, as
      // in "close: must be a number", and only what gets past that is refused for a line break.
      rows.push(convert(reader))
      refuse_line_breaks(reader)
    }
  } catch e {
    fail match e {
      csv.ParseError(bad) => BadLine { line: bad.line, reason: "{bad.kind.message()}" }
      csv.RecordError(bad) => BadLine { line: bad.line, reason: describe(bad) }
      BadLine(bad) => bad
    }
  }

  rows
}

fn read_header(text: Str) -> csv.Reader fails csv.ParseError | BadLine {
  claim if succeeds and result.names.size > 0 {
    file_is_unbroken(text) == table_is_unbroken(csv.table_of(result.remaining(), ','))
  }

  // It's read as a plain row first, since `named_reader` can't say where a bad one began.
  var plain = csv.reader(text, ',')
  if next_row(edit plain) { refuse_line_breaks(plain) }
  csv.named_reader(text, ',')
}

// Like `reader.next`, but a fault below a row's first line is put down to the cell that led there.
fn next_row(edit reader: csv.Reader) -> Bool fails csv.ParseError | BadLine {
  proved require reader.separator_byte() == ',' and not reader.is_exact()

  spec before = csv.table_of((old reader).remaining(), ',')

  claim if succeeds and result {
    table_is_unbroken(before)
      == (current_row_is_unbroken(reader)
        and table_is_unbroken(csv.table_of(reader.remaining(), ',')))
  }

  reader.next() catch bad {
    if bad.line > reader.line { fail broken_cell(reader.line) }
    fail bad
  }
}

// CSV allows a line break between quotes, but then two stray ones would swallow the rows between.
fn refuse_line_breaks(reader: csv.Reader) fails BadLine {
  claim succeeds == current_row_is_unbroken(reader)

  if reader.row.any(cell => cell.has('\n') or cell.has('\r')) { fail broken_cell(reader.line) }
}

// A row's first cell that holds a line break always begins on the row's own first line.
fn broken_cell(line: Int) -> BadLine {
  BadLine { line, reason: "a quoted cell holds a line break, or has a stray quote" }
}

// Names the last line of a file that stops partway through it, after `text`.
pub fn cut_off(text: Str) -> BadLine {
  BadLine {
    line: text.count("\n") + 1,
    reason: "there's no line break at the end, so the file may have been cut off",
  }
}

fn describe(error: csv.RecordError) -> Text {
  hint = if error.hint.is_empty() { "" } else { " ({error.hint})" }
  "{error.column}: {error.message}{hint}"
}

// The number of rows below the header, as the CSV library defines them. A blank line isn't one.
spec fn row_count(text: Str) -> Int { csv.table_of(csv.without_bom(text, true), ',').size - 1 }

// Whether the last line was written to its end. If it wasn't, its last cell may be only a part.
spec fn is_ended(text: Str) -> Bool { text.bytes.last() == '\n' }

// Whether no cell holds a line break, even in the header. One that did could hide whole rows.
spec fn file_is_unbroken(text: Str) -> Bool {
  table_is_unbroken(csv.table_of(csv.without_bom(text, true), ','))
}

spec fn table_is_unbroken(rows: [List<List<u8>>]) -> Bool {
  every row in rows {
    every cell in row { cell_is_unbroken(cell) }
  }
}

spec fn current_row_is_unbroken(reader: csv.Reader) -> Bool {
  every cell in reader.row { cell_is_unbroken(cell.bytes) }
}

spec fn cell_is_unbroken(cell: [u8]) -> Bool { not cell.has('\n') and not cell.has('\r') }
