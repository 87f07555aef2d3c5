import unicode
import ./samples { january, split }

const header = "symbol,action,new_shares,old_shares,amount\n"

test "closes are read by column name, as a spreadsheet saves them" {
  text = "\u{feff}volume, close, symbol\r\n12, 41.37, ACME\r\n\r\n0,,\"NEW\"\r\n"
  expect Close.parse_file(text)
    == [Close { symbol: "ACME", price: 41.37 }, Close { symbol: "NEW", price: none }]
}

test "splits and dividends are read" {
  expect CorporateAction.parse_file("{header}ACME,split,3,2,\nBOLT, dividend, , , 0.125\n") == [
    CorporateAction { symbol: "ACME", action: split(3, 2) },
    CorporateAction { symbol: "BOLT", action: :dividend(0.125) },
  ]
}

test "actions are read by column name too" {
  text = "old_shares,note,amount,symbol,new_shares,action\n2,\"a, b\",,ACME,3,split\n"
  expect CorporateAction.parse_file(text)
    == [CorporateAction { symbol: "ACME", action: split(3, 2) }]
}

test "a symbol keeps its spelling, apart from the spaces around it" {
  symbol = each("acme", "Brk.B", "BRK B", "007", "#A", "ÅF")
  expect Close.parse_file("symbol,close\n {symbol}\t,1\n") == [Close { symbol, price: 1 }]
  expect CorporateAction.parse_file("{header} {symbol}\t,split,2,1,\n")
    == [CorporateAction { symbol, action: split(2, 1) }]
}

// Returns what each file's reader makes of a quoted symbol, or none if it refuses that row.
fn symbols_read(symbol: Str) -> (Text?, Text?) {
  cell = "\"{symbol.replace("\"", "\"\"")}\""
  closes = Close.parse_file("symbol,close\n{cell},1\n") catch BadLine { line: 2, .. } { [] }
  actions = CorporateAction.parse_file(
    "{header}{cell},split,2,1,\n"
  ) catch BadLine { line: 2, .. } {
    []
  }

  (closes.first()?.symbol, actions.first()?.symbol)
}

// The characters that have one of these Unicode properties.
fn chars_with(properties: [Str]) -> List<Char> {
  var chars = List<Char>()
  for property in properties {
    ranges = unicode.property_ranges(property) else panic("Unicode has this property")
    for range in ranges.chunks(2) {
      for code in range[0]..=range[1] { chars.push(Char.of(u32(code)) else panic("it's a Char")) }
    }
  }

  chars
}

const unseen: [Str] = ["White_Space", "Control", "Format", "Default_Ignorable_Code_Point"]

test "no character that can't be seen turns a symbol into another one" {
  for char in chars_with(unseen) {
    around: Text? = if char is ' ' | '\t' { "ACME" } else { none }
    inside: Text? = if char == ' ' { "AC ME" } else { none }
    expect symbols_read("{char}ACME") == (around, around)
    expect symbols_read("ACME{char}") == (around, around)
    expect symbols_read("AC{char}ME") == (inside, inside)
  }
}

test "a symbol may have any character that can be seen" {
  hidden = Set.of(chars_with(unseen))
  for char in chars_with(["Letter", "Mark", "Number", "Punctuation", "Symbol"]) {
    symbol: Text? = "{char}"
    if not hidden.has(char) { expect symbols_read("{char}") == (symbol, symbol) }
  }
}

test "a row that's repeated is read each time" {
  expect Close.parse_file("symbol,close\nACME,1\nACME,1\n").size == 2
  expect CorporateAction.parse_file("{header}ACME,split,2,1,\nACME,split,2,1,\n").size == 2
}

test "the last row needs its line break, and all of its cells" {
  row = "BOLT,split,21,20,"
  expect CorporateAction.parse_file("{header}{row}\n")
    == [CorporateAction { symbol: "BOLT", action: split(21, 20) }]
  expect CorporateAction.parse_file("{header}{row}") fails BadLine { line: 2, .. }

  part = row[..each(1..row.size)]
  expect CorporateAction.parse_file("{header}{part}{each("", "\n")}") fails BadLine { line: 2, .. }
}

test "each column is needed, even if there are no rows" {
  column = each("symbol", "action", "new_shares", "old_shares", "amount")
  expect CorporateAction.parse_file(header.replace(column, "other")) fails BadLine {
    line: 1,
    reason: "there's no column called {column}",
  }
}

test "a column that's there twice fails the file" {
  expect Close.parse_file("symbol,close,{each("close", " close")}\nACME,1,2\n") fails BadLine { .. }
}

test "a line number counts blank lines" {
  row = each("BOLT,split,2,,", "BOLT,dividend,,,", "BOLT,split,0,1,", "BOLT,split")
  text = "note,{header}\n\"A B\",ACME,split,2,1,\n\n,{row}\n"
  expect CorporateAction.parse_file(text) fails BadLine { line: 5, .. }
}

test "a day with no actions still has its header" {
  expect CorporateAction.parse_file(header) == []
  expect CorporateAction.parse_file(
    each("", "\n", "symbol,action\n", "symbol,close\n")
  ) fails BadLine { line: 1, .. }

  expect Close.parse_file(each("", header)) fails BadLine { line: 1, .. }
}

test "a close that isn't exactly a price fails the file" {
  row = each("BOLT,-1", "BOLT,n/a", "BOLT,1.000000001", "BOLT,1e11", "BOLT,1,000", "BOLT", " ,5")
  expect Close.parse_file("symbol,close\nACME,1\n{row}\n") fails BadLine { line: 3, .. }
}

test "an action that isn't understood in full fails the file" {
  row = each(
    "BOLT,spinoff,1,4,",
    "BOLT,split,2,,",
    "BOLT,split,0,1,",
    "BOLT,split,2,-1,",
    "BOLT,split,1.5,1,",
    "BOLT,split,2,1,0.50",
    "BOLT,dividend,,,",
    "BOLT,dividend,,,-0.50",
    "BOLT,dividend,2,1,0.50",
    "BOLT,dividend,2,,0.50",
    "BOLT,dividend,,1,0.50",
    "BOLT,dividend,2,1,",
    "BOLT,dividend,,,0.000000001",
    "BOLT,split,,1,",
    "BOLT,split,,,0.50",
    "BOLT,,2,1,",
    ",dividend,,,0.50",
    "BOLT,split,2",
    "\"BOLT,split,2,1,",
  )

  expect CorporateAction.parse_file("{header}ACME,split,2,1,\n{row}\n") fails BadLine {
    line: 3,
    ..,
  }
}

test "any prices and ratios read back exactly" (closes: List<Price>, actions: List<Action>) {
  close_lines = closes.map(price => "ACME,{price}\n").join("")
  expect Close.parse_file("symbol,close\n{close_lines}")
    == closes.map(price => Close { symbol: "ACME", price })

  action_lines = actions.map(action => match action {
    :split(ratio) => "ACME,split,{ratio.new_shares},{ratio.old_shares},\n"
    :dividend(amount) => "ACME,dividend,,,{amount}\n"
  })

  expect CorporateAction.parse_file("{header}{action_lines.join("")}").map(row => row.action)
    == actions
}

const dated_header = "ex_date,{header}"

test "dated rows are read by column name, and a close may be blank" {
  text =
    "\u{feff}close, date, note, symbol\r\n41.37, 2027-01-05\t,, ACME\r\n,\"2027-01-06\",,NEW\r\n"
  expect DatedClose.parse_file(text) == [
    DatedClose { symbol: "ACME", date: january(5), price: 41.37 },
    DatedClose { symbol: "NEW", date: january(6), price: none },
  ]

  rows = "2027-01-05,ACME, split ,3,2,\n 2027-01-06 ,BOLT,\tdividend,,,0.125\n"
  expect DatedAction.parse_file("{dated_header}{rows}") == [
    DatedAction { symbol: "ACME", ex_date: january(5), action: split(3, 2) },
    DatedAction { symbol: "BOLT", ex_date: january(6), action: Action.dividend(0.125) },
  ]
}

test "any date reads back exactly" (date: Date) {
  expect DatedClose.parse_file("symbol,date,close\nACME,{date},1\n")[0].date == date
  expect DatedAction.parse_file("{dated_header}{date},ACME,split,2,1,\n")[0].ex_date == date
}

test "a date has to be a real one, in just the form 2027-01-07" {
  date = each(
    "",
    "2027-02-29",
    "2027-13-01",
    "2027-01-00",
    "2027-1-7",
    "27-01-07",
    "07/01/2027",
    "20270107",
    "+2027-01-07",
    "2027-01-07 00:00:00",
    "2027-01-07T00:00:00Z",
    "2027-01-07\u{a0}",
  )

  expect DatedClose.parse_file("symbol,date,close\nACME,{date},{each("1", "")}\n") fails BadLine {
    line: 2,
    reason: "date: must be a real date, such as 2027-01-07",
  }

  expect DatedAction.parse_file(
    "{dated_header}{date},ACME,{each("split", "spinoff")},2,1,\n"
  ) fails BadLine { line: 2, reason: "ex_date: must be a real date, such as 2027-01-07" }
}

test "each column of a dated file is needed, even if there are no rows" {
  for column in ["symbol", "date", "close"] {
    expect DatedClose.parse_file("symbol,date,close\n".replace(column, "other")) fails BadLine {
      line: 1,
      reason: "there's no column called {column}",
    }
  }

  for column in ["symbol", "ex_date", "action", "new_shares", "old_shares", "amount"] {
    expect DatedAction.parse_file(dated_header.replace(column, "other")) fails BadLine {
      line: 1,
      reason: "there's no column called {column}",
    }
  }
}

test "in a dated feed, another kind loads, and its shares and amount aren't read" {
  kind = each("spinoff", "Split", "DIVIDEND", "split\u{a0}", "stock dividend")
  cells = each(",,", "2,1,", "0,-1.5,n/a")
  expect DatedAction.parse_file("{dated_header}2027-01-05,ACME,{kind},{cells}\n")
    == [DatedAction { symbol: "ACME", ex_date: january(5), action: none }]
}

table Fill | cell: Str | is_blank: Bool {
  empty    | ""        | true
  spaces   | " \t"     | true
  quoted   | `""`      | true
  two      | "2"       | false
  word     | "TBA"     | false
}

test "a dated split or dividend is either whole, or unfinished, or else it fails the file" {
  kind = each("split", "dividend")
  (new_shares, old_shares, amount) = (each(Fill.all), each(Fill.all), each(Fill.all))
  text = "{dated_header}2027-01-05,A,{kind},{new_shares.cell},{old_shares.cell},{amount.cell}\n"
  if new_shares.is_blank and old_shares.is_blank and amount.is_blank {
    expect DatedAction.parse_file(text)
      == DatedAction.parse_file("{dated_header}2027-01-05,A,spinoff,,,\n")
  } else if kind == "split" and new_shares is :two and old_shares is :two and amount.is_blank {
    expect DatedAction.parse_file(text)[0].action == split(2, 2)
  } else if kind == "dividend" and new_shares.is_blank and old_shares.is_blank and amount is :two {
    expect DatedAction.parse_file(text)[0].action == Action.dividend(2)
  } else {
    expect DatedAction.parse_file(text) fails BadLine { line: 2, .. }
  }
}

test "the other rules for rows still apply to a dated feed" {
  row = each(
    "BOLT,,2,1,",
    "BOLT, \t,,,",
    "BOLT,split,2,,",
    "BOLT,split,0,1,",
    "BOLT,split,2,1,n/a",
    "BOLT,dividend,2,1,0.50",
    "BOLT,dividend,,,0.000000001",
    ",spinoff,,,",
    "BOLT\u{200b},spinoff,,,",
    "BOLT,spinoff",
  )

  text = "{dated_header}2027-01-05,ACME,spinoff,,,\n2027-01-05,{row}\n"
  expect DatedAction.parse_file(text) fails BadLine { line: 3, .. }
  expect DatedAction.parse_file("{dated_header}2027-01-05,A,dividend,,,0.8") fails BadLine {
    line: 2,
    ..,
  }
}

test "the other rules for rows still apply to dated closes" {
  row = each("BOLT,-1\n", "BOLT,n/a\n", "BOLT,1.000000001\n", " ,5\n", "B\u{a0},5\n", "BOLT,14")
  expect DatedClose.parse_file("date,symbol,close\n2027-01-05,{row}") fails BadLine { line: 2, .. }
}

// Each kind of file, with a good row for the symbol `@`.
table Layout    | columns: Str                                         | row: Str {
  closes        | "symbol,close"                                       | "@,100"
  actions       | "symbol,action,new_shares,old_shares,amount"         | "@,split,2,1,"
  dated_closes  | "symbol,date,close"                                  | "@,2027-01-06,100"
  dated_actions | "symbol,ex_date,action,new_shares,old_shares,amount" | "@,2027-01-07,spinoff,,,"
}

fn Layout.symbols_in(self, text: Str) -> List<Text> {
  match self {
    :closes => Close.parse_file(text).map(row => row.symbol)
    :actions => CorporateAction.parse_file(text).map(row => row.symbol)
    :dated_closes => DatedClose.parse_file(text).map(row => row.symbol)
    :dated_actions => DatedAction.parse_file(text).map(row => row.symbol)
  }
}

table Note | cell: Str    | is_whole: Bool {
  empty    | ""           | true
  plain    | "x"          | true
  quoted   | `"x, ""y"""` | true
  quote    | `"`          | false
  opens    | `"x`         | false
  closes   | `x"`         | false
  with_cr  | "\"x\ry\""   | false
}

data NotedLine { note: Note, is_after_blank: Bool }

test "each line is a row of its own, or the file fails at the first that isn't" (
  heading: NotedLine,
  below: List<NotedLine>,
  layout: Layout,
  is_note_first: Bool,
  is_crlf: Bool,
) {
  var lines = List<Text>(), first_bad: Int? = none
  for at, line in [heading] + below {
    if line.is_after_blank { lines.push("") }
    cells = if at == 0 { "{layout.columns}" } else { layout.row.replace("@", "S{at}") }
    lines.push(if is_note_first { "{line.note.cell},{cells}" } else { "{cells},{line.note.cell}" })
    if first_bad is none and not line.note.is_whole { first_bad = lines.size }
  }

  end = if is_crlf { "\r\n" } else { "\n" }
  text = "{lines.join(end)}{end}"
  if first_bad is some(line) {
    expect layout.symbols_in(text) fails BadLine { line, .. }
  } else {
    expect layout.symbols_in(text) == List.filled_by(below.size, at => "S{at + 1}")
  }
}

test "a line break in any cell fails the file at the line where that cell begins" {
  layout = each(Layout.all)
  row = "{layout.row.replace("@", "A")},x"
  var grid = ["{layout.columns},note", row, row].map(line => line.split(',').map(cell => "{cell}"))
  at = each(0..grid.size)
  edit cell = grid[at][each(0..grid[0].size)]
  cell = "\"{cell}{each("\n", "\r", "\r\n")}\""
  text = grid.map(cells => "{cells.join(",")}\n").join("")
  expect layout.symbols_in(text) fails BadLine { line: at + 1, .. }
}

test "terms that don't suit their kind are reported last if undated, and in their turn if dated" {
  reason = "a split needs new_shares and old_shares, and no amount"
  (unsuited, unreadable) = ("A,split,2,,", "B,split,0,1,")
  expect CorporateAction.parse_file("{header}{unsuited}\n{unsuited}\n") fails BadLine {
    line: 2,
    reason,
  }

  expect CorporateAction.parse_file("{header}{unsuited}\n{unreadable}\n") fails BadLine {
    line: 3,
    ..,
  }

  expect CorporateAction.parse_file("note,{header}\"x\ny\",{unsuited}\n") fails BadLine {
    line: 2,
    reason: "a quoted cell holds a line break, or has a stray quote",
  }

  expect DatedAction.parse_file(
    "{dated_header}2027-01-05,{unsuited}\n2027-01-05,{unreadable}\n"
  ) fails BadLine { line: 2, reason }
  expect DatedAction.parse_file(
    "note,{dated_header}\"x\ny\",2027-01-05,{unsuited}\n"
  ) fails BadLine { line: 2, reason }
}
