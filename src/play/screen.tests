// Reads what the game has printed. Each reader takes the first screen of its kind in `output`, so
// use `after` or `morning` to reach a later one.
import /src/referee

pub const first_question = "What do you announce? (palms and landing, as in \"3 belem\")\n"

// All that follows the first `text`.
pub fn after(output: Str, text: Str) -> Text {
  (_, some(rest)) = output.cut_text(text) else panic("never printed: {text}")
  rest
}

// All that's printed from the dawn of this morning on.
pub fn morning(output: Str, number: Int) -> Text { after(output, "=== Morning {number} of ") }

// The text on one line, with single spaces.
pub fn unwrapped(text: Str) -> Text { text.words().list().join(" ") }

// A printed table. Each row is kept under the label at its left, in the order printed.
pub data Table { headings: List<Text>, rows: Map<Text, List<Text>> }

// A table's line is indented, and its cells are at least two spaces apart. The label may be blank.
fn label_and_cells(line: Str) -> (Text, List<Text>) {
  cells = line.trim_prefix("  ").split_text("  ").map(cell => Text(cell.trim()))
  (cells[0], cells[1..].filter(cell => not cell.is_empty()))
}

// The first table that has `mark` in it.
fn table_with(output: Str, mark: Str) -> Table {
  block = output.split_text("\n\n").first_where(text => text.contains("  {mark}  "))
    else panic("no table has: {mark}")
  lines = block.lines()
  Table {
    headings: label_and_cells(lines[0]).1,
    rows: Map.of(lines[1..], line => label_and_cells(line)),
  }
}

pub fn openings(output: Str) -> Table { table_with(output, "Opening price") }

pub fn standings(output: Str) -> Table { table_with(output, "Trust") }

// The table of what you'd earn, which has a column for each number of palms.
pub fn prospects(output: Str) -> Table { table_with(output, "Palms climbed") }

pub fn prices(output: Str) -> Table { table_with(output, "Baskets landed") }

pub fn sales(output: Str) -> Table { table_with(output, "Said") }

pub fn final_table(output: Str) -> Table { table_with(output, "Fees") }

pub fn Table.labels(self) -> List<Text> { @rows.keys() }

pub fn Table.row(self, label: Str) -> List<Text> { @rows.get(label) else panic("no row: {label}") }

pub fn Table.cell(self, label: Str, heading: Str) -> Text {
  @row(label)[@headings.find(heading) else panic("no column: {heading}")]
}

pub fn Table.cells(self, label: Str, headings: [Str]) -> List<Text> {
  headings.map(heading => @cell(label, heading))
}

pub fn Table.column(self, heading: Str) -> List<Text> {
  @labels().map(label => @cell(label, heading))
}

pub fn Table.number(self, label: Str, heading: Str) -> Int { referee.number(@cell(label, heading)) }

pub fn conduct(output: Str, name: Str) -> Text {
  sales(output).cells(name, ["Said", "Did", "Word"]).join(" ")
}

pub fn earned(output: Str, name: Str) -> Int { sales(output).number(name, "Earned") }

// A picker's purse at the dawn of this morning.
pub fn purse_on(output: Str, number: Int, name: Str) -> Int {
  standings(morning(output, number)).number(name, "Purse")
}

pub fn final_purse_and_fees(output: Str, name: Str) -> Text {
  final_table(output).cells(name, ["Purse", "Fees"]).join(" ")
}

// What the table at the second question shows at each landing for this many palms.
pub fn prospects_for(output: Str, palms: Int) -> List<Text> {
  prospects(after(output, "in secret")).column("{palms}")
}

// Whether this is the last line of any morning's report.
pub fn ends_report(output: Str, line: Str) -> Bool { output.contains("\n\n{line}\n\n=== ") }

// Whether this is all that's said between an announcement of yours and the rivals' real choices.
pub fn is_only_reply(output: Str, line: Str) -> Bool {
  output.contains("{first_question}{line}\n\nThe rivals have made")
}
