// Numbers and tables, as the reports show them.
import unicode { Align }

// Adding zero turns the -0 that's left of a tiny negative number into 0.
pub fn fixed(value: F64, places: Int) -> Text { (value.round_to(places) + 0.0).to_fixed(places) }

// Lays out an indented table. The columns that `text_columns` lists are aligned left, and the rest,
// which hold numbers, right.
pub fn columns(rows: [List<Text>], text_columns: [Int]) -> Text {
  width = rows.map(row => row.size).max() else 0
  alignments =
    List.filled_by(width, i => if text_columns.has(i) { Align.left } else { Align.right })
  unicode.format_table(rows, alignments).lines().map(line => "  {line.trim_end()}\n").join("")
}

expect fixed(-0.004, 2) == "0.00" and fixed(-0.006, 2) == "-0.01"
expect columns([["a", "10", ""], ["bcd", "2", "e"]], [0, 2]) == "  a    10\n  bcd   2  e\n"
