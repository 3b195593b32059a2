// Numbers and tables, as the reports show them.
import unicode { Align }

// Adding zero turns the -0 that's left of a tiny negative number into 0.
pub fn fixed(value: F64, places: Int) -> Text { (value.round_to(places) + 0.0).to_fixed(places) }

// An infinity stands for a lost trial.
pub fn fuel_cell(kg: F64) -> Text {
  if kg.is_finite() { fixed(kg, 2) } else { "failed" }
}

// A share that isn't all or nothing is never rounded to look as if it were.
pub fn percent(part: Int, whole: Int) -> Text {
  require 0 <= part <= whole, whole > 0

  text = fixed(100.0 * F64(part) / F64(whole), 1)
  if text == "0.0" and part > 0 { return "<0.1%" }
  if text == "100.0" and part < whole { return ">99.9%" }
  "{text}%"
}

// Lays out an indented table. The columns that `text_columns` lists are aligned left, and the rest,
// which hold numbers, right.
pub fn columns(rows: [List<Text>], text_columns: [Int]) -> Text {
  width = rows.map(row => row.size).max() else 0
  alignments =
    List.filled_by(width, i => if text_columns.has(i) { Align.left } else { Align.right })
  unicode.format_table(rows, alignments).lines().map(line => "  {line.trim_end()}\n").join("")
}

expect fixed(-0.004, 2) == "0.00" and fixed(-0.006, 2) == "-0.01"
expect columns([["a", "10", ""], ["bcd", "2", "e"]], [0, 2]) == "  a    10\n  bcd   2  e\n"
expect percent(0, 9) == "0.0%" and percent(1, 3) == "33.3%" and percent(9, 9) == "100.0%"
expect percent(1, 10_000) == "<0.1%" and percent(9999, 10_000) == ">99.9%"
