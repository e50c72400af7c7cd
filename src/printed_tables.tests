// Reads a printed table back, for tests to compare with what it should say.

// Returns the cells of each row of the first table whose heading begins this way, if there is one.
// A blank cell, such as the total's source, is left out.
pub fn rows_under(heading: Str, output: Str) -> List<List<Text>> {
  lines = output.lines()
  top = lines.find_where(line => line.starts_with(heading)) else return []
  column_count = lines[top].split_text("  ").filter(cell => not cell.is_blank()).size
  below = lines[top + 1..]
  rows = below[..below.find_where(line => line.is_empty()) else below.size]
  rows.map(row => cells(row, column_count))
}

// Cells are two or more spaces apart. A purpose may have such spaces inside it, so the first cell
// is whatever the others leave.
fn cells(row: Str, column_count: Int) -> List<Text> {
  var parts = row.split_text("  ").list(), found = List<Text>()
  while parts.size > 1 and found.size < column_count - 1 {
    part = parts.remove(parts.size - 1)
    if not part.is_blank() { found.insert(0, part.trim()) }
  }

  found.insert(0, parts.join("  ").trim_end())
  found
}

// The numbers in a row's last cells.
pub fn last_numbers(row: [Text], count: Size) -> List<Int> {
  row.last_items(count).map(cell => cell.replace(",", "").to_int() else panic("expected a number"))
}

test "reads cells, rows and numbers" {
  output = """
    Title:
    NAME       SOURCE     SIZE
    a  b   c   guess    -1,024
    the total          +10,000

    NAME  SIZE
    """
  rows = rows_under("NAME", output)
  expect rows == [["a  b   c", "guess", "-1,024"], ["the total", "+10,000"]]
  expect rows.flat_map(row => last_numbers(row, 1)) == [-1024, 10_000]
  expect rows_under("ADDRESSES", output).is_empty()
}
