// Reads the CSV files of a study.
import csv
import ./bad_input { BadInput }

// Passes each row to `handle`, which fails with BadInput to refuse it. The line is added here.
pub fn each_row<T: csv.Csv + Owned>(text: Str, handle: fn(T) fails BadInput) fails BadInput {
  check_header(text)
  var reader = csv.named_reader(text, ',') catch e { fail BadInput { message: "{e}" } }
  while next_row(edit reader) {
    row = reader.decode<T>(csv.RecordOptions { trim_cells: true }) catch e {
      fail BadInput { message: "{e}" }
    }

    handle(row) catch e {
      fail BadInput { message: "{e.message}, on line {reader.line}" }
    }
  }
}

// `csv.named_reader` reads the header as it's made, and if that fails it leaves no cells to look
// at. So the header is first read as a plain row, to refuse a line break in it as in any other.
fn check_header(text: Str) {
  var reader = csv.reader(text, ',')
  _ = next_row(edit reader)
}

// Returns false at the end of the file.
fn next_row(edit reader: csv.Reader) -> Bool {
  found = reader.next() catch e {
    check_one_line(reader)  // An open quote is the cause of any fault on a later line.
    fail BadInput { message: "{e}" }
  }

  check_one_line(reader)
  found
}

// CSV lets a quoted cell run on, but then two ditto marks would swallow the rows between them. The
// first such cell begins on the line that its row does.
fn check_one_line(reader: csv.Reader) {
  if reader.row.any(cell => cell.has('\n') or cell.has('\r')) {
    fail BadInput { message: "a quoted cell has a line break in it, on line {reader.line}" }
  }
}
