// Reads the CSV files of a study.
import csv

// What's wrong with an input file, in words for the person who has to mend it.
pub data BadInput { message: Text }

// Passes each row to `handle`, which fails with BadInput to refuse it. The line is added here.
pub fn each_row<T: csv.Csv + Owned>(text: Str, handle: fn(T) fails BadInput) fails BadInput {
  var reader = csv.named_reader(text, ',') catch e { fail BadInput { message: "{e}" } }
  while (reader.next() catch e { fail BadInput { message: "{e}" } }) {
    row = reader.decode<T>(csv.RecordOptions { trim_cells: true }) catch e {
      fail BadInput { message: "{e}" }
    }

    handle(row) catch e {
      fail BadInput { message: "{e.message}, on line {reader.line}" }
    }
  }
}
