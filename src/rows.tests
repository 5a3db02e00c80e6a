data Numbered is csv.Csv { number: Int }

// What someone might type in a spare column. The last few leave a quote open at the line's end.
table Note   | typed: Str       | opens_quote: Bool {
  blank      | ""               | false
  word       | "Depot"          | false
  comma      | `"High St, 4"`   | false
  doubled    | `"""Ring"""`     | false
  ditto      | `"`              | true
  unfinished | `"High St`       | true
  two_lines  | "\"Mill\nLane\"" | true
  old_mac    | "\"Mill\rLane\"" | true
}

data Line { note: Note, blank_lines_before: FewLines }
type FewLines = Int where 0 <= it <= 2

// Every file of a study is read through `each_row`. The first line here is the header.
test "every line of a file is a row, or it's refused at the first cell that runs past its line" (
  header: Line,
  lines: List<Line>,
  is_note_first: Bool,
  has_cr_lf: Bool,
) {
  ending = if has_cr_lf { "\r\n" } else { "\n" }
  var text = "", line_number = 0, first_fault: Int? = none
  for at, line in [header] + lines {
    number = if at == 0 { "number" } else { "{at}" }
    note = line.note.typed
    text.add(ending.repeat(line.blank_lines_before))
    text.add(if is_note_first { "{note},{number}{ending}" } else { "{number},{note}{ending}" })
    line_number += line.blank_lines_before + 1
    if line.note.opens_quote and first_fault is none { first_fault = line_number }
  }

  var found = List<Int>()
  each_row<Numbered>(text, row => found.push(row.number)) catch e {
    expect first_fault is some(line) and e.message.ends_with(", on line {line}")
    return
  }

  expect first_fault is none and found == List.filled_by(lines.size, at => at + 1)
}
