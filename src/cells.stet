// Cuts lines into cells, so that each field that a line gives has one of its own.

import ./labels { column_gap, split_columns, split_label }
import ./line { Line }

// A piece of a line. One that `may_belong_to_item` is a total that shares its row with other
// things.
pub data Cell { line: Line, may_belong_to_item: Bool = false }

// `lines` are from `Line.plain`.
pub fn cells_of(lines: [Line]) -> List<Cell> {
  var cells = List<Cell>()
  for line in lines {
    if line.text.is_empty() { continue }

    for piece in line.cut_into(split_at_labels(line.text)) { cells.append(split_off_total(piece)) }
  }

  cells
}

// Splits a line that has several fields, as "Date: 2027-01-05   Receipt #7" does. A line that
// doesn't begin with a label is left to `split_off_total`, since a "Total:" in it may be an item's
// own.
fn split_at_labels(line: Str) -> List<Text> {
  if split_label(line) is none { return [line] }

  var cells = List<Text>()
  for piece in line.replace("\t", column_gap).split_text("  ") {
    is_new = split_label(piece.trim()) is some(found)
      and (found.has_colon or found.label.text.ends_with("#"))
    if not is_new and edit cells.last() is some(cell) {
      cell.add("  {piece}")
    } else {
      cells.push(piece.trim())
    }
  }

  cells
}

// Parts a total in a later column from what's before it, as in "2 items   Total   $12.50". One that
// shares a column with its label may be an item's own.
fn split_off_total(take line: Line) -> List<Cell> {
  if not (line.text.has('\t') or line.text.contains(column_gap)) { return [Cell { line }] }

  columns = split_columns(line.text)
  for at in 1..columns.size {
    found = split_label(columns[at]) else continue
    if found.label.field is not :total { continue }

    rest = columns[at..].join(column_gap)
    if not labels.gives_field(rest) { break }

    pieces = line.cut_into([columns[..at].join(column_gap).trim(), rest])
    return [
      Cell { line: pieces[0] },
      Cell { line: pieces[1], may_belong_to_item: not found.value.is_empty() },
    ]
  }

  [Cell { line }]
}
