// The header with which each pay run begins, and so does the record.

pub const columns: List<Text> = [
  "worker", "through", "overtime", "back_pay", "deduct", "refund", "paid_ahead",
]

// The header as a run prints it.
pub const header_line = columns.join(",")

// A header that someone typed may have the columns in any order, and others beside them.
pub fn is_header(cells: [Text]) -> Bool {
  // Nearly every header is a run's own, which is quicker to recognize.
  cells == columns or columns.all(column => cells.count(cell => cell == column) == 1)
}
