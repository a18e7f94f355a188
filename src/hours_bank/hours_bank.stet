// Folds long weeks and short ones into each worker's banked hours. `stet add` knows the package by
// this file's name, and callers import these modules:
// - hotel settles a whole staff.
// - account keeps one worker's hours, and gives the report.
// - payroll compares the accounts with the record of earlier pay runs.
// - contracts, terms and week have the values that those take and return.

pub module
