// What a pay run leaves behind, from the worker's side. The record may be any that's accepted, so
// these hold however the files have changed since it was written. Nothing calls this code, which is
// here to be proved.
import ./account { Account, Entry }
import ./hotel { StaffContract }
import ./payroll {
  PayRow, deducted_in, earned_in, fits_in_a_row, has_no_repeat, is_due, is_hired, is_sound,
  last_shows_ahead, paid_in, rows_of, statement_of, taken_in,
}
import ./week { Week }

internal fn a_run_squares_the_record(
  contracts: [StaffContract],
  accounts: Map<Text, Account>,
  record: [PayRow],
  through: Week,
) -> ProofOnly<Bool> {
  require every _, account in accounts { account.coming_week.number == through.number + 1 }
  require every held in contracts {
    held.contract.first_week > through or accounts.has(held.worker)
  }

  claim if succeeds { result }

  run = payroll.next_run(contracts, accounts, record, through)
  spec after = record + run
  prove every held in contracts {
    is_square(
      rows_of(after, held.worker),
      rows_of(record, held.worker),
      statement_of(accounts, held.worker),
    )
  } by {
    due_rows_square(
      rows_of(run, held.worker),
      statement_of(accounts, held.worker),
      rows_of(record, held.worker),
      record,
      through,
    )
  }

  prove has_no_repeat(run)

  // The run can be appended, and any later one accepts the record then.
  proof_only(
    is_sound(after, contracts)
      and every row in after { row.through <= through }
      and every held in contracts {
        is_square(
          rows_of(after, held.worker),
          rows_of(record, held.worker),
          statement_of(accounts, held.worker),
        )
      }
  )
}

// I've been paid exactly my overtime, plus what my latest row shows as paid ahead. The run paid no
// more than was unpaid, and took none back. What's been taken is exactly what my statement deducts.
spec fn is_square(after: [PayRow], before: [PayRow], statement: [Entry]) -> Bool {
  earned = earned_in(statement)
  last_shows_ahead(after, paid_in(after) - earned)
    and paid_in(before) <= paid_in(after) <= max(paid_in(before), earned)
    and taken_in(after) == deducted_in(statement)
}

proof fn due_rows_square(
  added: [PayRow],
  statement: [Entry],
  history: [PayRow],
  record: [PayRow],
  through: Week,
) {
  require is_due(added, statement, history, record)
  require every row in history { row.through < through }
  require every row in added { row.through == through }
  claim is_square(history + added, history, statement)
}
