// One worker's bank of hours. It knows no dates: each call of `settle_week` is the next week.
import ./ledger { Ledger }
import ./terms { Balance, Difference, Limits, Outcome }

// An employer's short week can cost pay indirectly. It empties the bank, the worker then takes the
// time off that they had saved for, and that would be deducted when they leave. So the bank also
// keeps `uncut`, the ledger as it would be if the employer had never cut a week short, and the
// worker never owes more than they would there.
pub type Bank { pub readonly actual: Ledger, pub readonly uncut: Ledger }
  claim @actual.worker_shortfall <= @uncut.worker_shortfall

pub fn Bank.new(limits: Limits) -> Bank {
  Bank { actual: Ledger.new(limits), uncut: Ledger.new(limits) }
}

pub fn Bank.balance(self) -> Balance { @actual.balance() }

// If the worker is leaving, all that's open is paid, forgiven or deducted.
pub fn Bank.settle_week(edit self, difference: Difference, is_leaving: Bool = false) -> Outcome {
  deducted_if_uncut = @uncut.settle_week(difference.uncut(), is_leaving).deducted
  @actual.settle_week(difference, is_leaving, max_owed: @uncut.worker_shortfall + deducted_if_uncut)
}
