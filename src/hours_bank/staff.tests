// Draws a hotel's staff, and works out their accounts from a plain calendar and the model.
import random
import ./account { Entry, Payout }
import ./helpers { contract, week }
import ./hotel { StaffContract, WorkedWeek }
import ./model { Change, Few, Model, Step }
import ./terms { Balance, Limits, Outcome, Party }
import ./week as calendar { WeekMinutes }

// Few hours, and nearly a whole week's, let a difference reach the limits of a week.
table Load | minutes: WeekMinutes {
  tiny     | 2
  usual    | 2400
  brutal   | 10_077
}

// A week's row in the timesheet, if it has one.
type Row = (Change, Party)?

// One contract, which begins after `gap` weeks without any, and has a row or none for each week.
type Gap = Int where 0 <= it <= 2
type Rows = List<Row> where 1 <= it.size <= 8
data Spell { gap: Gap, load: Load, rows: Rows }

type Spells = List<Spell> where 1 <= it.size <= 4
data Career { spells: Spells, is_open_ended: Bool }

type Careers = List<Career> where it.size <= 4
type Through = Int where 0 <= it <= 44

pub data Staff {
  careers: Careers,
  ceiling: Few,
  pay_after_weeks: Few,
  forgive_after_weeks: Few,
  through: Through,
  seed: u8,
}

// All that the command prints about one worker.
pub data Summary {
  worker: Text,
  entries: List<Entry>,
  balance: Balance,
  may_ask: Int,
  next_payout: Payout?,
}

// One week of a worker's calendar.
data Slot { contracted: WeekMinutes?, row: Row = none }

// The calendar goes on until every deadline has passed.
fn Career.slots(self) -> List<Slot> {
  var slots = List<Slot>()
  for spell in @spells {
    slots.grow_by(spell.gap, Slot { contracted: none })
    for row in spell.rows { slots.push(Slot { contracted: spell.load.minutes, row }) }
  }

  slots.grow_to(60, Slot {
    contracted: if @is_open_ended { slots.last()?.contracted } else { none },
  })

  slots
}

fn Slot.change(self) -> Int {
  contracted = @contracted else return 0
  (change, _) = @row else return 0
  change.clamp(-contracted, 168 * 60 - contracted)
}

fn name(number: Int) -> Text { "w{number}" }

pub fn Staff.shuffled<T: Owned>(self, take rows: List<T>) -> List<T> {
  var rng = random.new(@seed)
  rng.shuffle(edit rows)
  rows
}

pub fn Staff.limits(self) -> Limits {
  Limits {
    ceiling: @ceiling,
    pay_after_weeks: @pay_after_weeks,
    forgive_after_weeks: @forgive_after_weeks,
  }
}

pub fn Staff.contracts(self) -> List<StaffContract> {
  var contracts = List<StaffContract>()
  for number, career in @careers {
    var end = 0
    for at, spell in career.spells {
      first = end + spell.gap
      end = first + spell.rows.size
      is_open = career.is_open_ended and at == career.spells.size - 1
      contracts.push(StaffContract {
        worker: name(number),
        contract: contract(first, if is_open { none } else { end - 1 }, spell.load.minutes),
      })
    }
  }

  @shuffled(contracts)
}

pub fn Staff.timesheet(self) -> List<WorkedWeek> {
  var timesheet = List<WorkedWeek>()
  for number, career in @careers {
    for at, slot in career.slots() {
      contracted = slot.contracted else continue
      (_, asked_by) = slot.row else continue
      timesheet.push(WorkedWeek {
        worker: name(number),
        week: week(at),
        worked: contracted + slot.change(),
        asked_by: if slot.change() == 0 and asked_by is :worker { none } else { asked_by },
      })
    }
  }

  @shuffled(timesheet)
}

// Workers come in the order in which the contracts first name them.
pub fn Staff.summaries(self) -> List<Summary> {
  contracts = @contracts()
  var summaries = List<Summary>()
  for number, career in @careers {
    if career.spells[0].gap > @through + 1 { continue }
    summaries.push(summarize(name(number), career.slots(), @limits(), @through))
  }

  summaries.sorted_by(summary => contracts.find_where(row => row.worker == summary.worker) else 0)
}

// What's left of the summaries when the weeks before this one aren't printed.
pub fn Staff.summaries_since(self, since: Size) -> List<Summary> {
  var summaries = @summaries()
  for number, career in @careers {
    if career.slots()[since..].all(slot => slot.contracted is none) {
      summaries.retain(summary => summary.worker != name(number))
    }
  }

  for edit summary in summaries { summary.entries.retain(entry => entry.week >= week(since)) }
  summaries
}

fn summarize(worker: Str, slots: [Slot], limits: Limits, through: Size) -> Summary {
  var model = Model.new(limits), entries = List<Entry>()
  for at, slot in slots[..through + 1] {
    asked_by = slot.row.map(row => row.1) else :worker
    step = Step { change: slot.change(), asked_by, is_leaving: is_last_of_stay(slots, at) }
    outcome = model.settle_week(step)
    if step.change != 0 or outcome != (Outcome {}) {
      balance = model.balance()
      entries.push(Entry { week: week(at), difference: step.difference(), outcome, balance })
    }
  }

  Summary {
    worker,
    entries,
    balance: model.balance(),
    may_ask: most_to_ask(model, slots[through + 1]),
    next_payout: first_payout(model, slots, through + 1),
  }
}

fn is_last_of_stay(slots: [Slot], at: Size) -> Bool {
  slots[at].contracted is not none and slots[at + 1].contracted is none
}

// Asks for all the rest of the week, and sees how much of it stays under the ceiling.
fn most_to_ask(take model: Model, slot: Slot) -> Int {
  free = 168 * 60 - (slot.contracted else return 0)
  free - model.settle_week(Step { change: free, asked_by: :employer }).over_ceiling
}

// Works to contract until something is paid.
fn first_payout(take model: Model, slots: [Slot], from: Size) -> Payout? {
  for at in from..slots.size - 1 {
    step = Step { change: 0, asked_by: :worker, is_leaving: is_last_of_stay(slots, at) }
    minutes = model.settle_week(step).paid_out
    if minutes > 0 { return Payout { week: week(at), minutes } }
  }

  none
}
