import ./model { Cell }
import ./report { Step }
import ./wells { WellField }

const impatient = Options { ..Options.new(1e-6), patience: 3 }

fn rounds(imbalances: [F64]) -> List<Round> {
  imbalances.map(total_imbalance => Round { balance: Balance { total_imbalance } })
}

fn stalls(imbalances: [F64]) -> Bool { has_stalled(rounds(imbalances), impatient) }

test "a plateau, a crawl, a cycle and a climb are stalls" {
  expect stalls([5.0; 6])
  expect stalls([100.0, 99.9, 99.8, 99.7, 99.6, 99.5])
  expect stalls([9.0, 1.0, 9.0, 1.0, 9.0, 1.0])
  expect stalls([1.0, 2.0, 3.0, 4.0, 5.0, 6.0])
}

test "it looks at exactly twice its patience" {
  expect not stalls([5.0; 5])
  expect not stalls([9.0, 5.0, 5.0, 5.0, 5.0, 5.0])
  expect stalls([9.0, 5.0, 5.0, 5.0, 5.0, 5.0, 5.0])
  expect not has_stalled(rounds([5.0; 6]), Options { ..impatient, patience: Int.max_value() })
}

test "slow progress, a recovery and one bad round aren't stalls" {
  expect not stalls([100.0, 99.0, 98.0, 97.0, 96.0, 95.0])
  expect not stalls([1.0, 90.0, 80.0, 70.0, 60.0, 50.0])
  expect not stalls([9.0, 8.0, 7.0, 6.0, 5.0, 90.0])
}

test "flips are progress only while most of them are new" {
  with_repeats = Round { balance: Balance {}, flips: 4, repeated_flips: 1 }
  expect not has_stalled([with_repeats; 6], impatient)
  expect has_stalled([Round { ..with_repeats, repeated_flips: 2 }; 6], impatient)
}

test "steps that max_change cuts short are progress only while they go one way" {
  limited = Options { ..impatient, max_change: 1.0 }
  change = each(-2.0, 2.0)
  var history = [Round { balance: Balance {}, step: Step { largest_change: change } }; 6]
  history[5].step = Step {}
  expect not has_stalled(history, limited)

  history[4].step.largest_change = -change
  expect has_stalled(history, limited)
}

data Beat { imbalance: u8, change: i8 }
type Beats = List<Beat> where 1 <= it.size <= 60

fn Beat.round(self) -> Round {
  Round {
    balance: Balance { worst_imbalance: F64(@imbalance % 16), total_imbalance: F64(@imbalance) },
    step: Step { largest_change: F64(@change) },
  }
}

test "flips that repeat are a stall, whatever their cycle" (lead_in: Beats, beats: Beats) {
  var history = lead_in.map(beat => beat.round()), cycle = beats.map(beat => beat.round())
  cycle[0] = Round { ..cycle[0], flips: 1, repeated_flips: 1 }
  while history.size < 3 * max(impatient.patience, max(lead_in.size, cycle.size)) {
    history.extend(cycle)
  }

  expect has_stalled(history, Options { ..impatient, max_change: each(0.5, F64.infinity()) })
}

test "it's no stall while the worst cell's imbalance falls, or the total does" (beats: Beats) {
  is_worst_falling = each(true, false)
  var history = beats.map(beat => beat.round())
  for i, edit round in history {
    falling = 0.99.powi(i)
    if is_worst_falling {
      round.balance.worst_imbalance = falling
    } else {
      round.balance.total_imbalance = falling
    }
  }

  expect not has_stalled(history, impatient)
}

// Returns the reason for a stall whose last check had these cells, with no flow between them.
fn reason_for(cells: [Cell]) -> Problem? {
  var levels = cells.map(cell => cell.level), states = cells.map(cell => cell.state)
  field = WellField([], states)
  snapshot = model.observe(
    edit levels,
    edit states,
    field,
    (edit asked) => {
      asked.copy_from(cells)
      true
    },
    (_, edit _outflows) => true,
  )
  reason_to_give_up(rounds([5.0; 6]), 0, snapshot, balance.measure(snapshot), impatient)
}

fn wet(source: F64) -> Cell { Cell { level: 0.0, state: :wet, source, conductance: 1.0 } }

test "a closed basin's stall names its worst wet cell, the first of any that tie" {
  expect reason_for([wet(1.0), wet(-3.0), wet(3.0)]) == :cut_off(1)

  dry = Cell { level: 0.0, state: :dry, source: 9e-7, leakage: 1.0 }
  expect reason_for([dry, wet(7e-7), wet(8e-7)]) == :cut_off(2)
}

test "it's still a stall with a fixed cell, with leakage, or with a budget that's allowed" {
  other = each(Cell { ..wet(0.0), state: :fixed }, Cell { ..wet(0.0), leakage: 1e-9 }, wet(-3.0))
  expect reason_for([wet(3.0), other]) == :stalled
}

test "a closed basin within the tolerances isn't blamed if a dry cell tips the budget" {
  dry = Cell { level: 0.0, state: :dry, source: 6e-7 }
  expect reason_for([dry, wet(6e-7)]) == :stalled
}

const watching_steps = Options { ..impatient, level_tolerance: 1e-3 }

// The imbalance never changes, and a last round follows that hasn't taken its step.
fn steps(changes: [F64], repeated_flips: Size = 0) -> List<Round> {
  (changes + [0.0]).map(largest_change => Round {
    balance: Balance {},
    flips: repeated_flips,
    repeated_flips,
    step: Step { largest_change },
  })
}

test "steps that keep shrinking are no stall, however slowly, but only with level_tolerance" {
  ratio = each(0.5, -0.5, 0.99999)
  history = steps(List.filled_by(each(5..30), i => ratio.powi(i)), each(0, 1))
  expect not has_stalled(history, watching_steps) and has_stalled(history, impatient)
}

test "steps that shrink unevenly are no stall, unless cells keep flipping" {
  changes = [9.0, 5.0, 7.0, 3.0, 4.0]
  expect not has_stalled(steps(changes), watching_steps)
    and has_stalled(steps(changes, 1), watching_steps)
}

test "steps that stay the same, swing or grow are a stall" {
  expect has_stalled(steps(List.filled(5, each(0.0, 2.0))), watching_steps)
  expect has_stalled(steps([2.0, -2.0, 2.0, -2.0, 2.0]), watching_steps)
  expect has_stalled(steps([1.0, 2.0, 3.0, 4.0, 5.0]), watching_steps)
}

test "steps that repeat are a stall within a few turns, whatever their cycle" (beats: Beats) {
  var changes = List<F64>(), has_ended = false
  for i in 0..5 * max(watching_steps.patience, beats.size) {
    changes.push(F64(beats[i % beats.size].change))
    has_ended = has_ended or has_stalled(steps(changes), watching_steps)
  }

  expect has_ended
}
