// Records what a model is asked and what it answers, and judges a solve by that alone. It calls
// none of the solver's code.

import ./balance { Balance, Budget, CellImbalance }
import ./model { Apply, Cell, CellState, Precondition, Update }
import ./options { Options }
import ./report { FlippingCell, Report }
import ./wells { Well }

// A solve's report, and the levels and states that it left.
pub data Run { report: Report, levels: List<F64>, states: List<CellState> }

// Expects the start to have balanced, and says whether `level_tolerance` lets it stand.
pub fn Run.keeps_start(self, options: Options) -> Bool {
  first = @report.history[0]
  expect first.flips == 0 and first.balance.is_acceptable(options)
  options.level_tolerance == 0.0
    or (first.step.largest_change.abs() <= options.level_tolerance and first.step.reduction != 1.0)
}

// The cells that `update` was given, its answer, and the answer of the next `apply`. Once it has
// those, the wells' yields are taken off the cells' sources.
data Check {
  asked: List<Cell>,
  cells: List<Cell>,
  outflows: List<F64> = [],
  yields: List<F64> = [],
  has_sink: Bool = false,  // The model itself takes water out of a wet cell.
}

pub type Transcript {
  start_levels: List<F64>,
  start_states: List<CellState>,
  wells: List<Well>,
  checks: List<Check> = [],
  unfinished: Check? = none,  // An update that no `apply` has followed yet.
  last_proposed: List<F64> = [],
  is_stopped: Bool = false,
}

pub fn Transcript.new(start_levels: [F64], start_states: [CellState], wells: [Well]) -> Transcript {
  Transcript { start_levels, start_states, wells }
}

// The three callbacks share one transcript through this port.
pub port Recorder {
  note_update(asked: [Cell], cells: [Cell], goes_on: Bool)
  note_apply(proposed: [F64], outflows: [F64], goes_on: Bool)
  note_precondition(goes_on: Bool)
}

pub fn record_update(edit cells: [Cell], update: Update) -> Bool {
  asked = copy cells
  goes_on = update(edit cells)
  Recorder.note_update(asked, cells, goes_on)
  goes_on
}

pub fn record_apply(proposed: [F64], edit outflows: [F64], apply: Apply) -> Bool {
  expect outflows.all(flow => flow == 0.0)
  goes_on = apply(proposed, edit outflows)
  Recorder.note_apply(proposed, outflows, goes_on)
  goes_on
}

pub fn record_precondition(
  imbalances: [F64],
  edit changes: [F64],
  precondition: Precondition,
) -> Bool {
  expect changes.all(change => change == 0.0)
  goes_on = precondition(imbalances, edit changes)
  Recorder.note_precondition(goes_on)
  goes_on
}

pub Transcript is Recorder {
  fn note_update(edit self, asked: [Cell], cells: [Cell], goes_on: Bool) {
    @note_call(goes_on)
    expect @unfinished is none
    expect asked.all(cell => cell == Cell { level: cell.level, state: cell.state })
    if @checks.last() is some(previous) {
      // Only the model changes a state, and the solver moves only the wet cells.
      expect states_of(asked) == states_of(previous.cells)
      for i, cell in asked {
        expect cell.state is :wet or cell.level == previous.cells[i].level
      }
    } else {
      expect bits(levels_of(asked)) == bits(@start_levels) and states_of(asked) == @start_states
    }

    has_sink = cells.any(cell => cell.state is :wet and cell.source < 0.0)
    @unfinished = Check { asked, cells, has_sink }
  }

  fn note_apply(edit self, proposed: [F64], outflows: [F64], goes_on: Bool) {
    @note_call(goes_on)
    @last_proposed = proposed
    begun = @unfinished.take() else return
    expect proposed == levels_of(begun.cells)
    if goes_on and outflows.all(flow => flow.is_finite()) {
      yields = @wells.map(well => plain_yield(well, @wells, begun.cells, outflows))
      var cells = copy begun.cells
      for i, well in @wells { cells[well.cell].source -= yields[i] }
      @checks.push(Check { ..begun, cells, outflows, yields })
    }
  }

  fn note_precondition(edit self, goes_on: Bool) { @note_call(goes_on) }
}

// The rule for a well, from the whole list each time. Its sums go in the solver's order, so that
// the audit can be exact.
fn plain_yield(well: Well, wells: [Well], cells: [Cell], outflows: [F64]) -> F64 {
  cell = cells[well.cell]
  if cell.state is :dry or cell.level < well.lowest_level or well.rate == 0.0 { return 0.0 }
  if cell.level > well.lowest_level { return well.rate }

  others = wells.filter(other => other.cell == well.cell).sorted_by(other => -other.rate)
  var deeper_levels =
    others.map(other => other.lowest_level).filter(level => level < cell.level).sorted()
  deeper_levels.dedup()
  left = cell.source
    - outflows[well.cell]
    - total(deeper_levels.map(level => total(rates_at(others, level))))

  tied = rates_at(others, cell.level)
  if left >= total(tied) { return well.rate }
  (left / total(tied.map(rate => rate / tied[0])) * (well.rate / tied[0])).clamp(0.0, well.rate)
}

fn rates_at(wells: [Well], lowest_level: F64) -> List<F64> {
  wells.filter(well => well.lowest_level == lowest_level).map(well => well.rate)
}

fn Transcript.note_call(edit self, goes_on: Bool) {
  expect not @is_stopped
  @is_stopped = not goes_on
}

// Expects the run to have kept each of the rules in NOTES.md.
pub fn Transcript.audit(self, run: Run, options: Options) {
  expect (run.report.outcome == :failed(:stopped)) == @is_stopped

  // The solve succeeds at the first check that passes with its levels still, and at no other.
  expect run.report.history.size == @checks.size
  passed = List
    .filled_by(
      @checks.size,
      i => @checks[i].passes(options) and not @is_moving(i, run.report, options),
    )
    .find(true)
  if run.report.outcome is :converged {
    expect passed == @checks.size - 1
    cells = @checks[@checks.size - 1].cells
    expect run.levels == levels_of(cells) and run.states == states_of(cells)
    expect run.levels == @last_proposed
    if options.level_tolerance > 0.0 { @audit_last_step(run.report, options) }
    if @checks.size == 1 { expect bits(run.levels) == bits(@start_levels) }
    for i, state in @start_states {
      if state is :fixed {
        expect run.levels[i].bits() == @start_levels[i].bits() and run.states[i] is :fixed
      }
    }
  } else {
    expect passed is none
    expect bits(run.levels) == bits(@start_levels) and run.states == @start_states
  }

  // Giving up in a round whose flows pass has a reason of its own.
  has_passed = @checks.last() is some(check) and check.passes(options)
  match run.report.outcome {
    :failed(:still_moving(cell)) => { expect has_passed and run.states[cell] is not :fixed }
    :failed(:stalled | :out_of_rounds | :flipping) => { expect not has_passed }
    else => {}
  }

  @audit_history(run.report, options)
  @audit_steps(run.report, options)
  @audit_depths()
  ranked = @checks.last().map(check => check.ranked_cells()) else []
  expect run.report.worst_cells == ranked.first_items(options.worst_count)
  expect run.report.yields == (@checks.last().map(check => check.yields) else [])
}

// Says whether the step before this round broke `level_tolerance`, by the report's word or by what
// the model saw. The start is judged by the step after it.
fn Transcript.is_moving(self, round: Size, report: Report, options: Options) -> Bool {
  if options.level_tolerance == 0.0 { return false }
  step = report.history[max(round - 1, 0)].step

  // A pocket that fills or drains asks for more than any tolerance, and is given `max_change`.
  is_drift = step.reduction == 1.0 and step.largest_change.abs() == options.max_change
  if step.largest_change.abs() > options.level_tolerance or is_drift { return true }

  // The model doesn't see the step of a solve that ends in its first round.
  if @checks.size == 1 { return report.outcome is :failed(_) }
  (before, after) = (@checks[max(round - 1, 0)].cells, @checks[max(round, 1)].asked)
  moved_far = @checks[round].cells_where(i => {
    distance = (after[i].level - before[i].level).abs()
    is_lone = before[i].conductance + before[i].leakage == 0.0
    has_landed = @wells.any(well => well.cell == i and well.lowest_level == after[i].level)
    distance > options.level_tolerance + 2.0 * F64.epsilon() * after[i].level.abs()
      or (is_lone and distance > 0.0 and not has_landed)
  })

  not moved_far.is_empty()
}

// The step that a success rests on was solved to a millionth, or ran out of iterations, or left
// only rounding. What it left in a pond within the tolerances isn't known here.
fn Transcript.audit_last_step(self, report: Report, options: Options) {
  round = max(@checks.size - 2, 0)
  step = report.history[round].step
  if step.reduction <= 1e-6 or step.iterations == options.max_iterations { return }
  scale = total(@checks[round].cells.map(cell => cell.conductance * cell.level.abs()))
  expect step.reduction * report.history[round].balance.worst_imbalance
    <= 16.0 * F64.epsilon() * scale
}

fn Transcript.audit_history(self, report: Report, options: Options) {
  expect @checks.size <= options.max_rounds

  var counts = List.filled_by(@start_states.size, cell => FlippingCell { cell, flips: 0 })
  for i, round in report.history {
    flipped = @checks[i].flipped()
    for cell in flipped { counts[cell].flips += 1 }

    expect round.balance == @checks[i].balance()
    expect round.dry_cells == @checks[i].cells.count(cell => cell.state is :dry)
    expect round.flips == flipped.size
    expect round.total_yield == total(@checks[i].yields)
    expect round.short_wells
      == List
        .filled_by(@wells.size, k => @checks[i].yields[k] < @wells[k].rate)
        .count(is_short => is_short)
    expect round.repeated_flips == flipped.count(cell => counts[cell].flips >= options.flip_limit)
  }

  expect report.flipping_cells.sorted_by(named => named.cell)
    == counts.filter(count => count.flips >= options.flip_limit)
  expect report.flipping_cells.map(named => -named.flips).is_sorted()
}

fn Transcript.audit_steps(self, report: Report, options: Options) {
  expect report.history.all(round => round.step.iterations <= options.max_iterations)
  for i in 1..@checks.size {
    for cell, moved in @checks[i].asked {
      rounding = 2.0 * F64.epsilon() * (moved.level.abs() + options.max_change)
      expect (moved.level - @checks[i - 1].cells[cell].level).abs() <= options.max_change + rounding
    }
  }
}

// With no other way out, water can't fall below the wells' lowest levels and all the other water.
fn Transcript.audit_depths(self) {
  deepest_well =
    @wells.filter(well => well.rate > 0.0).map(well => well.lowest_level).min() else return
  for i in 1..@checks.size {
    if @checks[i - 1].has_sink { continue }
    water = levels_of(@checks[i - 1].cells.filter(cell => cell.state is not :dry))
    deepest = min(deepest_well, water.min() else deepest_well)
    expect @checks[i].asked.all(cell => cell.state is :dry or cell.level >= deepest)
  }
}

fn Check.passes(self, options: Options) -> Bool {
  Budget { added, removed, from_fixed } = @balance().budget
  missing = (added - removed + from_fixed).abs()
  @flipped().is_empty()
    and @imbalances().all(entry => entry.imbalance.abs() <= options.cell_tolerance)
    and missing <= max(options.budget_floor, options.budget_tolerance * max(added, removed))
}

fn Check.flipped(self) -> List<Size> { @cells_where(i => @cells[i].state != @asked[i].state) }

fn Check.imbalances(self) -> List<CellImbalance> {
  @cells_where(i => @cells[i].state is not :fixed)
    .map(cell => CellImbalance { cell, imbalance: @cells[cell].source - @outflows[cell] })
}

fn Check.ranked_cells(self) -> List<CellImbalance> {
  @imbalances().filter(entry => entry.imbalance != 0.0).sorted_by(entry => -entry.imbalance.abs())
}

fn Check.balance(self) -> Balance {
  amounts = @imbalances().map(entry => entry.imbalance.abs())
  sources = @cells.filter(cell => cell.state is not :fixed).map(cell => cell.source)
  Balance {
    worst_imbalance: amounts.max() else 0.0,
    total_imbalance: total(amounts),
    budget: Budget {
      added: total(sources.filter(source => source > 0.0)),
      removed: -total(sources.filter(source => source < 0.0)),
      from_fixed: total(@cells_where(i => @cells[i].state is :fixed).map(i => @outflows[i])),
    },
  }
}

fn Check.cells_where(self, is_wanted: fn(Size) -> Bool) -> List<Size> {
  List<Size>.filled_by(@cells.size, i => i).filter(is_wanted)
}

// Adds in order, so that the sums can be compared exactly.
fn total(amounts: [F64]) -> F64 {
  var sum = 0.0
  for amount in amounts { sum += amount }
  sum
}

fn levels_of(cells: [Cell]) -> List<F64> { cells.map(cell => cell.level) }
fn states_of(cells: [Cell]) -> List<CellState> { cells.map(cell => cell.state) }
fn bits(levels: [F64]) -> List<u64> { levels.map(level => level.bits()) }
