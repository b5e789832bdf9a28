// Recognizes that a solve is getting nowhere, and works out why.

import math
import ./balance { Balance }
import ./equations { is_held }
import ./model { Snapshot }
import ./options { Options }
import ./pockets
import ./problem { Problem }
import ./report { Round }

// An imbalance or a step has improved if it's down to less than this fraction.
const improvement = 0.99

// Returns none if the solve should take another step. `last_headway` is the index of the last round
// to make headway that no imbalance shows, or 0. That's a pocket that has filled or drained
// further, a cell that's nearer to a well's lowest level, a ramp that's narrowed down, or the start
// of careful or short steps.
pub fn reason_to_give_up(
  history: [Round],
  last_headway: Size,
  snapshot: Snapshot,
  measured: Balance,
  options: Options,
) -> Problem? {
  require options.patience >= 2

  claim if result is none { history.size < options.max_rounds }

  // A solve that has just made headway is never given up on early.
  claim if last_headway == history.size - 1 and history.size < options.max_rounds { result is none }

  if has_stalled(history, options, last_headway) {
    return diagnose(history, snapshot, measured, options)
  }

  if history.size >= options.max_rounds { Problem.out_of_rounds } else { none }
}

fn has_stalled(history: [Round], options: Options, last_headway: Size = 0) -> Bool {
  require options.patience >= 2

  is_stuck(history, options.patience, last_headway, options)
    or is_stuck(history, long_span(history, options), last_headway, options)
}

// Each part of a slow cycle can look like progress. This span grows until it holds a whole cycle,
// and leaves out the first third of the solve, which any later round might improve on.
fn long_span(history: [Round], options: Options) -> Int { max(options.patience, history.size / 3) }

// Compares the last `span` rounds with as many before them.
fn is_stuck(history: [Round], span: Int, last_headway: Size, options: Options) -> Bool {
  require span >= 2

  if history.size / 2 < span or last_headway >= history.size - span { return false }
  recent = history.last_items(span)
  earlier = history[..history.size - span].last_items(span)

  // A cell that's put back each time it rewets can head one way forever.
  is_going_round = keeps_flipping(earlier) and keeps_flipping(recent)
  not (has_improved(earlier, recent)
    or is_shoreline_moving(recent)
    or (is_held_back(recent, options.max_change) and not is_going_round)
    or (options.watches_levels() and are_steps_shrinking(history, span, is_going_round)))
}

// Until a well's cone of depression reaches a boundary, its imbalance only spreads out. So the
// worst cell's can fall for a long time before the total does.
fn has_improved(earlier: [Round], recent: [Round]) -> Bool {
  has_fallen(earlier, recent, round => round.balance.total_imbalance)
    or has_fallen(earlier, recent, round => round.balance.worst_imbalance)
}

// The levels in clay can have far to go after the imbalance is down to the sand's rounding. The
// last round hasn't taken its step yet.
fn are_steps_shrinking(history: [Round], span: Int, is_going_round: Bool) -> Bool {
  require 2 <= span <= history.size / 2

  stepped = history[..history.size - 1]
  if step_size(stepped[stepped.size - 1]) < step_size(stepped[stepped.size - 2]) { return true }

  // Loose steps shrink unevenly. Among cells that keep flipping, such a fall is mostly chance.
  earlier = stepped[..stepped.size - span].last_items(span)
  not is_going_round and has_fallen(earlier, stepped.last_items(span), step_size)
}

fn step_size(round: Round) -> F64 { round.step.largest_change.abs() }

// Either the best round or the worst may show the progress. The best alone would miss a recovery
// from a first step that made things worse, and the worst alone would give up at one bad round.
fn has_fallen(earlier: [Round], recent: [Round], figure: fn(Round) -> F64) -> Bool {
  (earlier_best, earlier_worst) = range_of(earlier, figure)
  (recent_best, recent_worst) = range_of(recent, figure)
  recent_best < improvement * earlier_best or recent_worst < improvement * earlier_worst
}

fn range_of(rounds: [Round], figure: fn(Round) -> F64) -> (F64, F64) {
  var best = F64.infinity(), worst = 0.0
  for round in rounds {
    best = min(best, figure(round))
    worst = max(worst, figure(round))
  }

  (best, worst)
}

// A wetting front may gain just one cell a round, and the imbalance needn't fall until it stops.
fn is_shoreline_moving(rounds: [Round]) -> Bool {
  rounds.any(round => round.flips > 2 * round.repeated_flips)
}

fn keeps_flipping(rounds: [Round]) -> Bool { rounds.any(round => round.repeated_flips > 0) }

// Says whether the levels are heading one way as fast as `max_change` lets them. The last round
// hasn't taken its step yet.
fn is_held_back(rounds: [Round], max_change: F64) -> Bool {
  require rounds.size >= 1

  stepped = rounds[..rounds.size - 1]
  stepped.all(round => round.step.largest_change > max_change)
    or stepped.all(round => round.step.largest_change < -max_change)
}

// Returns the most specific reason for a stall that the last round shows.
fn diagnose(history: [Round], snapshot: Snapshot, measured: Balance, options: Options) -> Problem {
  require options.patience >= 2

  if keeps_flipping(history.last_items(long_span(history, options))) { return :flipping }

  if find_stranded(snapshot, measured, options) is some(cell) {
    if snapshot.cells[cell].state is :dry { return :flow_in_dry_cell(cell) }
    return if snapshot.outflows[cell] == 0.0 { :cut_off(cell) } else { :missing_conductance(cell) }
  }

  // What leaves one cell enters another, so the outflows should add up to 0.
  lost = math.exact_sum(snapshot.outflows)
  rounding = 16.0 * F64.epsilon() * math.sum_of(snapshot.outflows, flow => flow.abs())
  if lost.abs() > max(measured.budget.allowance(options), measured.total_imbalance + rounding) {
    return :leaking(lost)
  }

  // With a low `max_iterations`, no step may have come upon the pocket.
  if pockets.is_closed_basin(snapshot.cells, measured.budget, options)
      and not pockets.can_wells_balance(snapshot, pockets.tolerance(measured.budget, options))
      and worst_wet_cell(snapshot) is some(cell) {
    return :cut_off(cell)
  }

  :stalled
}

// Returns the first of any that tie.
fn worst_wet_cell(snapshot: Snapshot) -> Size? {
  var worst_cell: Size? = none, worst = -1.0
  for i, cell in snapshot.cells {
    amount = balance.imbalance(cell, snapshot.outflows[i]).abs()
    if cell.state is :wet and amount > worst { (worst_cell, worst) = (i, amount) }
  }

  worst_cell
}

// The equations leave out the imbalance of a cell that's held. If those alone break a tolerance,
// this returns the worst of them, but never a lone cell if those are within the tolerances.
pub fn find_stranded(snapshot: Snapshot, measured: Balance, options: Options) -> Size? {
  claim if result is some(cell) { cell < snapshot.cells.size }

  are_lone_excused = pockets.lone_total(snapshot) <= pockets.tolerance(measured.budget, options)
  var worst_cell: Size? = none, worst = 0.0, total = 0.0
  for i, cell in snapshot.cells {
    if not is_held(cell) { continue }
    is_alone = pockets.is_alone(cell, snapshot.outflows[i])
    imbalance = if is_alone {
      pockets.lone_gain(snapshot, i)
    } else {
      balance.imbalance(cell, snapshot.outflows[i])
    }

    total += imbalance
    if are_lone_excused and is_alone { continue }
    if imbalance.abs() > worst { (worst_cell, worst) = (i, imbalance.abs()) }
  }

  allowance = measured.budget.allowance(options)
  if worst > options.cell_tolerance or total.abs() > allowance { worst_cell } else { none }
}
