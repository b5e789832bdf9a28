// What a solve tells its caller, and the journal that collects it along the way.

import ./balance { Balance, CellImbalance }
import ./model { CellState, Snapshot }
import ./options { Options }
import ./problem { Problem }
import ./report_promises {
  is_balance_of, last_yields, names_flipping_cells, ranks_last_check, records_checks, states_after,
  times_flipped,
}

pub type Outcome = converged | failed(Problem)

pub Outcome is Shown {
  fn text(self) -> Text { @explain() }
}

// Says in a sentence how the solve ended.
export fn Outcome.explain(self) -> Text {
  match self {
    :converged => "every cell balances, and so does the whole aquifer"
    :failed(problem) => problem.text()
  }
}

// One move of the levels.
pub data Step {
  iterations: Int = 0,        // How many iterations of conjugate gradients it took.
  reduction: F64 = 0.0,       // The fraction of the residual that those left.
  largest_change: F64 = 0.0,  // The largest change of a level that they asked for, with its sign.

  // The fraction of each change that was made. A cell goes further if it lands at a well's lowest
  // level, and less far if it stops where its evaporation fades or is held up above the wells.
  damping: F64 = 0.0,
}

// One pass of the outer loop, which updates the model, checks the balance and then takes a step.
pub data Round {
  balance: Balance,
  dry_cells: Size = 0,
  flips: Size = 0,           // How many cells the update dried or rewetted.
  repeated_flips: Size = 0,  // How many of those cells keep flipping.
  step: Step = Step {},      // It's all zero if the round took no step.
  total_yield: F64 = 0.0,    // What the wells yielded together.
  short_wells: Size = 0,     // How many of them yielded less than their rates.
}

// A cell, and how many times it dried or rewetted.
pub data FlippingCell { cell: Size, flips: Int }

// Its lists are filled in as far as the solve got, even if it failed.
pub data Report {
  outcome: Outcome,
  history: List<Round>,                // The first round is of the starting levels.
  worst_cells: List<CellImbalance>,    // Those of the last round, worst first.
  flipping_cells: List<FlippingCell>,  // All that reached `flip_limit`, most flips first.
  yields: List<F64>,                   // Each well's in the last round, in the caller's order.
}

pub type Journal {
  pub readonly history: List<Round> = [],
  pub readonly worst_count: Int,
  worst_cells: List<CellImbalance> = [],
  yields: List<F64> = [],
  flips: Map<Size, Int> = Map(),  // How many times each cell has dried or rewetted.

  // The starting states, and the model's answers in each round. These take no memory.
  pub readonly start: ProofOnly<List<CellState>>,
  pub readonly checks: ProofOnly<List<Snapshot>> = proof_only([]),
}
  claim records_checks(@history, @start, @checks)
  claim ranks_last_check(@worst_cells, @checks, @worst_count)
  claim identical(@yields, last_yields(@checks))
  claim is_true_tally(@flips, @start, @checks)

spec fn is_true_tally(flips: Map<Size, Int>, start: [CellState], checks: [Snapshot]) -> Bool {
  opaque
  every cell: Size {
    (flips.get(cell) else 0) == times_flipped(start, checks, cell)
  }
}

pub fn Journal.new(start: [CellState], worst_count: Int) -> Journal {
  claim result.is_of(start, []) and result.worst_count == worst_count

  Journal { worst_count, start: proof_only(start) }
}

pub spec fn Journal.is_of(self, start: [CellState], checks: [Snapshot]) -> Bool {
  identical(@start, start) and identical(@checks, checks)
}

spec fn Journal.flips_of(self, cell: Size) -> Int { @flips.get(cell) else 0 }

pub fn Journal.begin_round(edit self, snapshot: Snapshot, measured: Balance, options: Options) {
  proved require is_balance_of(measured, snapshot)
  proved require snapshot.lists_flips_since(states_after(@start, @checks))

  claim @is_of(old @start, old @checks + [snapshot])
  claim @history.size == old @history.size + 1
  claim every i: Size {
    @flips_of(i) == (old self).flips_of(i) + snapshot.flipped.count(flipped => flipped == i)
  }

  var repeated_flips = 0
  for at, cell in snapshot.flipped {
    invariant every i: Size {
      @flips_of(i) == (old self).flips_of(i) + snapshot.flipped[..at].count(flipped => flipped == i)
    }

    edit flips = @flips.get_or_insert(cell, 0)
    flips += 1
    if flips >= options.flip_limit { repeated_flips += 1 }
  }

  dry_cells = snapshot.cells.count(cell => cell.state is :dry)
  @history.push(Round {
    balance: measured,
    dry_cells,
    flips: snapshot.flipped.size,
    repeated_flips,
    total_yield: snapshot.pumping.total,
    short_wells: snapshot.pumping.short_wells,
  })

  @worst_cells = balance.worst_cells(snapshot, @worst_count)
  @yields = snapshot.pumping.yields
  @checks = proof_only(@checks + [snapshot])
  prove every i: Size {
    @flips_of(i) == (old self).flips_of(i) + snapshot.flipped.count(flipped => flipped == i)
  }

  prove every i: Size {
    times_flipped(@start, @checks, i)
      == times_flipped(@start, old @checks, i) + snapshot.flipped.count(flipped => flipped == i)
  }
}

pub fn Journal.end_round(edit self, step: Step) {
  require @history.size > 0

  claim @is_of(old @start, old @checks) and @history.size == old @history.size

  @history[@history.size - 1].step = step
}

pub fn Journal.report(take self, outcome: Outcome, options: Options) -> Report {
  claim records_checks(result.history, old @start, old @checks)
  claim ranks_last_check(result.worst_cells, old @checks, old @worst_count)
  claim names_flipping_cells(result.flipping_cells, old @start, old @checks, options)
  claim identical(result.yields, last_yields(old @checks))

  // It names every cell that reached the limit, and no other.
  claim every cell, flips in old @flips {
    if flips >= options.flip_limit { result.flipping_cells.has(FlippingCell { cell, flips }) }
  }

  claim every named in result.flipping_cells {
    named.flips >= options.flip_limit and named.flips == (old self).flips_of(named.cell)
  }

  var flipping_cells = List<FlippingCell>()
  for cell, flips in @flips {
    if flips >= options.flip_limit { flipping_cells.push(FlippingCell { cell, flips }) }
  }

  flipping_cells.sort_with((a, b) => a.flips > b.flips)
  Report { outcome, history: @history, worst_cells: @worst_cells, flipping_cells, yields: @yields }
}
