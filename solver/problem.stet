// The reasons that a solve can fail.

// Two cells that should act on each other equally, and don't.
pub data Asymmetry {
  cell: Size,
  other: Size,
  forward: F64,   // What a rise of one unit in `cell` does to `other`.
  backward: F64,  // What a rise of one unit in `other` does to `cell`.
}

pub Asymmetry is Shown {
  fn text(self) -> Text {
    "cell {@cell} acts on cell {@other} by {@forward}, but is acted on by {@backward}"
  }
}

// Why a solve failed. Where a case holds an integer, it's the index of the cell to look at,
// unless its comment says otherwise.
pub type Problem =
  | bad_option(Text)  // The option of this name is out of its range.
  | wrong_size  // There isn't one state for each level.
  | bad_level(Size)  // A starting level isn't finite.
  | stopped  // A callback returned false.
  | bad_cell(Size)  // `update` gave a number that isn't finite, or is negative and can't be.
  | forbidden_change(Size)  // `update` changed a level or a state that it may only read.
  | bad_flow(Size)  // `apply` gave a flow that isn't finite.
  | asymmetric(Asymmetry)  // `apply` has a conductance that differs from one side to the other.
  | not_linear(Size)  // `apply` gives a flow that isn't in proportion to the proposed levels.
  | cut_off(Size)  // The cell is in a pocket that has no fixed cell and no leakage.
  | not_positive(Size)  // `apply` sends water uphill near the cell.
  | asymmetric_preconditioner(Asymmetry)  // `precondition` treats two cells unequally.
  | bad_preconditioner  // `precondition` isn't linear, positive and finite.
  | overflow  // The levels or the flows grew too large to compute with.
  | out_of_rounds  // It reached `max_rounds`, and may only need more.
  | flipping  // The solve stalled, with cells going between wet and dry. The report names them.
  | flow_in_dry_cell(Size)  // The model left a source or a conductance in a dry cell.
  | missing_conductance(Size)  // `apply` gives the cell a flow, but `update` no conductance.
  | leaking(F64)  // The outflows that `apply` gives add up to this, and not to 0.
  | stalled  // The imbalance stopped falling, for none of the reasons above.
  | bad_well(Size)  // The well at this place in the list is the first to break Well's ranges.
  | still_moving(Size)  // The flows balance, but the last step broke `level_tolerance`, most here.

pub Problem is Shown {
  fn text(self) -> Text {
    match self {
      :bad_option(name) => "the option {name} is out of range"
      :wrong_size => "there must be one state for each level"
      :bad_level(cell) => "the starting level of cell {cell} isn't finite"
      :stopped => "the model asked to stop"
      :bad_cell(cell) =>
        "update gave cell {cell} a negative conductance or leakage, or a number that isn't finite"
      :forbidden_change(cell) =>
        "update fixed or freed cell {cell}, or moved its level without rewetting it"
      :bad_flow(cell) => "apply gave cell {cell} a flow that isn't finite"
      :asymmetric(pair) => "apply isn't symmetric: {pair}"
      :not_linear(cell) =>
        "apply isn't linear at cell {cell}: sources and thresholds belong in update"
      :cut_off(cell) =>
        "cell {cell} can't balance, as it's cut off from any fixed level or leakage: "
          + "max_change, with enough rounds, lets a pocket fill or drain to an outlet"
      :not_positive(cell) => "apply sends water uphill near cell {cell}: check its signs"
      :asymmetric_preconditioner(pair) => "the preconditioner isn't symmetric: {pair}"
      :bad_preconditioner => "the preconditioner isn't linear, positive and finite"
      :overflow => "the levels or the flows grew too large to compute with"
      :out_of_rounds => "the solve hadn't finished when it reached max_rounds"
      :flipping => "some cells keep flipping between wet and dry"
      :flow_in_dry_cell(cell) => "cell {cell} is dry, but the model still gives it a flow"
      :missing_conductance(cell) =>
        "apply gives cell {cell} a flow, but update gave it no conductance"
      :leaking(lost) =>
        "the outflows from apply add up to {lost} and not 0: are the fixed cells' missing?"
      :stalled => "the imbalance stopped falling: a tolerance may be too tight, or a flow may jump"
      :bad_well(place) => "well {place} is outside the grid or in a fixed cell, "
        + "or has a negative rate or a number that isn't finite"
      :still_moving(cell) => "the flows balance, but the last step asked to move cell {cell} "
        + "by more than level_tolerance"
    }
  }
}
