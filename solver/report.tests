import ./problem { Asymmetry }

test "an explanation names the cell that its problem holds" {
  pair = Asymmetry { cell: 42, other: 7, forward: -1.0, backward: -2.0 }
  problems: List<Problem> = [
    :bad_level(42),
    :bad_cell(42),
    :forbidden_change(42),
    :bad_flow(42),
    :asymmetric(pair),
    :not_linear(42),
    :cut_off(42),
    :not_positive(42),
    :asymmetric_preconditioner(pair),
    :flow_in_dry_cell(42),
    :missing_conductance(42),
  ]
  for problem in problems { expect Outcome.failed(problem).explain().contains("cell 42") }
}

expect Outcome.failed(:asymmetric(Asymmetry { cell: 1, other: 2, forward: -3.0, backward: -4.5 }))
    .explain()
  == "apply isn't symmetric: cell 1 acts on cell 2 by -3, but is acted on by -4.5"

expect Outcome.failed(:bad_well(42)).explain().starts_with("well 42 ")

expect Outcome.failed(:cut_off(1))
  .explain()
  .contains("max_change, with enough rounds, lets a pocket")
