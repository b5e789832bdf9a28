// A law that can't be stated on the exports, since a callback from C might wait forever.

import ./aquifer
import ./solver/model { Cell, CellState }
import ./solver/options { Options }

// This stands for any model whose callbacks return, whatever they answer.
pub port AnyModel {
  update(edit cells: [Cell]) -> Bool
  apply(proposed: [F64], edit outflows: [F64]) -> Bool
  precondition(imbalances: [F64], edit changes: [F64]) -> Bool
}

pub fn every_solve_ends(
  edit levels: [F64],
  edit states: [CellState],
  options: Options,
  is_preconditioned: Bool,
) {
  claim terminates

  if is_preconditioned {
    _ = aquifer.solve_preconditioned(
      edit levels,
      edit states,
      options,
      (edit cells) => AnyModel.update(edit cells),
      (proposed, edit outflows) => AnyModel.apply(proposed, edit outflows),
      (imbalances, edit changes) => AnyModel.precondition(imbalances, edit changes),
    )
  } else {
    _ = aquifer.solve(
      edit levels,
      edit states,
      options,
      (edit cells) => AnyModel.update(edit cells),
      (proposed, edit outflows) => AnyModel.apply(proposed, edit outflows),
    )
  }
}
