// Laws about the callbacks themselves. These can't be stated on the exports, since a claim can't
// name a callback, and one from C might wait forever.

import ./aquifer
import ./solver/model { Cell, CellState }
import ./solver/options { Options }
import ./solver/outer_loop
import ./solver/report { Report }
import ./solver/wells { Well }

// This stands for any model whose callbacks return, whatever they answer.
pub port AnyModel {
  update(edit cells: [Cell]) -> Bool
  apply(proposed: [F64], edit outflows: [F64]) -> Bool
  precondition(imbalances: [F64], edit changes: [F64]) -> Bool
}

spec fn has_asked_to_stop() -> Bool {
  AnyModel.update returned false
    or AnyModel.apply returned false
    or AnyModel.precondition returned false
}

pub fn solve_any_model(
  edit levels: [F64],
  edit states: [CellState],
  wells: List<Well>?,
  options: Options,
  is_preconditioned: Bool,
) -> Report {
  claim terminates

  // The model is only called within one run of the outer loop, so its rules cover the whole solve.
  claim if succeeds { outer_loop.converge.calls.size == 1 }
  claim never uses model.call_update except [outer_loop.converge]
  claim never uses model.call_apply except [outer_loop.converge]
  claim never uses model.call_precondition except [outer_loop.converge]

  // No call goes around those three functions, where the exports' claims wouldn't see it.
  claim AnyModel.update.calls.size == model.call_update.calls.size
  tested claim AnyModel.apply.calls.size == model.call_apply.calls.size
  tested claim AnyModel.precondition.calls.size == model.call_precondition.calls.size

  if wells is some(given) and is_preconditioned {
    aquifer.solve_preconditioned_with_wells(
      edit levels,
      edit states,
      given,
      options,
      (edit cells) => AnyModel.update(edit cells),
      (proposed, edit outflows) => AnyModel.apply(proposed, edit outflows),
      (imbalances, edit changes) => AnyModel.precondition(imbalances, edit changes),
    )
  } else if wells is some(given) {
    aquifer.solve_with_wells(
      edit levels,
      edit states,
      given,
      options,
      (edit cells) => AnyModel.update(edit cells),
      (proposed, edit outflows) => AnyModel.apply(proposed, edit outflows),
    )
  } else if is_preconditioned {
    aquifer.solve_preconditioned(
      edit levels,
      edit states,
      options,
      (edit cells) => AnyModel.update(edit cells),
      (proposed, edit outflows) => AnyModel.apply(proposed, edit outflows),
      (imbalances, edit changes) => AnyModel.precondition(imbalances, edit changes),
    )
  } else {
    aquifer.solve(
      edit levels,
      edit states,
      options,
      (edit cells) => AnyModel.update(edit cells),
      (proposed, edit outflows) => AnyModel.apply(proposed, edit outflows),
    )
  }
}

// The exports' claims take the next three functions' word for what the model said. Each makes one
// call, passes the question and the answer on untouched, and fails just when that call says false.

pub fn update_is_relayed(edit cells: [Cell]) {
  claim AnyModel.update.calls.size == 1
  claim before AnyModel.update(asked) { identical(asked, old cells) }
  claim last AnyModel.update(answer) returned _ and identical(answer, cells)
  claim if has_asked_to_stop() { fails :stopped } else { succeeds }

  model.call_update(edit cells, (edit asked) => AnyModel.update(edit asked))
}

pub fn apply_is_relayed(levels: [F64], edit outflows: [F64]) {
  claim AnyModel.apply.calls.size == 1
  claim before AnyModel.apply(asked, blank) {
    identical(asked, levels) and identical(blank, old outflows)
  }

  claim last AnyModel.apply(_, answer) returned _ and identical(answer, outflows)
  claim if has_asked_to_stop() { fails :stopped } else { succeeds }

  model.call_apply(
    levels,
    edit outflows,
    (asked, edit answer) => AnyModel.apply(asked, edit answer),
  )
}

pub fn precondition_is_relayed(imbalances: [F64], edit changes: [F64]) {
  claim AnyModel.precondition.calls.size == 1
  claim before AnyModel.precondition(asked, blank) {
    identical(asked, imbalances) and identical(blank, old changes)
  }

  claim last AnyModel.precondition(_, answer) returned _ and identical(answer, changes)
  claim if has_asked_to_stop() { fails :stopped } else { succeeds }

  model.call_precondition(
    imbalances,
    edit changes,
    (asked, edit answer) => AnyModel.precondition(asked, edit answer),
  )
}
