// A small groundwater model, standing in for the office's own: one unconfined layer under a
// made-up desert basin, 40 km square. Its units are meters and days.
//
// Rain on the western hills flows east, around a buried ridge, to an oasis whose level is fixed. A
// well field and a spring take some of it on the way.
#ifndef BASIN_H
#define BASIN_H

#include "aquifer.h"

typedef struct {
  size_t side, size;  // The cells along one edge, and in all. Cell i is in row i / side.
  double *levels;
  aquifer_CellState *states;
  double *bedrock;
  double *rain, *pumping;  // In cubic meters a day.
  double *spring;          // The conductance of the spring's bed.
  double *beside;          // The mean level of the wet neighbors.
  double *east, *south;    // The conductances to those neighbors, as of the last update.
  double *inverse_pivot;   // The preconditioner's, as of the last update.
  aquifer_Well *wells;     // The pumps, if they've been handed over to the solver.
  size_t well_count;
} Basin;

// `pumping` is the whole well field's rate.
Basin basin_new(size_t side, double pumping);
void basin_free(Basin *basin);

// Takes the pumps out of the model's sources, and makes each pumped cell a well that may draw the
// water down to `height` above its bedrock.
void basin_make_wells(Basin *basin, double height);

// The solver's callbacks. Their context is a Basin.
bool basin_update(void *context, aquifer_MutableCellSlice cells);
bool basin_apply(void *context, aquifer_F64Slice proposed, aquifer_MutableF64Slice outflows);
bool basin_precondition(void *context, aquifer_F64Slice imbalances, aquifer_MutableF64Slice changes);

aquifer_Report basin_solve(Basin *basin, const aquifer_Options *options);

#endif
