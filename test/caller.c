// Tests what only a caller in C can show: the real interface, threads, memory and a large grid.
#include <math.h>
#include <pthread.h>
#include <stdio.h>
#include <stdlib.h>
#include <string.h>

#include "basin.h"

#define EXPECT(condition)                                                     \
  do {                                                                        \
    if (!(condition)) {                                                       \
      fprintf(stderr, "%s:%d: failed: %s\n", __FILE__, __LINE__, #condition); \
      exit(1);                                                                \
    }                                                                         \
  } while (0)

static const double TOLERANCE = 1e-3;
static const double SAFE_PUMPING = 60000, OVERPUMPING = 130000;

static aquifer_Report solve(Basin *basin, aquifer_solve_update update, aquifer_solve_apply apply) {
  aquifer_Options options = aquifer_Options_new(TOLERANCE);
  return aquifer_solve((aquifer_MutableF64Slice){basin->levels, basin->size},
                       (aquifer_MutableCellStateSlice){basin->states, basin->size}, &options,
                       update, basin, apply, basin);
}

static bool failed_with(const aquifer_Report *report, int problem) {
  return report->outcome.kind == aquifer_Outcome_failed && report->outcome.failed.kind == problem;
}

static bool have_same_values(const Basin *a, const Basin *b) {
  return memcmp(a->levels, b->levels, a->size * sizeof *a->levels) == 0 &&
         memcmp(a->states, b->states, a->size * sizeof *a->states) == 0;
}

// Checks the basin's levels again, without the library.
static void expect_balanced(Basin *basin, aquifer_F64List yields) {
  size_t size = basin->size;
  aquifer_Cell *cells = calloc(size, sizeof *cells);
  double *outflows = calloc(size, sizeof *outflows);
  EXPECT(cells && outflows);
  for (size_t i = 0; i < size; i++) {
    cells[i] = (aquifer_Cell){.level = basin->levels[i], .state = basin->states[i]};
  }
  basin_update(basin, (aquifer_MutableCellSlice){cells, size});
  basin_apply(basin, (aquifer_F64Slice){basin->levels, size},
              (aquifer_MutableF64Slice){outflows, size});

  // No cell of the basin has two wells.
  EXPECT(yields.size == basin->well_count);
  for (size_t i = 0; i < yields.size; i++) {
    aquifer_Well well = basin->wells[i];
    aquifer_Cell *cell = &cells[well.cell];
    bool is_wet = cell->state == aquifer_CellState_wet;
    EXPECT(yields.data[i] >= (is_wet && cell->level > well.lowest_level ? well.rate : 0));
    EXPECT(yields.data[i] <= (is_wet && cell->level >= well.lowest_level ? well.rate : 0));
    cell->source -= yields.data[i];
  }

  double in = 0, out = 0;
  for (size_t i = 0; i < size; i++) {
    bool is_fixed = cells[i].state == aquifer_CellState_fixed;
    EXPECT(cells[i].state == basin->states[i]);
    EXPECT(is_fixed ? cells[i].level == 500 : fabs(cells[i].source - outflows[i]) <= TOLERANCE);
    double supply = is_fixed ? outflows[i] : cells[i].source;
    in += fmax(supply, 0);
    out += fmax(-supply, 0);
  }
  EXPECT(fabs(in - out) <= 1e-5 * fmax(in, out));
  free(cells);
  free(outflows);
}

static void *expect_solved(void *basin) {
  aquifer_Report report = solve(basin, basin_update, basin_apply);
  EXPECT(report.outcome.kind == aquifer_Outcome_converged);
  EXPECT(report.history.data[report.history.size - 1].dry_cells > 0);
  EXPECT(report.worst_cells.size == 10);
  expect_balanced(basin, report.yields);
  aquifer_drop_Report(&report);
  return NULL;
}

static void threads_get_the_same_answer_as_one_caller(void) {
  enum { THREADS = 4 };
  Basin alone = basin_new(80, SAFE_PUMPING), basins[THREADS];
  expect_solved(&alone);

  pthread_t threads[THREADS];
  for (int i = 0; i < THREADS; i++) {
    basins[i] = basin_new(80, SAFE_PUMPING);
    EXPECT(pthread_create(&threads[i], NULL, expect_solved, &basins[i]) == 0);
  }
  for (int i = 0; i < THREADS; i++) {
    EXPECT(pthread_join(threads[i], NULL) == 0);
    EXPECT(have_same_values(&basins[i], &alone));
    basin_free(&basins[i]);
  }
  basin_free(&alone);
}

static void overpumping_names_the_wells_and_keeps_the_start(void) {
  Basin basin = basin_new(60, OVERPUMPING), start = basin_new(60, OVERPUMPING);
  aquifer_Report report = solve(&basin, basin_update, basin_apply);
  EXPECT(failed_with(&report, aquifer_Problem_flipping));
  EXPECT(have_same_values(&basin, &start));

  aquifer_FlippingCellList flipping = report.flipping_cells;
  EXPECT(flipping.size > 1 && basin.pumping[flipping.data[0].cell] > 0);
  for (size_t i = 1; i < flipping.size; i++) {
    EXPECT(flipping.data[i].flips <= flipping.data[i - 1].flips);
  }
  aquifer_drop_Report(&report);
  basin_free(&basin);
  basin_free(&start);
}

static void expect_yield(size_t side, double pumping, bool is_preconditioned, double wanted) {
  Basin basin = basin_new(side, pumping);
  basin_make_wells(&basin, 5);
  aquifer_Options options = aquifer_Options_new(TOLERANCE);
  aquifer_Report report =
      is_preconditioned
          ? basin_solve(&basin, &options)
          : aquifer_solve_with_wells((aquifer_MutableF64Slice){basin.levels, basin.size},
                                     (aquifer_MutableCellStateSlice){basin.states, basin.size},
                                     (aquifer_WellSlice){basin.wells, basin.well_count}, &options,
                                     basin_update, &basin, basin_apply, &basin);
  EXPECT(report.outcome.kind == aquifer_Outcome_converged);
  EXPECT(fabs(report.history.data[report.history.size - 1].total_yield / wanted - 1) <= 0.005);
  expect_balanced(&basin, report.yields);
  aquifer_drop_Report(&report);
  basin_free(&basin);
}

static void overpumped_wells_are_cut_back(void) {
  expect_yield(60, OVERPUMPING, false, 124500);
  expect_yield(60, OVERPUMPING, true, 124500);
  expect_yield(300, 200000, true, 133170);
}

static void a_well_in_a_negative_cell_is_refused_without_aborting(void) {
  Basin basin = basin_new(60, SAFE_PUMPING);
  basin_make_wells(&basin, 5);
  basin.wells[7].cell = -1;
  aquifer_Options options = aquifer_Options_new(TOLERANCE);
  aquifer_Report report = basin_solve(&basin, &options);
  EXPECT(failed_with(&report, aquifer_Problem_bad_well) && report.outcome.failed.bad_well == 7);
  EXPECT(report.yields.size == 0);
  aquifer_drop_Report(&report);
  basin_free(&basin);
}

static void running_out_of_memory_keeps_the_start(void) {
  Basin basin = basin_new(300, SAFE_PUMPING), start = basin_new(300, SAFE_PUMPING);
  aquifer_Heap heap = {.limit = 100 * basin.size};
  EXPECT(aquifer_TRY(&heap, solve(&basin, basin_update, basin_apply)) == aquifer_OUT_OF_MEMORY);
  EXPECT(have_same_values(&basin, &start));
  basin_free(&basin);
  basin_free(&start);
}

enum { LOPSIDED = 654321 };

// One cell takes the conductance to its east to be a tenth more than its neighbor does.
static bool lopsided_apply(void *context, aquifer_F64Slice proposed, aquifer_MutableF64Slice out) {
  const Basin *basin = context;
  basin_apply(context, proposed, out);
  out.data[LOPSIDED] +=
      0.1 * basin->east[LOPSIDED] * (proposed.data[LOPSIDED] - proposed.data[LOPSIDED + 1]);
  return true;
}

static void one_lopsided_link_is_found_among_a_million_cells(void) {
  Basin basin = basin_new(1000, SAFE_PUMPING);
  aquifer_Report report = solve(&basin, basin_update, lopsided_apply);
  EXPECT(failed_with(&report, aquifer_Problem_asymmetric));
  aquifer_Asymmetry pair = report.outcome.failed.asymmetric;
  EXPECT((pair.cell == LOPSIDED && pair.other == LOPSIDED + 1) ||
         (pair.cell == LOPSIDED + 1 && pair.other == LOPSIDED));
  aquifer_drop_Report(&report);
  basin_free(&basin);
}

static void a_million_cells_balance(void) {
  Basin basin = basin_new(1000, SAFE_PUMPING);
  aquifer_Options options = aquifer_Options_new(TOLERANCE);
  aquifer_Report report = basin_solve(&basin, &options);
  EXPECT(report.outcome.kind == aquifer_Outcome_converged);
  expect_balanced(&basin, report.yields);
  aquifer_drop_Report(&report);
  basin_free(&basin);
}

static void the_basin_goes_on_until_its_levels_stop(void) {
  for (int has_wells = 0; has_wells <= 1; has_wells++) {
    Basin basin = basin_new(300, has_wells ? OVERPUMPING : SAFE_PUMPING);
    if (has_wells) basin_make_wells(&basin, 5);
    aquifer_Options options = aquifer_Options_new(1);
    options.level_tolerance = 1e-6;
    aquifer_Report report = basin_solve(&basin, &options);
    EXPECT(report.outcome.kind == aquifer_Outcome_converged);
    EXPECT(fabs(report.history.data[report.history.size - 2].step.largest_change) <= 1e-6);
    expect_balanced(&basin, report.yields);
    aquifer_drop_Report(&report);
    basin_free(&basin);
  }
}

static void a_basin_that_is_still_moving_keeps_the_start(void) {
  Basin basin = basin_new(60, SAFE_PUMPING), start = basin_new(60, SAFE_PUMPING);
  aquifer_Options options = aquifer_Options_new(TOLERANCE);
  options.level_tolerance = 1e-12;
  options.max_rounds = 25;
  aquifer_Report report = basin_solve(&basin, &options);
  EXPECT(failed_with(&report, aquifer_Problem_still_moving));
  EXPECT(basin.states[report.outcome.failed.still_moving] == aquifer_CellState_wet);
  EXPECT(have_same_values(&basin, &start));
  aquifer_drop_Report(&report);
  basin_free(&basin);
  basin_free(&start);
}

enum { MILLION = 1000000 };

// Each even cell is joined to the next, and gains what `context` points to. The first pair has a
// fixed cell and a well, and the other pairs are ponds.
static bool ponds_update(void *context, aquifer_MutableCellSlice cells) {
  for (size_t i = 0; i < MILLION; i++) {
    cells.data[i].conductance = 100;
    if (i % 2 == 0) cells.data[i].source = *(double *)context;
  }
  cells.data[1].source = -250;
  return true;
}

static bool ponds_apply(void *context, aquifer_F64Slice proposed, aquifer_MutableF64Slice out) {
  for (size_t i = 0; i < MILLION; i++) out.data[i] = 100 * (proposed.data[i] - proposed.data[i ^ 1]);
  return true;
}

static void half_a_million_ponds_are_added_up(void) {
  double *levels = calloc(MILLION, sizeof *levels);
  aquifer_CellState *states = calloc(MILLION, sizeof *states);
  EXPECT(levels && states);
  states[0] = aquifer_CellState_fixed;
  aquifer_Options options = aquifer_Options_new(TOLERANCE);
  options.reduction = 1e-12;

  for (int is_too_much = 1; is_too_much >= 0; is_too_much--) {
    double gain = (is_too_much ? 1.01 : 0.99) * TOLERANCE / (MILLION / 2);
    aquifer_Report report = aquifer_solve((aquifer_MutableF64Slice){levels, MILLION},
                                          (aquifer_MutableCellStateSlice){states, MILLION},
                                          &options, ponds_update, &gain, ponds_apply, NULL);
    EXPECT(is_too_much ? failed_with(&report, aquifer_Problem_cut_off)
                       : report.outcome.kind == aquifer_Outcome_converged);
    aquifer_drop_Report(&report);
  }
  EXPECT(fabs(levels[1] + 2.5) < 0.005 && fabs(levels[MILLION - 1]) < 0.005);
  free(levels);
  free(states);
}

int main(void) {
  threads_get_the_same_answer_as_one_caller();
  overpumping_names_the_wells_and_keeps_the_start();
  overpumped_wells_are_cut_back();
  a_well_in_a_negative_cell_is_refused_without_aborting();
  running_out_of_memory_keeps_the_start();
  one_lopsided_link_is_found_among_a_million_cells();
  a_million_cells_balance();
  the_basin_goes_on_until_its_levels_stop();
  a_basin_that_is_still_moving_keeps_the_start();
  half_a_million_ponds_are_added_up();
}
