// Solves the basin, and prints the solver's report and a map of the levels.
//
//     demo [CELLS_PER_SIDE [CUBIC_METERS_PUMPED_A_DAY [METERS_ABOVE_BEDROCK]]]
//
// The third figure makes each pumped cell a well, which may draw the water down that far.
#include <inttypes.h>
#include <math.h>
#include <stdio.h>
#include <stdlib.h>

#include "basin.h"

static void print_history(aquifer_RoundList history) {
  puts("round  worst cell  discrepancy     dry   flips  iterations    change  damping");
  for (size_t i = 0; i < history.size; i++) {
    const aquifer_Round *round = &history.data[i];
    printf("%5zu  %10.2e  %11.2e  %6" PRId64 "  %6" PRId64 "  %10" PRId64 "  %8.2g  %7.2g\n", i,
           round->balance.worst_imbalance, aquifer_Budget_discrepancy(&round->balance.budget),
           round->dry_cells, round->flips, round->step.iterations, round->step.largest_change,
           round->step.damping);
  }

  if (history.size == 0) return;
  aquifer_Budget budget = history.data[history.size - 1].balance.budget;
  printf("\nBudget in m3/day: %.1f added, %.1f removed, %.1f from the oasis\n", budget.added,
         budget.removed, budget.from_fixed);
}

static void print_wells(const Basin *basin, aquifer_RoundList history) {
  if (!basin->wells || history.size == 0) return;
  double asked = 0;
  for (size_t i = 0; i < basin->well_count; i++) asked += basin->wells[i].rate;
  const aquifer_Round *last = &history.data[history.size - 1];
  printf("Wells in m3/day: %zu ask for %.0f and yield %.0f, with %" PRId64 " cut back\n",
         basin->well_count, asked, last->total_yield, last->short_wells);
}

static void print_cell(const Basin *basin, size_t cell) {
  printf("  cell %zu (row %zu, column %zu): ", cell, cell / basin->side, cell % basin->side);
}

static void print_cells(const Basin *basin, const aquifer_Report *report) {
  if (report->worst_cells.size > 0) puts("\nThe cells with the worst imbalance:");
  for (size_t i = 0; i < report->worst_cells.size; i++) {
    print_cell(basin, report->worst_cells.data[i].cell);
    printf("%.2e m3/day\n", report->worst_cells.data[i].imbalance);
  }

  enum { SHOWN = 5 };
  aquifer_FlippingCellList flipping = report->flipping_cells;
  if (flipping.size > 0) puts("\nThe cells that kept flipping between wet and dry:");
  for (size_t i = 0; i < flipping.size && i < SHOWN; i++) {
    print_cell(basin, flipping.data[i].cell);
    printf("%" PRId64 " flips\n", flipping.data[i].flips);
  }
  if (flipping.size > SHOWN) printf("  and %zu more\n", flipping.size - SHOWN);
}

static void print_map(const Basin *basin) {
  enum { ROWS = 20, COLUMNS = 50 };
  double low = INFINITY, high = -INFINITY;
  for (size_t i = 0; i < basin->size; i++) {
    if (basin->states[i] == aquifer_CellState_dry) continue;
    low = fmin(low, basin->levels[i]);
    high = fmax(high, basin->levels[i]);
  }

  printf("\nLevels from 0 (%.1f m) to 9 (%.1f m). A dot is dry, and ~ is the oasis.\n", low, high);
  for (size_t row = 0; row < ROWS; row++) {
    for (size_t column = 0; column < COLUMNS; column++) {
      size_t last = basin->side - 1;
      size_t i = row * last / (ROWS - 1) * basin->side + column * last / (COLUMNS - 1);
      if (basin->states[i] == aquifer_CellState_wet) {
        putchar('0' + (high > low ? lround(9 * (basin->levels[i] - low) / (high - low)) : 0));
      } else {
        putchar(basin->states[i] == aquifer_CellState_dry ? '.' : '~');
      }
    }
    putchar('\n');
  }
}

// Returns NaN if the text isn't a number.
static double number(const char *text) {
  char *end;
  double value = strtod(text, &end);
  return end == text || *end ? NAN : value;
}

int main(int argc, char **argv) {
  double side = argc > 1 ? number(argv[1]) : 100;
  double pumping = argc > 2 ? number(argv[2]) : 60000;
  double height = argc > 3 ? number(argv[3]) : 0;
  if (argc > 4 || !(side >= 2 && side <= UINT32_MAX && side == floor(side)) || isnan(pumping) ||
      isnan(height)) {
    fputs("usage: demo [CELLS_PER_SIDE [CUBIC_METERS_PUMPED_A_DAY [METERS_ABOVE_BEDROCK]]]\n",
          stderr);
    return 2;
  }

  Basin basin = basin_new(side, pumping);
  if (argc > 3) basin_make_wells(&basin, height);
  aquifer_Options options = aquifer_Options_new(0.001);  // A liter a day.
  options.worst_count = 3;
  aquifer_Report report = basin_solve(&basin, &options);
  bool converged = report.outcome.kind == aquifer_Outcome_converged;

  print_history(report.history);
  print_wells(&basin, report.history);
  print_cells(&basin, &report);
  if (converged) print_map(&basin);

  aquifer_Text why = aquifer_Outcome_explain(&report.outcome);
  printf("\n%s: %.*s.\n", converged ? "Solved" : "Failed", (int)why.size, why.data);

  aquifer_drop_Text(&why);
  aquifer_drop_Report(&report);
  basin_free(&basin);
  return converged ? 0 : 1;
}
