#include "basin.h"

#include <math.h>
#include <stdio.h>
#include <stdlib.h>

static const double WIDTH = 40000;
static const double PERMEABILITY = 12;
static const double OASIS_LEVEL = 500;
static const double SPRING_LEVEL = 503;
static const double FIRST_GUESS = 550;

// Where the ridge is higher than this, the rain runs off it.
static const double BARE_ROCK = 460;

// A dry cell rewets when the water in its wet neighbors stands this far above its bedrock.
static const double REWET_DEPTH = 2;

static void *zeroed(size_t count, size_t size) {
  void *memory = calloc(count, size);
  if (!memory) {
    perror("basin");
    exit(1);
  }
  return memory;
}

// A round hill of height 1. Positions run from 0 to 1, eastward and southward.
static double hill(double dx, double dy, double radius) {
  return exp(-(dx * dx + dy * dy) / (radius * radius));
}

// The same shape without its far tails, scaled to add up to about 1 over a grid of `size` cells.
static double share(double dx, double dy, double radius, size_t size) {
  if (hypot(dx, dy) > 3 * radius) return 0;
  return hill(dx, dy, radius) / (M_PI * radius * radius * size);
}

Basin basin_new(size_t side, double pumping) {
  size_t size = side * side;
  Basin basin = {
      .side = side,
      .size = size,
      .levels = zeroed(size, sizeof(double)),
      .states = zeroed(size, sizeof(aquifer_CellState)),
      .bedrock = zeroed(size, sizeof(double)),
      .rain = zeroed(size, sizeof(double)),
      .pumping = zeroed(size, sizeof(double)),
      .spring = zeroed(size, sizeof(double)),
      .beside = zeroed(size, sizeof(double)),
      .east = zeroed(size, sizeof(double)),
      .south = zeroed(size, sizeof(double)),
      .inverse_pivot = zeroed(size, sizeof(double)),
  };

  for (size_t i = 0; i < size; i++) {
    double x = (i % side + 0.5) / side, y = (i / side + 0.5) / side;
    bool is_oasis = i % side == side - 1;
    basin.levels[i] = is_oasis ? OASIS_LEVEL : FIRST_GUESS;
    basin.states[i] = is_oasis ? aquifer_CellState_fixed : aquifer_CellState_wet;
    basin.bedrock[i] = 440 - 40 * x + 130 * hill(x - 0.45, (y - 0.3) / 2, 0.12);
    if (basin.bedrock[i] < BARE_ROCK) basin.rain[i] = 1.5e-4 * (1 - x) * (1 - x) * WIDTH * WIDTH / size;
    basin.pumping[i] = pumping * share(x - 0.65, y - 0.7, 0.06, size);
    basin.spring[i] = 2000 * share(x - 0.2, y - 0.85, 0.04, size);
  }
  return basin;
}

void basin_free(Basin *basin) {
  free(basin->levels);
  free(basin->states);
  free(basin->bedrock);
  free(basin->rain);
  free(basin->pumping);
  free(basin->spring);
  free(basin->beside);
  free(basin->east);
  free(basin->south);
  free(basin->inverse_pivot);
  free(basin->wells);
}

void basin_make_wells(Basin *basin, double height) {
  basin->wells = zeroed(basin->size, sizeof *basin->wells);
  for (size_t i = 0; i < basin->size; i++) {
    // On the coarsest grid, the well field reaches the oasis.
    if (basin->pumping[i] == 0 || basin->states[i] == aquifer_CellState_fixed) continue;
    basin->wells[basin->well_count++] = (aquifer_Well){
        .cell = i, .rate = basin->pumping[i], .lowest_level = basin->bedrock[i] + height};
    basin->pumping[i] = 0;
  }
}

// Returns the mean level of a cell's wet neighbors, or minus infinity if it has none.
static double level_beside(const Basin *basin, const aquifer_Cell *cells, size_t i) {
  size_t side = basin->side;
  size_t neighbors[] = {i - 1, i + 1, i - side, i + side};
  bool exists[] = {i % side > 0, i % side < side - 1, i >= side, i + side < basin->size};

  double sum = 0;
  int count = 0;
  for (int k = 0; k < 4; k++) {
    if (!exists[k] || cells[neighbors[k]].state == aquifer_CellState_dry) continue;
    sum += cells[neighbors[k]].level;
    count++;
  }
  return count > 0 ? sum / count : -INFINITY;
}

// The neighbors are all read before any cell changes, so that the cells' order doesn't matter.
static void dry_and_rewet(Basin *basin, aquifer_Cell *cells) {
  for (size_t i = 0; i < basin->size; i++) basin->beside[i] = level_beside(basin, cells, i);

  for (size_t i = 0; i < basin->size; i++) {
    double bedrock = basin->bedrock[i];
    if (cells[i].state == aquifer_CellState_wet && cells[i].level <= bedrock) {
      cells[i].state = aquifer_CellState_dry;
    } else if (cells[i].state == aquifer_CellState_dry && basin->beside[i] > bedrock + REWET_DEPTH) {
      cells[i].state = aquifer_CellState_wet;
      cells[i].level = basin->beside[i];
    }
  }
}

// Returns the conductance between two neighbors, and adds it to each one's total. It goes by the
// upstream cell's depth over the sill between them, so it fades to zero as that cell empties.
static double join(const Basin *basin, aquifer_Cell *cells, size_t i, size_t j) {
  if (cells[i].state == aquifer_CellState_dry || cells[j].state == aquifer_CellState_dry) return 0;
  double depth = fmax(cells[i].level, cells[j].level) - fmax(basin->bedrock[i], basin->bedrock[j]);
  double conductance = PERMEABILITY * depth;
  cells[i].conductance += conductance;
  cells[j].conductance += conductance;
  return conductance;
}

// A modified incomplete Cholesky factorization, which on this grid only changes the diagonal.
static void factorize(Basin *basin, const aquifer_Cell *cells) {
  const double relaxation = 0.999;
  const double *east = basin->east, *south = basin->south;
  double *inverse = basin->inverse_pivot;

  for (size_t i = 0; i < basin->size; i++) {
    size_t w = i - 1, n = i - basin->side;
    double pivot = cells[i].conductance + cells[i].leakage;
    if (i >= 1) pivot -= east[w] * (east[w] + relaxation * south[w]) * inverse[w];
    if (i >= basin->side) pivot -= south[n] * (south[n] + relaxation * east[n]) * inverse[n];

    // The pivot vanishes in a dead end, and the plain diagonal is a safe stand-in there.
    if (pivot < 0.01 * cells[i].conductance) pivot = cells[i].conductance;
    inverse[i] = cells[i].state == aquifer_CellState_wet && pivot > 0 ? 1 / pivot : 0;
  }
}

bool basin_update(void *context, aquifer_MutableCellSlice slice) {
  Basin *basin = context;
  aquifer_Cell *cells = slice.data;
  size_t side = basin->side;
  dry_and_rewet(basin, cells);

  for (size_t i = 0; i < basin->size; i++) {
    basin->east[i] = i % side < side - 1 ? join(basin, cells, i, i + 1) : 0;
    basin->south[i] = i + side < basin->size ? join(basin, cells, i, i + side) : 0;

    // A dry cell's wells stop, and its rain runs off.
    if (cells[i].state == aquifer_CellState_dry) continue;
    cells[i].source = basin->rain[i] - basin->pumping[i];
    if (cells[i].level > SPRING_LEVEL) {
      cells[i].source -= basin->spring[i] * (cells[i].level - SPRING_LEVEL);
      cells[i].leakage = basin->spring[i];
    }
  }

  factorize(basin, cells);
  return true;
}

// The end of each row has no conductance to the east, so the rows can be read as one long one.
bool basin_apply(void *context, aquifer_F64Slice proposed, aquifer_MutableF64Slice outflows) {
  const Basin *basin = context;
  const double *level = proposed.data, *east = basin->east, *south = basin->south;
  size_t side = basin->side, size = basin->size;

  for (size_t i = 0; i < size; i++) {
    double outflow = 0;
    if (i >= 1) outflow += east[i - 1] * (level[i] - level[i - 1]);
    if (i + 1 < size) outflow += east[i] * (level[i] - level[i + 1]);
    if (i >= side) outflow += south[i - side] * (level[i] - level[i - side]);
    if (i + side < size) outflow += south[i] * (level[i] - level[i + side]);
    outflows.data[i] = outflow;
  }
  return true;
}

bool basin_precondition(void *context, aquifer_F64Slice imbalances, aquifer_MutableF64Slice changes) {
  const Basin *basin = context;
  const double *east = basin->east, *south = basin->south, *inverse = basin->inverse_pivot;
  double *change = changes.data;
  size_t side = basin->side, size = basin->size;

  for (size_t i = 0; i < size; i++) {
    double from_north = i >= side ? south[i - side] * change[i - side] : 0;
    change[i] = inverse[i] * (imbalances.data[i] + from_north);
    if (i >= 1) change[i] += inverse[i] * east[i - 1] * change[i - 1];
  }

  for (size_t i = size; i-- > 0;) {
    if (i + side < size) change[i] += inverse[i] * south[i] * change[i + side];
    if (i + 1 < size) change[i] += inverse[i] * east[i] * change[i + 1];
  }
  return true;
}

aquifer_Report basin_solve(Basin *basin, const aquifer_Options *options) {
  aquifer_MutableF64Slice levels = {basin->levels, basin->size};
  aquifer_MutableCellStateSlice states = {basin->states, basin->size};
  if (!basin->wells) {
    return aquifer_solve_preconditioned(levels, states, options, basin_update, basin, basin_apply,
                                        basin, basin_precondition, basin);
  }
  aquifer_WellSlice wells = {basin->wells, basin->well_count};
  return aquifer_solve_preconditioned_with_wells(levels, states, wells, options, basin_update, basin,
                                                 basin_apply, basin, basin_precondition, basin);
}
