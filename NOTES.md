# Notes

## Rules that must always hold
These hold with wells too, counting exactly the yields that are reported.

1. **Success means that every cell balances.** No cell, apart from a fixed one, gains or loses more
   water than my tolerance.
2. **Success means that the whole aquifer balances.** What comes in matches what goes out, even if
   many small errors all lean one way.
3. **That check is fresh.** It uses what my model last said, about exactly the levels and the wet
   and dry cells that I get back, and never the solver's own running estimate.
4. **My fixed levels come back exactly as I gave them.**
5. **A failed solve leaves my starting values alone,** which are the levels and the states.
6. **Cells that keep flipping between wet and dry are named,** all of them, even if they then settle
   and the solve succeeds.
7. **A solve always ends, in no more rounds than `max_rounds`, and if it fails it says why.**
8. **A start that already balances succeeds,** and comes back unchanged. With `level_tolerance` on,
   that's so if a step from it asks to move no level further than that.
9. **The history and the worst cells are what my model really answered,** up to the last round that
   was checked.
10. **Pockets that together are within my tolerances are never called cut off.**
11. **A pocket that keeps heading one way under `max_change` isn't given up on before `max_rounds`.**
12. **On success, no well pumps from below its lowest level,** and none is cut back while its cell is
    wet and above it.
13. **If only the solver's wells and the fixed cells take water out, no well dries a cell** whose bedrock
    is a centimeter or more below every lowest level, fixed level and starting level.
14. **With `level_tolerance` on, every success rests on a finely solved step** that asked to move no
    level further than that.

## Other rules
These are the ones that neither SPEC.md nor README.md gives. A step is *fine* if it's solved to a
`reduction` of 1e-6 or less, and otherwise it's *loose*.

### Arguments and answers
- Bad arguments fail the solve before the model is called. Options are named first, then sizes, then
  levels and then wells. Every starting level has to be finite, even a dry cell's.
- The budget takes the fixed cells' flows as one net figure, and ignores a source in a fixed cell. A
  yield is taken off its cell's source before the budget sorts that into added or removed.
- A dry cell comes back with the level at which it dried.
- After a failure, the model's own conductances are those of the last levels that were tried.
- Symmetry is probed among the wet cells before each step, so a start that's accepted with no step isn't
  probed. The probes are seeded by the round, so the same model and start always give the same answer.
- A very fine `reduction` isn't followed past rounding. Nor is it followed past a tenth of the
  tolerances, unless `level_tolerance` is on.
- A round's `step` leaves out the moves of pockets of one cell, and the stops on ramps.

### Stalls
- A fall in either the worst cell's imbalance or the total counts as progress.
- A cycle of any length ends as a stall, if `max_rounds` allows a few turns of it.

### Pockets
- A link or a leakage that's lost in the rounding of a cell's conductance is no outlet. A pocket whose
  gain is mere rounding isn't cut off, unless it's a closed basin whose budget is out.
- The pockets' gains are judged by what the budget allows in the round that comes upon them.
- A solve that gives up blames a pocket only if the last round's equations still have it. If it reaches
  `max_rounds` after a pocket has moved, or just after a step that asked for more than `max_change`, that
  includes pockets that no step found.
- A closed basin that stalls names the first of its worst wet cells, if some tie. It stays `stalled` if
  its wells could take its net gain, or if its wet cells' net gain is within the tolerances and only a
  dry cell's source puts the budget out.
- A pocket is heading one way while it fills above the highest level that it has been filled to, or
  drains below the lowest, and so is a cell that's heading for a lowest level. A step in which one of the
  pockets' cells has just flipped doesn't count. One such pocket keeps the whole solve going, even if
  others swing or cells elsewhere keep flipping.
- Pockets of several cells move together. The one that gains most for its conductance moves by
  `max_change`, and the others in proportion. One below a thousandth of that pace isn't progress.
- A wet cell with no conductance and no leakage is a pocket of one cell. Without `max_change`, it's
  `cut_off` only once the solve has stalled. With it, it fills or drains like any pocket, but only while
  such cells add up to more than the tolerances, and they or dry ones break one. If it's heading for a
  lowest level, it goes at the whole `max_change`.
- A pocket within the tolerances, counting what its wells yield as it stands, is left alone. It isn't
  moved to its wells, and `level_tolerance` doesn't fill or drain it.
- A pocket that gains nothing balances anywhere below its wells. One that they drain stops at the
  deepest lowest level, though loose or damped steps can leave it lower.
- While a pocket that its wells can't balance fills or drains, the other wells' cells wait for it.

### Wells
- A well that asks for nothing is never short, and wells that all do count as none. One in a dry cell is
  short, and the demo calls it cut back.
- A step with wells solves several times, and those share its `max_iterations`. Iterations that are
  started again, because they came upon a pocket, aren't counted.
- A loose step with wells is solved again finely if the wells draw the water below the fixed cells, and
  it takes a cell below both them and all the water there is, by over 1% of its largest change. So is one
  with iterations to spare that has met neither its `reduction` nor one of a half, in a round with no
  flips. When any step is solved again, only the second try's iterations count.
- With wells, no step leaves a cell below every lowest level, all the water that there was, and every
  cell that the model takes water from. It's raised to the lowest of those.

### With `level_tolerance` on
- A step is fine once the worst imbalance times the caller's `reduction` is within `cell_tolerance`. Any
  other step that asks for no more than `level_tolerance` is solved again finely.
- The step that tests a start can fail as any other can, as by coming upon a pocket. If the start passes,
  its round has that step with a `damping` of 0, and `apply` is asked for the start's flows once more.
- A round that balances but flips a cell takes a step too.
- A pocket that fills or drains asks to move without limit, however small `max_change` is. A pocket of
  one cell that's heading for a lowest level asks for the whole way there.
- A fine step with wells that hasn't found in 30 passes which of them are cut back is still moving,
  however little it asks for.
- The steps are shrinking if the last one's `largest_change` was smaller than the one before. Unless
  cells keep flipping, it's also enough that they fall as an imbalance has to.

### Careful and short steps
- A cell's ramp is where its source falls most steeply. A step leaps across one if a cell stays wet, and
  its source falls as its level rises, by over 1% more than the leakage at either end explains.
- Careful steps are fine, and stop each cell on its ramp, or halfway along the stretch that's known to
  hold it. Steps are careful from the first leap, or from a stall after any change of leakage, but a
  pocket that's filling or draining by `max_change` doesn't start them.
- Without `max_change`, a pocket that's heading back to ramps that its cells have met goes to the furthest
  of them, and the steps are careful from then on.
- With no wells and `level_tolerance` off, careful steps also become short once a step has leapt, if they
  stall or have taken 100 rounds. A short step goes at most half as far as the last if it turns back, and a
  fifth further if not. A pocket's filling or draining isn't shortened.
- Narrowing down a ramp counts as progress, so a flow that jumps takes about 50 more rounds to stall. So do
  the first 16 rounds of short steps, which add about 25 to that.
