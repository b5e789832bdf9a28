# Notes

## Open questions for the owner
- **May a solve with wells or `level_tolerance` take short steps too?** Careful steps alone leave about 1 in
  150 nearly closed salt flats unsolved, so other solves fall back on short ones. These don't, since they
  have to give exactly the answers that they did, and so such a flat still fails with them.

## Rules that must always hold
1. **Success means that every cell balances.** No cell, apart from a fixed one, gains or loses more
   water than my tolerance.
2. **Success means that the whole aquifer balances.** What comes in matches what goes out, even if
   many small errors all lean one way.
3. **That check is fresh.** It uses what my model last said, about exactly the levels and the wet
   and dry cells that I get back, and never the solver's own running estimate.
4. **My fixed levels come back exactly as I gave them.**
5. **A failed solve leaves my starting values alone.**
6. **Cells that keep flipping between wet and dry are named,** all of them.
7. **A solve always ends, and if it fails it says why.**
8. **A start that already balances succeeds,** and comes back unchanged. With `level_tolerance` on,
   that's so if a step from it asks to move no level further than that.
9. **The history and the worst cells are what my model really answered,** up to the last round that
   was checked.
10. **Pockets that together are within my tolerances are never called cut off.**
11. **A pocket that keeps heading one way under `max_change` isn't given up on before `max_rounds`.**
12. **On success, no well pumps from below its lowest level,** and none is cut back while its cell is
    wet and above it.
13. **Every rule above holds with wells,** counting exactly the yields that are reported.
14. **A program that gives no wells builds unchanged,** and the wells' code has no effect on its solves.
15. **With `level_tolerance` on, every success rests on a finely solved step** that asked to move no
    level further than that.
16. **With no wells and `level_tolerance` off, a solve in which no step leaps and that has succeeded in any
    version gives exactly the same answer,** as quickly. A step leaps if it changes the source of a cell that
    stays wet by more than the leakage at either end explains. With wells and the option off, the option's
    code has no effect. A solve that has wells or `level_tolerance`, or in which no step leaps, keeps exactly
    the answer that it had before the other solves got careful steps early, as quickly.
17. **If only the solver's wells and the fixed cells take water out, no well dries a cell** whose bedrock
    is a centimeter or more below every lowest level, fixed level and starting level.
18. **A solve never takes more rounds than `max_rounds`.**

## Other rules
- The caller gives the tolerance for a cell. By default the whole aquifer may be out by that much, or
  by 0.001% of what its sources add or remove if that's more.
- The default `reduction` is 0.1.
- A cell keeps flipping once it has dried or rewetted `flip_limit` times, which is 4 by default.
  It's named even if it then settles and the solve succeeds.
- A flip in a round that's cut short doesn't count.
- A round in which any cell flipped is never a success, however well it balances.
- A fall in either the worst cell's imbalance or the total counts as progress.
- A cycle of any length ends as a stall, if `max_rounds` allows a few turns of it.
- The budget takes the fixed cells' flows as one net figure, and ignores a source in a fixed cell.
- A dry cell comes back with the level at which it dried. Every starting level has to be finite,
  even a dry cell's.
- The starting values are the levels and the states. After a failure, the model's own conductances
  are those of the last levels that were tried.
- A solve that fails before it has checked one round has no history and no worst cells.
- Symmetry is probed before each step, among the wet cells. With `level_tolerance` off, a start that
  already balances is accepted with no probe.
- The step that tests a start can fail as any other can, as by coming upon a pocket. If the start passes,
  its round has that step with a `damping` of 0, and `apply` is asked for the start's flows once more.
- A very fine `reduction` isn't followed past rounding. Nor is it followed past a tenth of the
  tolerances, unless `level_tolerance` is on.
- A solve that gives up blames a pocket only if the last round's equations still have it.
- A solve that reaches `max_rounds` after a pocket has moved, or just after a step that asked for more
  than `max_change`, is `cut_off` if its pockets are above the tolerances, even ones that no step found.
- The pockets' gains are judged by what the budget allows in the round that comes upon them.
- A link or a leakage that's lost in the rounding of a cell's conductance is no outlet.
- A pocket whose gain is mere rounding isn't cut off, unless it's a closed basin whose budget is out.
- A closed basin that stalls names the first of its worst wet cells, if some tie. It stays `stalled` if
  its wet cells' net gain is within the tolerances, and only a dry cell's source puts the budget out.
- A pocket is heading one way while it fills above the highest level that it has been filled to, or
  drains below the lowest. A step in which one of the pockets' cells has just flipped doesn't count.
  One such pocket keeps the whole solve going, even if others swing or cells elsewhere keep flipping.
- Pockets of several cells move together. The one that gains most for its conductance moves by
  `max_change`, and the others in proportion. One below a thousandth of that pace isn't progress.
- Without `max_change`, a pocket of one cell fails as `cut_off` only once the solve has stalled.
- With `max_change`, a wet cell with no conductance and no leakage fills or drains like any pocket,
  but only while such cells add up to more than the tolerances, and they or dry ones break one. A
  round's `step` leaves that move out.
- The probes are seeded by the round, so the same model and start always give the same answer.
- A well yields its whole rate if its cell is wet and above its lowest level, and nothing if the cell
  is dry or below it. Exactly at that level, it yields what the cell has to spare, up to its rate.
- Among a cell's wells the deepest lowest level is served first, and ties share by their rates.
- A yield is taken off its cell's source before the budget sorts that into added or removed.
- A pocket that gains from nothing up to its wells' combined rate settles where they take that gain.
  The rules for pockets apply to what its wells can't make up.
- A pocket within the tolerances, counting what its wells yield as it stands, isn't moved to them.
- A pocket that gains nothing balances anywhere below its wells. One that they drain stops at the
  deepest lowest level. If a well elsewhere is deeper, loose or damped steps can leave it lower.
- A loose step with wells is solved again to a `reduction` of 1e-6 if the wells draw the water below the
  fixed cells, and it takes a cell below both them and all the water there is, by over 1% of its largest
  change. So is one with iterations to spare that has met neither its `reduction` nor one of a half, in a
  round with no flips. Only the second try's iterations count.
- With wells, no step leaves a cell below every lowest level, all the water that there was, and every
  cell that the model takes water from. It's raised to the lowest of those.
- A closed basin that stalls stays `stalled` if its wells could take its net gain.
- A cell that's heading for a lowest level counts as heading one way, as a pocket does. If it's a
  pocket by itself it goes at the whole `max_change`, and a round's `step` leaves that move out.
- While a pocket that its wells can't balance fills or drains, the other wells' cells wait for it.
- A step with wells solves several times, and those share its `max_iterations`. Iterations that are
  started again, because they came upon a pocket, aren't counted.
- A well that asks for nothing is never short. One in a dry cell is, and the demo calls it cut back.
- A bad well fails the solve before the model is called. Bad options, sizes and levels are named first.
- With `level_tolerance` on, a step's `reduction` is at most 1e-6 once the worst imbalance times the
  caller's `reduction` is within `cell_tolerance`. Any other step that asks for no more than
  `level_tolerance` is solved again that finely, and only the second try's iterations count.
- A fine step with wells that hasn't found in 30 passes which of them are cut back is still moving,
  however little it asks for.
- With `level_tolerance` on, a round that balances but flips a cell takes a step too.
- For `level_tolerance`, a pocket that fills or drains asks to move without limit, however small
  `max_change` is. A lone cell that's heading for a lowest level asks for the whole way there.
- `level_tolerance` doesn't fill or drain a pocket that the tolerances leave alone.
- With `level_tolerance` on, the steps are shrinking if the last one's `largest_change` was smaller than
  the one before. Unless cells keep flipping, it's also enough that they fall as an imbalance has to.
- A cell's ramp is where its source falls most steeply. Careful steps are fine, and stop each cell on its
  ramp, or halfway along the stretch that's known to hold it. A round's `step` leaves those stops out.
- Steps are careful from the first leap across a ramp, or from a stall after any change of leakage. A leap
  only counts if the source fell as the level rose, by over 1% more than the leakage explains.
- With no wells and `level_tolerance` off, careful steps also become short once a step has leapt, if they
  stall or have taken 100 rounds. A short step goes at most half as far as the last if it turns back, and a
  fifth further if not. A pocket's filling or draining isn't shortened. Wells that ask for nothing are none.
- Narrowing down a ramp counts as progress, so a flow that jumps takes about 50 more rounds to stall. So do
  the first 16 rounds of short steps, which add about 25 to that.
- A pocket that's filling or draining by `max_change` doesn't start careful steps.
- Without `max_change`, a pocket that's heading back to ramps that its cells have met goes to the furthest
  of them, and the steps are careful from then on.
