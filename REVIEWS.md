# Reviews

Bugs 1, 2, 7 and 9 have since been mended, and `level_tolerance` now tests a start that already balances.

## 2027-01-08, at 6b5a328

I called the released library from C. I tried the six cases of the `level_tolerance` ticket, and about
two million drawn lines and grids of sand and clay, with wells, rivers, springs and pockets. Those with
a fixed cell and no spring or pocket were compared with exact elimination. I also tried grids of sand
blocks with wells, a stop at each callback of a solve, four threads, an empty grid, a lopsided link and
the million-cell demo. Drying and rewetting were only tried through the demo. The ticket's cases pass,
nothing crashed, and I saw nothing that breaks a proved rule.

Unless a case says otherwise, the cells are a line with the links given in order, and a link of 0 is
none. Cell 0 is fixed, the rest are wet, and all start at 500 m. `cell_tolerance` is 0.001, the other
options are the defaults, and the preconditioner is the diagonal. A spring takes 2,000 for each meter
that its cell stands above it, and has that leakage only then.

### Bugs, worst first

**1. With `level_tolerance` on, a solve can end on a loose step, and succeed 40 m out.**
- Input: links 500, 0.0001, 0.0001, 500. Cell 1 has a source of -0.4, and cell 4 has rain of 0.002.
  `cell_tolerance` is 0.01 and `level_tolerance` is 0.001, as in the ticket.
- Right: 500, 499.9992, 520, 540, 540, since the rain has to cross both clay links. README.md says that
  the last steps are solved more finely whatever the `reduction`, and aquifer.h says to 1e-6 or less.
  The option isn't a bound on the error, but this start doesn't balance and the iterations don't run out.
- Got: success in 2 rounds, with cells 2 to 4 still at 500. Its only step had 1 iteration and a
  `reduction` of 0.005. With a source of -0.04 or -4 in cell 1, the levels are right.
- About 1 in 3,000 drawn models with clay succeeded more than 0.5 m out, at a `level_tolerance` of 0.001
  or 0.01. Some had wells, and some took several steps.

**2. Wells in sand that's parted by clay often aren't solved.** The wells' ticket says that the solver
finds the yields. These models are linear and no cell dries. Each is solved with a `reduction` of 1e-6,
which README.md doesn't suggest for these failures.
- Input: links 0.01, 500, 0.01, 500, 500. Cell 3 has rain of 50, and a well that asks for 1,000 down to
  490 m. Cell 4 has rain of 5, and a well that asks for 10 down to 490 m.
  - Right: 500, 495, 495, 490, 490, 490, with yields of 50.05 and 5.
  - Got: `stalled` in 17 rounds. With `patience` 1,000, it's still unsolved after 2,000 rounds.
- Input: links 0.0001, 100, 100, 0.0001, 100, and `level_tolerance` 0.001. A well in cell 3 asks for 100
  down to 495 m, and one in cell 4 for 250 down to 499 m.
  - Right: cells 1 to 5 at 495, with yields of 0.0005 and nothing.
  - Got: `still_moving` at 200 rounds, after 100,760 calls of `apply` for six cells.
- Input: a grid of 30 by 30, numbered by rows, with its first column fixed. Links are 500 within each
  block of 5 by 5, and 0.0001 between blocks. Cells 7, 30, 53 and so on, every 23rd that isn't fixed,
  have a well that asks for 250, down to 470, 480 and 490 m in turn.
  - Right: success, which takes 5 rounds at the finer `reduction`.
  - Got: `stalled` in 22 rounds. With about 40 wells drawn at random on this grid, 23 of 40 solves
    failed, and 18 of 40 with a `level_tolerance` of 0.001.

**3. With `max_damping`, a pocket doesn't settle at its wells.**
- Input: links 1, 500, with no fixed cell, and `max_damping` 0.25. Cell 1 starts at 510 m and has rain
  of 5. A well in cell 0 asks for 250, and one in cell 1 for 10, both down to 499 m.
- Right: all at 499, with yields of nothing and 5. README.md says that such a pocket settles where its
  wells take its gain, and it recommends this damping for wells. Undamped, it takes 2 rounds.
- Got: `stalled` in 22 rounds, with a cell out by 298 and the steps' damping down to 3e-7.

**4. With `max_change`, a pond within the tolerances keeps the rest from being solved.**
- Input: links 100, 500, 500, 0, 0.0001, and `max_change` 1. Cell 3 starts at 510 m. Cell 5 has rain of
  0.0005, so cells 4 and 5 are a pond within the tolerances.
- Right: success, with cells 1 to 3 at 500. README.md says that such a pond isn't filled by
  `max_change`, and that the rest of the aquifer is solved. Without the rain it takes 11 rounds.
- Got: `out_of_rounds` at 200. Allowed more, it succeeds in 323 rounds, with the pond raised by 307 m.

**5. With `max_change`, a solve can be given up on soon after a pocket has filled to its spring.**
- Input: links 1, 0, 100, and `max_change` 2. Cells 1 and 2 have rain of 5, and cell 3 has a spring at
  515 m.
- Right: 500, 505, 515.0525, 515.0025. README.md offers `max_change` so that a pocket can fill to an
  outlet, and with more `patience` this solve succeeds in 22 rounds.
- Got: `stalled` in 17 rounds, while the worst imbalance was falling from 3,970 to 361.

**6. With a well and clay, `max_change` can slow a short way to a crawl.**
- Input: links 0.0001, 100, 100, 0.0001, 0.0001, with `cell_tolerance` 0.01 and `max_change` 0.5. Cell 2
  has a river at 505 m with a leakage of 1, and a well that asks for 2,000 down to 470 m.
- Right: cells 1 to 5 at 470, with a yield of 35. That's 60 steps of 0.5 m, and with a `reduction` of
  1e-6 it takes 72 rounds.
- Got: `out_of_rounds` at 200, with the well still taking all 2,000. Its steps asked to move a level by
  as much as 15,550 m. It needs 285 rounds.

### Known gaps, for the owner to decide

README.md or NOTES.md names each of these. The first three give wrong levels with no warning.
- **Should `level_tolerance` test a start that already balances?** Bug 1's line with no source in cell 1
  succeeds at once, all at 500 m and up to 40 m out. So a flat first guess is enough to meet this. The
  ticket's first case also stays 20 m out if it's restarted from its answer with the option off.
- **Should a step that ran out of `max_iterations` count as the last?** Bug 1's line, with a source of
  -2,000 and `max_iterations` 1, succeeds with cells 3 and 4 at 500 m, where 536 is right.
- **How far may the steps shift a pond that's within the tolerances?** Without `max_change`, bug 4's pond
  succeeds 73 m above where it started, with `level_tolerance` on or off.

## 2027-01-08, a second look, at 8267a65

I called the released library from C, on what the review above left out: cells that dry and rewet,
evaporation, rivers with a bed, and large grids. I drew about three million lines and grids, with and
without wells, solved by the diagonal, Gauss-Seidel or incomplete Cholesky. Some failures were solved again
with small, fine steps, and others had their reasons checked against a separate search for pockets. I also
timed grids of 200 by 200 with storage, drains, ponds and a dry start, and ran the demo at every side from
2 to 110 with twelve kinds of pumping. Nothing crashed, and I saw nothing that breaks a proved rule.

The cases are written as above, and none has clay. Where a case gives bedrock, the model is that of
solver/terrains.tests. A link's conductance is its figure times the depth of the higher cell's water over
the higher bedrock. A cell dries at its bedrock, which stops its source, and rewets at its highest
neighbor's level once that's 0.5 m above its bedrock.

### Bugs, worst first

**7. Wells can pull the water far below their own lowest levels, and so dry cells that should stay wet.**
- Input: links 50, 1, 50, with all the bedrock at 480 m. Cell 1 has rain of 5. A well in cell 2 asks for 10
  down to 490 m, and one in cell 3 for 5,000 down to 481 m.
- Right: 500, 499.679, 483.103, 481, with yields of nothing and 326.20. Only the wells take water, so
  nothing can draw a cell below 481 m. The wells' ticket is for just this, a well that asks for too much.
- Got: `flipping` in 16 rounds, and still so after 2,000. The first step takes cells 2 and 3 to under 470 m.
- **If the model doesn't rewet, it's a success, with both cells dry and both wells yielding nothing.** That's
  so with `level_tolerance` too. README.md warns that an early step can dry a cell, but here it's the wells
  that do it, 11 m below where they have to stop.
- It also happens with one well, and to a cell that has none. With links 10, 10, 1, no rewetting, and rain
  of 5 and a well of 5,000 down to 482 m in cell 1, cell 3 comes back dry at 475.03, where 482 is right.
- I drew 3,000 such grids of up to 15 by 14, with flat bedrock and every lowest level above it. Without
  rewetting, 32 succeeded with dry cells, and 334 did when the links ran from 0.1 to 100 and not from 1 to
  50. With rewetting, none and 47 failed.
- The first case is solved with a `reduction` of 1e-6, a `max_damping` of 0.25 or a `max_change` of 5.

**8. With `max_change`, a hollow that's draining steadily is given up on as `cut_off`.**
- Input: links 1, 10, 10, on bedrock at 480, 495, 470 and 470 m, with no rewetting and `max_change` 0.5.
  Cells 1 and 3 each have a source of -20.
- Right: success, with cells 1 and 3 dry and cell 2 at about 470.05. It gets there in 63 rounds with a
  `patience` of 40. Rule 11 in NOTES.md says that a pocket that keeps heading one way isn't given up on
  before `max_rounds`.
- Got: `cut_off` in 35 rounds of the 200, naming cell 3. That cell had fallen by 0.5 m in every step but
  the last, whose damping was 4e-14. A `reduction` of 1e-6 makes no difference.

**9. One cell with evaporation is never solved at the default options.**
- Input: one link of 10. Cell 1 evaporates 100 at 496 m and above, falling in a straight line to nothing at
  495 m, and has a leakage of 100 between those levels.
- Right: 495.4545. It's the only answer, and the flow has no jump. aquifer.h says that the solver takes
  less of a step by itself when the levels swing back and forth.
- Got: `stalled` in 16 rounds, 100 out of balance, with the level going round between 490 and 500 m. The
  message blames a tight tolerance or a flow that jumps. README.md suggests more `patience` or
  `max_iterations`, but it's still unsolved after 2,000 rounds. Nor does a finer `reduction` help.
- A `max_damping` of 0.5 or a `max_change` of 1 solves it. About 1 in 400 drawn lines with evaporation,
  rivers and springs stalled, and each of those had an answer.

**10. While a small pond fills, a large grid takes minutes where seconds would do.**
- Input: a grid of 300 by 300, with links of 100, its first column fixed, a source of -250 in the middle, and
  `max_change` 0.5. Beside it are two cells that are joined only to each other, by 100. The first has rain
  of 5, and a spring at 540 m that takes 100 for each meter.
- Right: success in seconds. The grid takes 3 seconds if there's no rain. If the pond is only its first
  cell, the whole solve takes 6.5 seconds and 6,847 calls of `apply`, and fills it just as far.
- Got: success after 96 seconds and 115,484 calls. With no spring, it takes 205 seconds to say `cut_off`.

### Known gaps, for the owner to decide

README.md or NOTES.md names each of these, or comes close. Only the first gives wrong levels with no warning.
- **How far below its wells may damped steps leave a pocket?** NOTES.md says "a little lower". Take links
  10, 500, 500, 500 with no fixed cell, all starting at 510 m, and `max_damping` 0.5. Wells in cells 0 and 3
  ask for 1,000 down to 481 m, and one in cell 2 for 5,000 down to 482 m. It succeeds at 478.82, which is
  2.18 m below every well, with `level_tolerance` on or off. Undamped, it ends at 481.
- **Should a cell be called cut off when a step has dried its way out?** Take links 10, 10 on bedrock at
  480, 502 and 499 m. Cells 1 and 2 start at 503 m, and cell 2 has rain of 5. The answer is 502.22 and 502.83,
  but the first step dries the sill, and the solve fails as `cut_off`. A `max_change` of 1 solves it, and a
  finer `reduction` doesn't. At the default options, 5,256 of 30,000 drawn hilly lines failed as `cut_off`
  though small steps solve them, so this is much commoner than the miss that README.md calls rare.
- **Should slow pockets wait for fast ones?** Three ponds of two cells, joined by 100, get rain of 5, 0.5
  and 0.05. Each has a spring at 540 m that takes 100 for each meter, and `max_change` is 0.5. The solve is
  `cut_off` at 200 rounds, and needs 234. With equal rain it takes 84.
- **Should a pocket of one cell be damped when it swings?** A lone cell starts at 501 m with rain of 5. It
  evaporates 20 at 480 m and above, falling to nothing at 478 m. With a `max_change` of 5 it fails as
  `cut_off` in 16 rounds. Joined to a second cell, it settles at 478.5 in 7.
