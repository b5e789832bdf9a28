# Reviews

## 2027-01-08, at 6b5a328

I called the released library from C. I tried the six cases of the `level_tolerance` ticket, and about
two million drawn lines and grids of sand and clay, with wells, rivers, springs and pockets. Those with
a fixed cell and no spring or pocket were compared with exact elimination. I also tried grids of sand
blocks with wells, a stop at each callback of a solve, four threads, an empty grid, a lopsided link and
the million-cell demo. Drying and rewetting were only tried through the demo. The ticket's cases pass,
nothing crashed, and I saw nothing that breaks a proved rule.

Unless a case says otherwise, the cells are a line with the links given in order, and a link of 0 is
none. Cell 0 is fixed, the rest are wet, and all start at 500 m. `cell_tolerance` is 0.001, the other
options are the defaults, and the preconditioner is the diagonal. A spring takes 2,000 for each meter
that its cell stands above it, and has that leakage only then.

### Bugs, worst first

**1. With `level_tolerance` on, a solve can end on a loose step, and succeed 40 m out.**
- Input: links 500, 0.0001, 0.0001, 500. Cell 1 has a source of -0.4, and cell 4 has rain of 0.002.
  `cell_tolerance` is 0.01 and `level_tolerance` is 0.001, as in the ticket.
- Right: 500, 499.9992, 520, 540, 540, since the rain has to cross both clay links. README.md says that
  the last steps are solved more finely whatever the `reduction`, and aquifer.h says to 1e-6 or less.
  The option isn't a bound on the error, but this start doesn't balance and the iterations don't run out.
- Got: success in 2 rounds, with cells 2 to 4 still at 500. Its only step had 1 iteration and a
  `reduction` of 0.005. With a source of -0.04 or -4 in cell 1, the levels are right.
- About 1 in 3,000 drawn models with clay succeeded more than 0.5 m out, at a `level_tolerance` of 0.001
  or 0.01. Some had wells, and some took several steps.

**2. Wells in sand that's parted by clay often aren't solved.** The wells' ticket says that the solver
finds the yields. These models are linear and no cell dries. Each is solved with a `reduction` of 1e-6,
which README.md doesn't suggest for these failures.
- Input: links 0.01, 500, 0.01, 500, 500. Cell 3 has rain of 50, and a well that asks for 1,000 down to
  490 m. Cell 4 has rain of 5, and a well that asks for 10 down to 490 m.
  - Right: 500, 495, 495, 490, 490, 490, with yields of 50.05 and 5.
  - Got: `stalled` in 17 rounds. With `patience` 1,000, it's still unsolved after 2,000 rounds.
- Input: links 0.0001, 100, 100, 0.0001, 100, and `level_tolerance` 0.001. A well in cell 3 asks for 100
  down to 495 m, and one in cell 4 for 250 down to 499 m.
  - Right: cells 1 to 5 at 495, with yields of 0.0005 and nothing.
  - Got: `still_moving` at 200 rounds, after 100,760 calls of `apply` for six cells.
- Input: a grid of 30 by 30, numbered by rows, with its first column fixed. Links are 500 within each
  block of 5 by 5, and 0.0001 between blocks. Cells 7, 30, 53 and so on, every 23rd that isn't fixed,
  have a well that asks for 250, down to 470, 480 and 490 m in turn.
  - Right: success, which takes 5 rounds at the finer `reduction`.
  - Got: `stalled` in 22 rounds. With about 40 wells drawn at random on this grid, 23 of 40 solves
    failed, and 18 of 40 with a `level_tolerance` of 0.001.

**3. With `max_damping`, a pocket doesn't settle at its wells.**
- Input: links 1, 500, with no fixed cell, and `max_damping` 0.25. Cell 1 starts at 510 m and has rain
  of 5. A well in cell 0 asks for 250, and one in cell 1 for 10, both down to 499 m.
- Right: all at 499, with yields of nothing and 5. README.md says that such a pocket settles where its
  wells take its gain, and it recommends this damping for wells. Undamped, it takes 2 rounds.
- Got: `stalled` in 22 rounds, with a cell out by 298 and the steps' damping down to 3e-7.

**4. With `max_change`, a pond within the tolerances keeps the rest from being solved.**
- Input: links 100, 500, 500, 0, 0.0001, and `max_change` 1. Cell 3 starts at 510 m. Cell 5 has rain of
  0.0005, so cells 4 and 5 are a pond within the tolerances.
- Right: success, with cells 1 to 3 at 500. README.md says that such a pond isn't filled by
  `max_change`, and that the rest of the aquifer is solved. Without the rain it takes 11 rounds.
- Got: `out_of_rounds` at 200. Allowed more, it succeeds in 323 rounds, with the pond raised by 307 m.

**5. With `max_change`, a solve can be given up on soon after a pocket has filled to its spring.**
- Input: links 1, 0, 100, and `max_change` 2. Cells 1 and 2 have rain of 5, and cell 3 has a spring at
  515 m.
- Right: 500, 505, 515.0525, 515.0025. README.md offers `max_change` so that a pocket can fill to an
  outlet, and with more `patience` this solve succeeds in 22 rounds.
- Got: `stalled` in 17 rounds, while the worst imbalance was falling from 3,970 to 361.

**6. With a well and clay, `max_change` can slow a short way to a crawl.**
- Input: links 0.0001, 100, 100, 0.0001, 0.0001, with `cell_tolerance` 0.01 and `max_change` 0.5. Cell 2
  has a river at 505 m with a leakage of 1, and a well that asks for 2,000 down to 470 m.
- Right: cells 1 to 5 at 470, with a yield of 35. That's 60 steps of 0.5 m, and with a `reduction` of
  1e-6 it takes 72 rounds.
- Got: `out_of_rounds` at 200, with the well still taking all 2,000. Its steps asked to move a level by
  as much as 15,550 m. It needs 285 rounds.

### Known gaps, for the owner to decide

README.md or NOTES.md names each of these. The first three give wrong levels with no warning.
- **Should `level_tolerance` test a start that already balances?** Bug 1's line with no source in cell 1
  succeeds at once, all at 500 m and up to 40 m out. So a flat first guess is enough to meet this. The
  ticket's first case also stays 20 m out if it's restarted from its answer with the option off.
- **Should a step that ran out of `max_iterations` count as the last?** Bug 1's line, with a source of
  -2,000 and `max_iterations` 1, succeeds with cells 3 and 4 at 500 m, where 536 is right.
- **How far may the steps shift a pond that's within the tolerances?** Without `max_change`, bug 4's pond
  succeeds 73 m above where it started, with `level_tolerance` on or off.
