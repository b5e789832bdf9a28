# Notes

## Open questions for the owner
- **What happens to a well in a cell that has dried out?** The spec doesn't say. The solver never
  drops water silently, so the model has to switch such a well off itself. If it leaves a flow in a
  dry cell, the solve fails and names that cell.
- **How closely must the water balance?** The spec gives no numbers or units. So the caller has to
  give the tolerance for a cell, and the other limits have defaults that it can change.

## Rules that must always hold
1. **Success means that every cell balances.** No cell, apart from a fixed one, gains or loses more
   water than my tolerance.
2. **Success means that the whole aquifer balances.** What comes in matches what goes out, even if
   many small errors all lean one way.
3. **That check is fresh.** It uses what my model last said, about exactly the levels and the wet
   and dry cells that I get back, and never the solver's own running estimate.
4. **My fixed levels come back exactly as I gave them.**
5. **A failed solve leaves my starting values alone.**
6. **Cells that keep flipping between wet and dry are named,** all of them.
7. **A solve always ends, and if it fails it says why.**
