# Notes

## Open questions about the spec
- **May the player go over the allowance?** The spec gives each level an allowance, and also says that any table that meets the targets wins. Here the allowance is a limit on editing: a change that would pass it is refused. Winning looks only at the endings.
- **What is an edit?** Here it's an entry that differs from the level's starting table, and not a key press. Putting an entry back refunds it, so trying things out costs nothing.
- **What's beyond the ends of a row?** Here it's always empty. Rows don't wrap around.

## Rules that must always hold
1. All cells change together: my table and the row above decide each cell, and nothing else does.
2. I win exactly when my one table gives every example its ending, whether or not it's the known solution.
3. Every level can be won within its allowance, and none is won before I touch it.
4. The cell that I select takes me to the entry that really produced it.
5. I never have more edits than the allowance, and I can always take one back.
