# Notes

## Open questions about the spec
- **May the player go over the allowance?** The spec gives each level an allowance, and also says that any table that meets the targets wins. Here the allowance is a limit on editing: a change that would pass it is refused. Winning looks only at the endings. It matters in levels 8 to 11, and perhaps 12, where some tables that meet every target need one edit too many, and so can't be entered. The alternative is to allow any edit, and show the allowance as a score to beat.
- **What is an edit?** Here it's an entry that differs from the level's starting table, and not a key press. Putting an entry back refunds it, so trying things out costs nothing.
- **What's beyond the ends of a row?** Here it's always empty. Rows don't wrap around.

## Rules that must always hold
1. All cells change together: my table and the row above decide each cell, and nothing else does.
2. I win exactly when my one table gives every example its ending, whether or not it's the known solution.
3. Every level can be won within its allowance, and none is won before I touch it.
4. The cell that I select takes me to the entry that really produced it.
5. I never have more edits than the allowance, and I can always take one back.
6. What I see is the truth: the colors, the marks and the lesson all come from my table.
7. My table changes only when I change an entry, put one back, undo or reset.

## Other rules that a player would notice
- Only an example's last row is compared with its target, and examples may differ in width and in steps.
- A starting cell can be selected, but no entry made it, so none is boxed and nothing can be changed from there.
- Changing an entry from a selected cell moves the cursor to the table, so that a second press changes the same entry. Tab goes back to the cell.
- A click that opens a level makes the game ignore clicks for half a second, so that a double click doesn't change its table.
- A key does nothing while Alt is held. Esc followed by another key within 50 ms counts as Alt.
- A click on a goal's cell selects the ending's cell above it.
- All levels are open from the start, and the first follows the last. Each keeps its table and its undos until the program ends.
- A level keeps its tick in the menu once it has been won, even with hints, and even if its table is changed afterward.
- A reset can be undone.
- A level's own lesson is shown if the player's histories are the known solution's. Any other win counts just the same, and gets a second lesson that's true of it.
- A hint leads toward the known solution, so it may ask for an edit to be changed that was on the way to another one.
- The playground works on a copy of the table, which is dropped on leaving. Its picture has no selectable cells.
- In a window that's too small, only q and Ctrl-C work, and both quit.
- A random rule in the playground leaves empty space empty.
- Without colors, gold is solid, blue is shaded, and the cursor is `<`. A three-color playground then shows half as many rows.
