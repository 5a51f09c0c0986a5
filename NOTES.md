# Notes

## Open questions about the spec
None.

## Rules that must always hold
1. All cells change together: my table and the row above decide each cell, and nothing else does.
2. I win exactly when my one table gives every example its goal as its last row, whether or not it's the known solution.
3. Every level, whoever made it, can be won within its allowance, and none is won before I touch it.
4. The cell that I select takes me to the entry that really produced it.
5. I never have more edits than the allowance: a change that would pass it is refused, and I can always take an edit back. An edit is an entry that differs from the starting table, and not a key press.
6. What I see is the truth: the colors, the marks and the lesson all come from my table.
7. My table and its undos change only when I change an entry, put one back, undo or reset in that level, and never by what I do in the playground or the workshop.
8. Once the game says that my puzzle is saved, it comes back exactly as I made it, whatever is kept afterward and however the game ends.
9. The player starts from the table that I pressed b on, entry for entry. Those entries cost no edits, and a reset goes back to them.
10. In a window that's large enough, q never loses my edits, my ticks or my puzzle without asking.
11. If my puzzle wasn't saved, the game keeps saying so until I answer, and the puzzle stays as I made it.
12. Every message on the screen can be read whole.

## Other rules that a player would notice

### Levels
- Beyond the ends of a row, it's always empty. Rows don't wrap around.
- A starting cell can be selected, but no entry made it, so none is boxed and in a level nothing can be changed from there.
- Changing an entry from a selected cell moves the cursor to the table, so that a second press changes the same entry. Tab goes back to the cell.
- A click on a goal's cell selects the ending's cell above it.
- All levels are open from the start, and the first follows the last. Each keeps its table and its undos until the program ends.
- A level keeps its tick in the menu once it has been won, even with hints, and even if its table is changed afterward.
- A win with the known solution's histories gets the level's own lesson, and any other gets a second one that's true of it. In Take away, every win is told just that it gets all three sums right.
- A hint leads toward the known solution, so it may ask for an edit to be changed that was on the way to another one.

### The playground
- It works on a copy of the table, which is dropped on leaving. Its picture has no selectable cells.
- A random rule leaves empty space empty.

### The workshop
- It opens with the level's selection. If the selected cell is removed, the nearest one in its example is selected.
- A command that's refused, or that changes nothing, takes no undo.
- Leaving asks first exactly if the table, the starting table, the rows or the steps differ from what the workshop opened with.
- A name loses the spaces at its ends. A character that it can't have, or a 19th, is refused as it's typed. Names may repeat.

### The menu
- Kept puzzles are listed oldest first. ↑ and ↓ go round, but pages and the wheel stop at the ends.
- It says that a puzzle was kept or saved while that's highlighted, until the workshop is opened again or every level is solved.
- Undos alone don't make q ask before it quits.

### Keys, clicks and the terminal
- In a window that's too small, only q and Ctrl-C work, and both quit without asking.
- Help lists the keys of the screen that it was opened from. The next key or click only closes it.
- A click that opens a level or closes the help makes the game ignore clicks for half a second, so that a double click doesn't change a table.
- A key does nothing while Alt is held. Esc followed by another key within 50 ms counts as Alt.
- Without colors, gold is solid, blue is shaded, and the cursor is `<`. A three-color playground then shows half as many rows.

### The file of puzzles
- A line is bad if the workshop couldn't have kept it, as when its starting table or its solution lists an entry twice, or lists one that changes nothing.
- Lines may end in CR LF, the last needs no ending, and a byte-order mark is skipped.
- A save fails if the file now has a bad line, since the puzzle wouldn't come back, or if another game holds the file for 5 seconds. Meanwhile the screen says that it's waiting.
- Another game's save is no reason for the menu's warning, and while one is under way, the check at the start can't see that the folder is read-only. Like a save, that check removes a hidden draft that a crash left.
- Only if the disk fails a save's last sync twice, or a panic stops a save, can the file have a puzzle that the game said wasn't saved.
