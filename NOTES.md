# Notes

## Open questions about the spec
None.

## Rules that must always hold
1. All cells change together: my table and the row above decide each cell, and nothing else does.
2. I win exactly when my one table gives every example its ending, whether or not it's the known solution.
3. Every level, whoever made it, can be won within its allowance, and none is won before I touch it.
4. The cell that I select takes me to the entry that really produced it.
5. I never have more edits than the allowance, and I can always take one back.
6. What I see is the truth: the colors, the marks and the lesson all come from my table.
7. My table changes only when I change an entry, put one back, undo or reset.
8. Nothing in the workshop changes a level's table or its undos.
9. Once the game says that my puzzle is saved, it comes back exactly as I made it, whatever is kept afterward and however the game ends.
10. The table that I pressed b on is the table that the player starts from, entry for entry.
11. The entries that I was given cost me no edits, and a reset goes back to them.
12. In a window that's large enough, q never loses my edits, my ticks or my puzzle without asking.
13. If my puzzle wasn't saved, the game keeps saying so until I answer, and the puzzle stays as I made it.
14. Every message on the screen can be read whole.

## Other rules that a player would notice
- The allowance is a hard limit: a change that would pass it is refused. Winning looks only at the endings.
- An edit is an entry that differs from the level's starting table, and not a key press.
- Beyond the ends of a row, it's always empty. Rows don't wrap around.
- Only an example's last row is compared with its target, and examples may differ in width and in steps.
- A starting cell can be selected, but no entry made it, so none is boxed and in a level nothing can be changed from there.
- Changing an entry from a selected cell moves the cursor to the table, so that a second press changes the same entry. Tab goes back to the cell.
- A click that opens a level or closes the help makes the game ignore clicks for half a second, so that a double click doesn't change a table.
- A key does nothing while Alt is held. Esc followed by another key within 50 ms counts as Alt.
- A click on a goal's cell selects the ending's cell above it.
- All levels are open from the start, and the first follows the last. Each keeps its table and its undos until the program ends.
- A level keeps its tick in the menu once it has been won, even with hints, and even if its table is changed afterward.
- A reset can be undone.
- A level's own lesson is shown if the player's histories are the known solution's. Any other win counts just the same, and gets a second lesson that's true of it. In Take away, every win is told just that it gets all three sums right.
- A hint leads toward the known solution, so it may ask for an edit to be changed that was on the way to another one.
- The playground works on a copy of the table, which is dropped on leaving. Its picture has no selectable cells.
- q in the menu asks first if any level has an edit or a tick, or a puzzle was kept with no file. Undos alone don't count. Only y then quits, n or Esc stays, and other keys, clicks and the wheel do nothing. Ctrl-C never asks.
- In a window that's too small, only q and Ctrl-C work, and both quit without asking.
- A random rule in the playground leaves empty space empty.
- Without colors, gold is solid, blue is shaded, and the cursor is `<`. A three-color playground then shows half as many rows.
- Help lists the keys of the screen that it was opened from. The next key or click only closes it.

### The workshop
- It opens with the level's selection, and with the starting table that leaves every cell alone, whatever the level's is.
- b makes the present table the starting table, in one change that u undoes, and says so. It leaves the entries, rows, steps and selection alone.
- A star marks each entry that differs from the starting table, and Backspace gives an entry that table's color.
- An example has 1 to 12 steps, and a row at least 3 cells. Together the rows have at most 30, or 21 with three colors. A change that's refused, or that changes nothing, takes no undo.
- If the selected cell is removed, the nearest one in its example is selected.
- Leaving asks first if the table, the starting table, the rows or the steps differ from what the workshop opened with. Only y then leaves, and n or Esc stays.
- A kept puzzle's goals are the last rows, and it opens on the whole starting table, even entries that produce no cell. Its known solution is that table with the starred entries that produced some cell, and its allowance is their number. It's refused if the starting table gives the same last rows, even by other histories.
- A name has 1 to 18 printable ASCII characters, and no space at either end. Any other character, or a 19th, is refused as it's typed. Names may repeat.
- The menu says that a puzzle was kept or saved while it's highlighted, until the workshop is opened again or every level is solved.
- Kept puzzles follow level 12, oldest first. In the menu, ↑ and ↓ go round, but pages and the wheel stop at the ends.

### The file of puzzles
- It's read at the start, so a game doesn't see what another keeps until then. A missing file has no puzzles.
- A line that's damaged, or that the workshop couldn't have kept, stops the game from starting. That includes a starting table or a solution with an entry that's listed twice or changes nothing, and a solution with one that produces no cell.
- A line lists a starting table only if that changes some cell, so other puzzles are written as they were before there was b.
- Lines may end in CR LF, the last needs no ending, and a byte-order mark is skipped.
- The menu's warning that puzzles can't be saved comes only from the check at the start, and only a save that succeeds removes it. Another game's save is no reason to warn, and while one is under way, the check can't see that the folder is read-only. Like a save, the check removes a hidden draft that a crash left.
- A save only adds a line. It fails if the file now has a bad line, since the puzzle wouldn't come back, or if another game holds the file for 5 seconds. The screen says that it's waiting, and keys and clicks do nothing meanwhile, not even y, n or Esc. Ctrl-C still quits.
- "Not saved" and its reason stay until they're answered. y tries again under the same name. After n or Esc, the workshop is as it was before k, and the menu has nothing new. Other keys and clicks do nothing.
- Only if the disk fails a save's last sync twice, or a panic stops a save, can the file have a puzzle that the game said wasn't saved.
