# Reviews

## 2027-01-09, at 6f05a6f (head starts)
No bug found.

### What I tried
All of it was on the built game, in a pseudo-terminal, reading the screen's colors back.
- **Making and playing:** about 4,200 random workshop commands (entries, b, Backspace, undo, starting cells, steps and widths), opened from built-in and kept puzzles, against a separate model of the table, stars and histories. The 73 puzzles that were kept came back after SIGKILL with the right starting table, goals and allowance. Each was then edited at random, won by its hints, reset and undone.
- **Names:** quotes, bars, `then`, a name that looks like other fields, outer spaces, too many characters, an accent, and a paste with line breaks.
- **The file's text:** misplaced, doubled and empty `then` parts, repeated and unused entries, steps out of range, CR LF, a byte-order mark, no last line ending, and a line cut at every byte.
- **The file itself:** symbolic links (chained and dangling), a hard link, a folder, a missing folder, and a file that's removed, replaced or cut short during a game.
- **Several games:** six saved 60 puzzles at once, half of them identical, and the file had all 60. One was stopped in the middle of a save while another tried to save. 40 games were ended by a signal around a save, and the file opened after each.
- **Size:** with 100,000 puzzles, the game starts in under 1 s, saves in 0.5 s and takes about 30 ms for a key. 20,000 edits in one level hardly slow it. The largest three-color puzzle and the workshop's help fit 80 by 24.

Not tried: file permissions, since I ran as root, and the look of the colors to a person.

### For the owner to decide
None of these breaks a written rule, but each could cost a visitor something. I saw each one happen.
1. **A second Enter hides a failed save, and changes the puzzle.** Start with `--puzzles no/x`, where the folder `no` is missing. Press Enter, Tab, Space, m and k, type a name, and press Enter twice. The second Enter replaces "Not saved" with the usual status line, and changes the boxed entry from `.G.>.` to `.G.>G`. It's likelier when another game holds the file: the screen stands still for 5 seconds, showing "Enter keep", and an Enter pressed meanwhile does the same. u takes the change back, but nothing says that it happened. Should a failed save have to be acknowledged?
2. **In a window that's too small, q quits without asking,** even in the workshop with unsaved changes, and even while a name is being typed. Every level's table goes too, and without `--puzzles` so does every kept puzzle. NOTES.md and the screen both say that q quits. Should it ask first?
3. **A puzzle that was said to be saved can be lost to an editor.** Keep a puzzle, write an older copy over the file, and keep another. The running game lists both, but the file has only the second, and there's no warning. README.md tells the editor's user to avoid this. Is that enough?
4. **One bad line shuts out every puzzle.** No game starts on the file, and a running one can't save to it, until someone mends the line. This is as README.md and NOTES.md say, but an unattended stand would stay down.
5. **A save splits a hard link.** The name given to `--puzzles` gets the new puzzle, and the file's other name silently doesn't. So games that share a file by hard links stop sharing it. Symbolic links work. README.md doesn't mention this.
