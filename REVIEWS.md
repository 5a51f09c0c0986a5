# Reviews

## 2027-01-09, at 58c7d97 (the twelve levels, the playground and the terminal)
One small bug, in what the menu shows. I found no lost data, wrong win or panic.

### Bug: two messages run into each other in the menu
- **Input:** in a new game, press Enter, Tab, Space, m and k, type `Mine`, and press Enter. Win all 13 levels, as by h and Space, with n between them. Don't open the workshop again. Go back to the menu, with Mine highlighted. Winning the twelve first, and then making and winning a puzzle, does the same.
- **Right answer:** a status line that can be read, such as `You've solved all 13 levels. Well done!`, which it shows while any other level is highlighted.
- **What it did:** `You've solved all 13 levels.Kept “Mine” until the game ends.` One message is drawn over the end of the other, so "Well done!" is lost and no space is left. With `--puzzles`, it's `You've solved all 13 levels.Saved “Mine” for the next visitor.`

### What I tried
The review below covered the workshop and saving, so I looked elsewhere. It was all on the built game in a pseudo-terminal, but for the search of the sums, which was in a separate model.
- **The twelve levels:** I won each by its hints, and read its task and lesson. After random edits I clicked every cell of every history, 1,885 in all, in windows from 80 by 24 to 600 by 70. The boxed entries, histories and ✗ marks matched the model.
- **The playground:** 1,200 random commands, over all twelve levels. The picture, the table and the rule's number matched the model, and each level was as I'd left it.
- **The arithmetic lesson:** all 21 tables that get it, on sums up to 12 - 12, with gaps of 0 to 5 cells, and with and without empty cells at the ends.
- **Keys and the mouse:** Alt with every printable character on six screens, control keys, the keypad's Enter, a paste in a level, bytes that aren't UTF-8, drags, right clicks and the old form of mouse report.
- **The terminal:** Ctrl-Z with `fg`, with `bg` and with no shell, nine signals, closing the terminal, resizing from 0 by 0 to 1000 by 500 in the middle of a name, pipes in and out, and seven settings of `TERM` and `NO_COLOR`.
- **The file:** a read-only file or folder, an unreadable file, a write that's cut short by a size limit, a named pipe, odd and very long paths, bad options, and a link or a folder that's moved during a game. Also UTF-16, CR alone, two files joined, trailing zero bytes and a 20 MB line. Each failed save said so, and no file lost a line. A save kept the file's permissions.

Not tried: two different users sharing a file, a disk that's really full, and the look of the colors to a person.

### For the owner to decide
I saw each of these happen. The five in the review below are still open.
1. **"Your table does arithmetic" is said of tables that get other sums wrong.** README.md says that this lesson is only tried on some sums. Those all have a gap before the blue and end at the row's edge, and a visitor can make others in the workshop. Should the lesson say less?
   - Win Take away by its hints, press m, and make the second row `GGBBB`, which is 3 - 2. It ends in `.....`, with no blue left.
   - Win it by its hints, and spend the spare edit on `B..>B`. The lesson stays. Press m, take a cell off the third row, and add one to the first. `G...BBB.`, which is 3 - 1, ends in `.....BBB`.
2. **A file that can't be written isn't noticed until a visitor has made and named a puzzle.** With a read-only file or folder, the game starts as usual, and each save ends in "Not saved: access is denied." The puzzle can't then be kept even for this game. README.md mentions the folder, but not the file. Should the game warn whoever starts it?
3. **One q too many ends the game.** q leaves a level, and a second q quits from the menu without asking. Every level's table goes, and without `--puzzles` so does every kept puzzle. The workshop asks before it loses work. Should the menu?

## 2027-01-09, at 6f05a6f (head starts)
No bug found.

### What I tried
All of it was on the built game, in a pseudo-terminal, reading the screen's colors back.
- **Making and playing:** about 4,200 random workshop commands (entries, b, Backspace, undo, starting cells, steps and widths), opened from built-in and kept puzzles, against a separate model of the table, stars and histories. The 73 puzzles that were kept came back after SIGKILL with the right starting table, goals and allowance. Each was then edited at random, won by its hints, reset and undone.
- **Names:** quotes, bars, `then`, a name that looks like other fields, outer spaces, too many characters, an accent, and a paste with line breaks.
- **The file's text:** misplaced, doubled and empty `then` parts, repeated and unused entries, steps out of range, CR LF, a byte-order mark, no last line ending, and a line cut at every byte.
- **The file itself:** symbolic links (chained and dangling), a hard link, a folder, a missing folder, and a file that's removed, replaced or cut short during a game.
- **Several games:** six saved 60 puzzles at once, half of them identical, and the file had all 60. One was stopped in the middle of a save while another tried to save. 40 games were ended by a signal around a save, and the file opened after each.
- **Size:** with 100,000 puzzles, the game starts in under 1 s, saves in 0.5 s and takes about 30 ms for a key. 20,000 edits in one level hardly slow it. The largest three-color puzzle and the workshop's help fit 80 by 24.

Not tried: file permissions, since I ran as root, and the look of the colors to a person.

### For the owner to decide
None of these breaks a written rule, but each could cost a visitor something. I saw each one happen.
1. **A second Enter hides a failed save, and changes the puzzle.** Start with `--puzzles no/x`, where the folder `no` is missing. Press Enter, Tab, Space, m and k, type a name, and press Enter twice. The second Enter replaces "Not saved" with the usual status line, and changes the boxed entry from `.G.>.` to `.G.>G`. It's likelier when another game holds the file: the screen stands still for 5 seconds, showing "Enter keep", and an Enter pressed meanwhile does the same. u takes the change back, but nothing says that it happened. Should a failed save have to be acknowledged?
2. **In a window that's too small, q quits without asking,** even in the workshop with unsaved changes, and even while a name is being typed. Every level's table goes too, and without `--puzzles` so does every kept puzzle. NOTES.md and the screen both say that q quits. Should it ask first?
3. **A puzzle that was said to be saved can be lost to an editor.** Keep a puzzle, write an older copy over the file, and keep another. The running game lists both, but the file has only the second, and there's no warning. README.md tells the editor's user to avoid this. Is that enough?
4. **One bad line shuts out every puzzle.** No game starts on the file, and a running one can't save to it, until someone mends the line. This is as README.md and NOTES.md say, but an unattended stand would stay down.
5. **A save splits a hard link.** The name given to `--puzzles` gets the new puzzle, and the file's other name silently doesn't. So games that share a file by hard links stop sharing it. Symbolic links work. README.md doesn't mention this.
