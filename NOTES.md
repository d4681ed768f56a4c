# Notes

## Rules that must always hold
1. No label overlaps another, or covers an entrance.
2. A name never runs together with another label on its row, unless I pinned both.
3. Every place within a crop is named on the map, numbered in its key or directory, or reported as unplaced, exactly once. Only an entry of a directory that has a number counts as numbered.
4. A label that I pinned stays where I put it. If it's shown, it's right by its building, has a pointer, or is reported as without one.
5. Pointers never hide a whole building: alone or together, their lines never cover all of its cells on that map. They may cover all that a label or the star leaves of it.
6. A directory lists each place in the crop exactly once, with a square in which its building stands on that map. Its numbers rise, and each is on the map exactly once, for that place.
7. The star stays on the ground where I put it, until I move it or take it away. An export has the line `★ You are here` exactly when its map shows the star.
8. The exported map is the one that I saw on the screen.
9. My drawing isn't lost. A slip can be undone, and a crash or a second window doesn't spoil the file. While either the campus file or a rescue file can be written, ending the program loses none of my work, and nobody else's file is replaced.

## Other rules
These are the ones that neither SPEC.md nor README.md gives.

### Drawing
- The ground runs from -1200 to 1199 each way, and a new campus starts at 0,0.
- Two buildings can't overlap, a building's parts have to touch, and an entrance has to be on a wall. An entrance goes along with its wall, and two that meet become one.
- A place's name can be of any length, and two places can share one. A name with a character that can't be drawn is refused.
- A command is about what is on top: a frame's corner, then a place, and then a frame's edge. Where frames meet, it's about the one that `f` last went to, or else the newest. `x` on a wing deletes the whole building.
- Only the very next key can answer the question before a path is deleted. Any key but `x` or Delete, a paste, a click or a move of the cursor by the mouse drops the question and does its usual job.
- A drag of the mouse does nothing unless it began on the map, which the grid's marks aren't part of, and nothing while a dialog is open.
- Undo goes back to the start of the session. Its message, and redo's, names a place for its entrances and wings, and an edition for its pins and its star. Deleting a place is about that place, though its pins go too. The name is the one after the step, or the last one if the thing is gone.
- A message takes the status line's place until the next key.

### Labels
- Major places are labeled first, then normal ones, then minor ones. A name gives way to a number if that keeps a neighbor on the map, but a major place gives way only to another major one.
- A name is wrapped to at most three lines. It may break at any space, even one before a number, as in "Lot 1".
- A label that isn't pinned covers no other building, but may cover a path. A number may cover its own building's wall.
- On any row, a name and another label have at least two cells between their text, or one that shows a wall, an entrance or a path. The star doesn't count as one of those, and nor do the crop frames on the campus page. A place gets a number sooner than a name that is closer. Two numbers may be one space apart, two pinned labels may touch, and labels may be on neighboring rows.
- Numbers start at 1 on each edition, and skip any number that is a place's name there.

### Pins
- A pin holds the label's top left corner to the ground, and is kept while its place is out of the crop. A pin that has no room, when its place comes back or in a file edited by hand, is reported as unplaced with the reason. A change that would hide a pinned label that is shown is refused, and the message names that label. So a place can't come back while its pin is under such a label.
- A pinned label may cover a building. It's right by its own if some of that on the map is under its box, just above or below it, or within two columns of it on one of its rows.
- Otherwise it gets a pointer if a line with one bend can reach it past the entrances, the star, the other pinned labels and their pointers, without hiding a building. Where two lines can't both be drawn, the place that was drawn first has its line. A line doesn't cover the cell that it starts from, and doesn't start from a cell that two buildings share at that scale.

### The star
- An edition has one star at most, and starts with none. While its ground is outside the crop it isn't shown, even if the map's edge has its cell, and `y` on any cell moves it there. It's in no list or count of places, and a ★ in a name is only a letter.
- The star hides the path, wall or entrance in its cell. Labels and pointers go elsewhere, which on a crowded map can cost a place its name or its number. A pin, a name, a scale or a crop that would bring it together with a pinned label that is shown is refused. If a place comes back into the crop with its pin under the star, the star shows, and the place is unplaced.
- The star's line comes under the frame, after a blank line, and before any key, directory or unplaced list.

### The grid and the directory
- An edition's directory starts off, with 2 columns. The count of columns is kept while the directory is off, and can't be changed then.
- The grid's squares are 10 columns by 5 rows of the map at its scale, from its top left. A leftover of under 5 columns, or under 3 rows, joins the square before it, if there is one. They're lettered across (A to Z, then AA, AB…) and numbered down from 1. The marks go on the frame, and never on the map.
- A place's square is the one with most of the cells that its building covers on that map, wherever its label is. A tie goes to the earlier letter, and then the lower number.
- A directory's entries run down each column in turn, in the fewest rows that will do. With no places there's no directory.
- Its order ignores case and accents, and compares runs of digits by value. A space comes before a digit, and a digit before a letter. Punctuation counts, in Unicode's order. Names that tie go by square, letter first, and then in the order drawn.
- For a number that has grown by a digit, nearby labels that aren't pinned move first, then a name gives way to a number, and then less important places go unplaced. If none of that makes room, the place itself goes unplaced, even a major one. A directory never finds room for a place that has none with a key.
- With a directory, the edition's page shows the letters and numbers along the map's top and left wherever it's scrolled, and those of a square that is partly out of view move into the part that shows. The list of places follows the directory, and cuts a long name short, and not its square. The page's size counts every exported line, and "in the key" counts the places that have a number.

### Exports
- Two editions can't have names that differ only in case or punctuation, since they would share a file. An export stops, and says so, at an edition whose name is too long for a file's (about 240 bytes). It leaves the files of renamed or deleted editions.
- The message after `e` counts the unplaced, and then the labels without a pointer. A place counts once for each edition.

### Saving
- A campus file that is damaged is refused and left as it is. A save that has waited a second for another window's counts as failed, and a failed save is tried again.
- A run keeps to one rescue file, and writes it again if it's deleted. If someone else changes it, protects it or puts something in its place, the run goes on in the first free name. Once saves work again, the rescue file is left as it was. The NOT SAVED line names that file, or says that none could be written.
- The last look at the file counts a change that was undone, and saves again unless the file has the very bytes that were last saved. Whatever is still unsaved then is printed as JSON, with exit code 1, and the message names the rescue file if it's up to date.
- If the terminal is closed or a signal asks the program to stop while the screen is frozen, the program finishes what it's doing, saves and then ends, however long that takes. Asking again doesn't hurry it. Keys typed while it's frozen may be dropped.
