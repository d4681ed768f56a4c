# Notes

## Open questions
- May a line cover all that a label or the star leaves of a building? It does now: rule 14 counts only the cells under lines, since a pinned label or the star may already hide a whole building alone.

## Rules that must always hold
1. No label overlaps another.
2. No label covers an entrance.
3. A label that I pinned stays where I put it.
4. Every place within a crop is named on the map, numbered in its key or directory, or reported as unplaced, exactly once. Only an entry of a directory that has a number counts as numbered.
5. The exported map is the one that I saw on the screen.
6. My drawing isn't lost: a slip can be undone, and a crash or a second window doesn't spoil the file.
7. While either the campus file or a rescue file can be written, ending the program loses none of my work, and nobody else's file is replaced.
8. A name never runs together with another label on its row, unless I pinned both.
9. A directory lists each place in the crop exactly once, with a square in which its building stands on that map.
10. Numbers rise down a directory, and each is on the map exactly once, for that place.
11. The star stays on the ground where I put it, until I move it or take it away.
12. An export has the line `★ You are here` exactly when its map shows the star.
13. A pinned label that is shown is right by its building, has a pointer, or is reported as without one.
14. Pointers never hide a whole building: alone or together, their lines never cover all of its cells on that map.

## Other rules
- The ground runs from -1200 to 1199 each way, and a new campus starts at 0,0.
- Two buildings can't overlap, a building's parts have to touch, and an entrance has to be on a wall.
- A place's name can be of any length, and two places can share one. A name with a character that can't be drawn is refused.
- A building is within a crop if any of its cells is. Each edition has a scale as well as a crop, so that a card can show the whole campus.
- Major places are labeled first, then normal ones, then minor ones. A name is wrapped to at most three lines, and never shortened. It may break at any space, even one before a number, as in "Lot 1".
- A label that isn't pinned covers no other building, but may cover a path. A number may cover its own building's wall.
- On any row, a name and another label have at least two cells between their text, or one that shows a wall, an entrance or a path. A place gets a number sooner than a name that is closer. Two numbers may be one space apart, and labels may be on neighboring rows. The star doesn't count as one of those, and nor do the crop frames that are drawn over the campus page.
- A label that isn't pinned keeps that distance from a pinned one too. Two pinned labels may be as close as they were put, and no pin or other change is refused because of it.
- A name gives way to a number if that keeps a neighbor on the map, but a major place gives way only to another major one.
- Numbers start at 1 on each edition, and skip any number that is a place's name there.
- Each edition has its own grid and directory, which start off, and its own count of the directory's columns, from 1 to 9, which starts at 2. The count is kept while the directory is off, and can't be changed then.
- The grid's squares are 10 columns by 5 rows of the map at its scale, from its top left. A leftover of under 5 columns, or under 3 rows, joins the square before it, if there is one. They're lettered across (A to Z, then AA, AB…) and numbered down from 1. The marks go on the frame, and never on the map.
- A place's square is the one with most of the cells that its building covers on that map, wherever its label is. A tie goes to the earlier letter, and then the lower number.
- A directory replaces the key, and the unplaced list still follows it. With no places there's none. Its entries run down each column in turn, in the fewest rows that will do.
- A directory is alphabetical, ignoring case and accents, with runs of digits compared by value. A space comes before a digit, and a digit before a letter. Punctuation counts, in Unicode's order. Names that tie go by square, letter first, and then in the order drawn.
- With a directory, the numbers are given out again in its order. If all have one digit, only those digits change on the map. Otherwise labels that aren't pinned may shift to make room, and a place goes unplaced for this only as a last resort.
- For a number that has grown by a digit, nearby labels move first, then a name gives way to a number, and then less important places go unplaced. If none of that makes room, the place itself goes unplaced, even a major one. A place that is unplaced with a key stays so with a directory.
- With a directory, the edition's page shows the letters and numbers along the map's top and left wherever it's scrolled, its list of places follows the directory, and its status line gives the size of the whole exported page, with the title and the unplaced list. There, "in the key" counts the places that have a number.
- On the screen, the letter or number of a square that is partly out of view moves into the part that shows. In the list of places, a long name is cut short, and not its square.
- A pin belongs to one edition, and holds the label's top left corner to the ground. Moving the building, the crop or the scale doesn't move it.
- A pinned label may cover a building. Unless it's right by its own, it gets a pointer if a line with one bend can reach it past the entrances, the star, the other pinned labels and their pointers, without hiding a building. Where two lines can't both be drawn, the place that was drawn first has its line. A line doesn't cover the cell that it starts from, and doesn't start from a cell that two buildings share at that scale.
- A label is right by its building if some of that on the map is under its box, just above or below it, or within two columns of it on one of its rows.
- After `e`, the count of labels without a pointer comes after that of the unplaced. A place counts once for each edition.
- A pin is kept while its place is out of the crop. If it has no room when the place comes back, or in a file edited by hand, the place is reported as unplaced, with the reason. A pin that is left off still keeps its spot from other pins.
- A change that would hide a pinned label is refused, and the message names that label. So a place can't come back into a crop while its pin is under a pinned label that is shown.
- An edition has one star at most, and starts with none. Where a cell of the map shows several cells of ground, the star takes the top left one that's within the crop. While that ground is outside the crop, the star is kept but not shown, even if the map's edge has its cell, and `y` on any cell moves it there.
- The star's line comes under the frame, after a blank line, and before any key, directory or unplaced list. With the grid on, it ends with the star's square, and the page's size counts it. The star is in no list or count of places, and a ★ in a name is only a letter.
- The star hides the path, wall or entrance in its cell. No label or pointer covers it: those that aren't pinned go elsewhere, which on a crowded map can cost a place its name or its number.
- The star and a pinned label never share a cell. So `y` on a pinned label is refused, as is a pin, a name, a scale or a crop that would bring the star and a pinned label that is shown together. If a place comes back into the crop with its pin under the star, the star shows, and the place is reported as unplaced.
- A drag of the mouse does nothing unless it began on the map, which the grid's marks aren't part of, and nothing while a dialog is open.
- Where `x` would delete a path and the cursor is on a label, it changes nothing, and asks. If the very next key is `x`, the path is deleted. Any other key, a paste, a click or a move of the cursor by the mouse drops the question and does its usual job. The Delete key counts as `x`, both times.
- Where frames meet, a command is about the one that `f` last went to, or else the newest.
- Two editions can't have names that differ only in case or punctuation, since they would share a file. An export stops, and says so, at an edition whose name is too long for a file's (about 240 bytes). An export replaces its earlier file, and leaves those of renamed or deleted editions.
- Campus files of one name in different folders share their exports' names, so one's export replaces the other's without a warning.
- If someone else changes the campus file, it isn't overwritten. A save that has waited a second for another window's counts as failed, and is tried again.
- While the campus file can't be saved, for any reason, each save goes to a rescue file instead. The NOT SAVED line names that file, or says that none could be written. Whatever is still unsaved at the end is printed as JSON, with exit code 1, and the message names the rescue file if it's up to date.
- If the terminal is closed or a signal asks the program to stop while the screen is frozen, the program finishes what it's doing, saves and then ends, however long that takes. Asking again doesn't hurry it. Keys typed while it's frozen may be dropped.
- A run that changed anything, even if it was all undone, saves once more at its end unless the file still has the very bytes that it last saved. A run that changed nothing saves nothing.
- A run keeps to one rescue file, and writes it again if it's deleted. If someone else changes it, protects it or puts something in its place, the run goes on in the first free name. Once saves work again, the rescue file is left as it was. A run whose saves all work writes none.
- A campus file that is damaged is refused and left as it is.
- The message after undo or redo names a place for its entrances and wings, and an edition for its pins and its star. Deleting a place is about that place, though its pins go too. The name is the one after the step, or the last one if the thing is gone. Like any message, it takes the status line's place until the next key.
- Undo goes back to the start of the session, and no further.
