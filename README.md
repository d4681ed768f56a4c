# Campus Map Labeler

A full-screen terminal program. Draw a campus, drag a crop frame for each edition, and the names find clear positions on each one: inside a building, beside it, at the end of a pointer line, or as a number in the key.

    Visitor Card
    ┌───────────────────────────────────┐
    │       Old Main─┐  Observatory─╔═╗ │
    │   ╔═════╗  ╔═══╧══╗  ╔══════╗ ╚▲╝ │
    │   ║     ║  ║      ║  ║      ║     │
    │   ║ ╔╤▲═╝  ╚═══▲══╝  ╚═▲╤╗  ║  Gym│
    │   ║ ◄└─Whitcombe╔2     ░│►  ║╔══╗ │
    │   ╚═╝ ░ Library ▲╝Science╚══╝╚═▲╝ │
    │░░░░Student Union░░Center ░░░░░░░░ │
    │ ╔▼╗▼╗  ▼╗      │ ╔═▼══╗▼╗▼╔▼╗4    │
    │ ╚═╝╚╝ 3║║  ╔══▼└─╢    ║╚╝7╚═╝     │
    │ 5  6   ╚╝ 1╚══╝░ ╚════╝└─Bookstore│
    └───────────────────────────────────┘

    Key
    1 Admissions      5 Ames Hall
    2 Bell Tower      6 Birch Hall
    3 Chapel          7 Post Office
    4 Health Center

## Running it

    stet build
    cp examples/campus.json 2027.json
    tmp/main 2027.json

Press Tab twice for the visitor card, `-` to shrink it, and `e` to export. That writes the map above to maps/2027-visitor-card.txt, and the poster beside it. Name a file that doesn't exist to start an empty campus. Changes are saved as you make them.

`--out FOLDER` exports somewhere else. Campus files of one name in different folders share their exports' names: 2027/campus.json and 2028/campus.json both write maps/campus-poster.txt. Give each its own `--out` to keep them apart.

If the campus can't be saved, as when another window has changed its file, the screen says NOT SAVED, and your work is kept in a rescue file in the export folder. For 2027.json that is 2027-unsaved.json, or if that name is taken, the first free one of 2027-unsaved-2.json, 2027-unsaved-3.json and so on. Open it like any other campus. The program never deletes it.

If you changed anything, the program looks at the file again when it ends, however it's ended. A deleted file is written again. A replaced one is left alone, and your work is rescued and reported as unsaved. That happens even if the new file was built on your work, as when you carried on in a second window.

`?` lists the keys. To draw something, press its key, move the cursor, and press Enter, or Esc to cancel.

| Where | Keys |
|-|-|
| Everywhere | arrows or `hjkl` move (further with Shift), Tab turns the page, `]` `[` go from place to place, `n` renames, `1` `2` `3` make a place major, normal or minor, `u` `U` undo and redo, `e` exports, `q` quits |
| The campus | `b` building, `w` wing, `d` entrance, `p` path, `c` crop frame, `f` next frame, `m` move, `r` resize, `x` delete |
| An edition | `p` drags a label and pins it (`w` wraps it meanwhile), `x` unpins it, `+` `-` change the scale from 1:1 to 1:4, `y` puts the "You are here" star at the cursor or takes it away, `g` turns the grid and directory on or off, `>` `<` give the directory one column more or fewer |

`u` and `U` say what they changed, as in `Undid a change to Poster.` The page stays on the same edition, or goes to the campus if that edition is gone.

If a label hides the path that `x` would delete, it asks first, and a second `x` deletes it.

To let a visitor look a place up, press `g` on an edition. Its frame gets lettered and numbered squares, and an alphabetical directory replaces the key. It has from 1 to 9 columns, and the status line gives the size of the whole page, so that you can fit it to a card. The card above then ends:

    Directory
    1 Admissions (B2)   6 Health Center (C2)
    2 Ames Hall (A2)      Observatory (D1)
    3 Bell Tower (B1)     Old Main (B1)
    4 Birch Hall (A2)   7 Post Office (C2)
      Bookstore (C2)      Science Center (C1)
    5 Chapel (A2)         Student Union (C2)
      Gym (D1)            Whitcombe Library (A1)

The numbers are given out again, to rise down the directory. If that gives a place a longer number, labels may shift, and on a crowded map a place may go unplaced.

For a map that goes on a sign, press `y` on its edition where the sign stands. That puts a `★` there, and the line `★ You are here` under the exported map, with its square if the grid is on. `y` somewhere else moves the star, and `y` on it takes it away. It holds to the ground, and neither it nor its line is shown while that is outside the crop. Labels move out of its way, but a pinned one doesn't, so `y` on a pinned label is refused.

The mouse also drags buildings, labels, frames and their corners. In an edition's list of places, `*` is pinned, `!` is unplaced, and `?` is pinned but without a pointer.

A label is without a pointer if it's pinned and shown, isn't right by its building, and has no line to it, as when the star or another pinned label is in the way. A reader may take it for another building's name, so move it or what's in its way. The edition's status line counts such labels, and the message after `e` counts those of all editions. They still count as named, and the export has no mark for them.

## What's proved

These hold for every campus, whenever the layout or the command finishes. That it does finish, without a panic, is only tested.

**Layouts**

A layout says where everything goes on one edition's map. Drawing it on the screen, and writing it out with the lists under it, are only tested.
- A layout covers its edition's crop, at its scale. It has the buildings in that crop, and their entrances and no others. The star may hide an entrance when the map is drawn.
- Each place with a cell in the crop is on that edition's list exactly once, and no other place is. It has one label, which is its whole name or a number, or else it's unplaced. That a place gets a label when there's room for one is only tested.
- The key has one item for each numbered place, with its number and its name, and the unplaced list has one row for each place with no label.
- An edition has a directory exactly when that is turned on. It has each place in the crop exactly once, with a square of the grid in which the building has a cell on that map. That it's the square with most of the cells, the squares' names, and the directory's order are only tested.
- A pinned place's label is its name, starts at its pin, and has a box that is large enough. It's left off exactly when that box would cross the crop's edge, an entrance, the star or another pin, even one that is itself left off. That it's wrapped as you chose, in a box no larger than it needs, is only tested.
- A layout has the star, and the line `★ You are here`, exactly when the star's ground is in the crop. The star is in the cell that shows that ground. The square at the end of its line is only tested.

**Changes**

A change here is one edit that the program accepts. Undo and redo aren't changes: they bring back a whole version of the campus. Three things are only tested: that an edit is accepted, that a key or the mouse makes the edit that you meant at the cell where you are, and what a new place or edition starts with.
- A pin comes, goes or moves only when that label is pinned or unpinned on that edition, or its place or its edition is deleted. Deleting an edition changes nothing else.
- A label that is dropped on the map is pinned at that cell, on ground within the crop.
- A pinned label that is showing, on any edition, stays showing through every change that leaves it pinned and its place in the crop. But a place that comes back into the crop may find its pin blocked, and is then unplaced.
- No change loses or alters a place, a path or an edition's name, crop or scale, other than the one that it's about.
- An edition's directory goes on or off, or its columns change, exactly when a change asks that for that edition.
- An edition's star comes, goes or moves exactly when a change asks that for that edition, or the edition is deleted. Where a cell of the map shows several cells of ground, the star takes the top left one within the crop.
- Every change leaves a campus that passes the checks made when a file is opened. No two places have one id, and no two editions have names that are the same once they're simplified for a file's name.
- The delete command doesn't take a path from under a label straight away. That it asks, and that only a second `x` then deletes the path, is only tested.
- Each change keeps the campus that it found, for undo. Undo and redo go one step, and lose no version. A new change drops what could have been redone.

**The screen and the files**
- The screen's layout is always that of the current campus. An export that finishes has written a file for each edition, from that same layout.
- Every change, undo and redo is counted, so that saving can notice it. A save is of the current campus, and if it fails, the campus stays marked as unsaved, with the reason.
- A save tries to put that same campus in a rescue file exactly when the campus file couldn't be saved, and the work is marked as rescued exactly when that succeeded.
- The last step of a run that changed anything checks that the file has its campus, or else tries to save it. In a run that changed nothing, that step saves nothing. That every ending reaches that step, and that the check is right, are only tested.
- Only opening, saving, that check, rescuing and exporting touch a file. The campus file and a rescue file are replaced whole or not at all. What is in them, when they're written, and that someone else's changes aren't overwritten are only tested.

## What's checked at run time

No two labels share a cell or a number, none covers an entrance or the star or crosses the crop's edge, and each one's text fits in its box. The search for positions isn't proved. Every label that it proposes goes through a check, which is proved to keep those rules, and a label that failed it would cause a panic, and never be shown or exported. Text is measured by the terminal library's `display_width`, which the proofs take on trust.

No name runs together with another label on its row, unless both are pinned. Each finished layout goes through a check, which is proved to keep that rule, and one that failed it would cause a panic. That the check knows where text is drawn, and which cells show a wall, an entrance or a path, is only tested.

Pointer lines never cover all of a building's cells on a map, alone or together. Each finished layout goes through a check, which is proved to keep that rule, and one that failed it would cause a panic. A label or the star may still cover what the lines leave.

Numbers rise down a directory. Each finished layout goes through a check, which is proved to keep that rule, and one that failed it would cause a panic. That they start at 1, leave no gap but for a place's name, and are printed beside the right names is only tested.

## What's only tested

- That a label's lines are drawn within its box, and that the title, the paths, the key or directory and the unplaced list are written out in full. Tests read all four of the spec's rules, the distance between labels, the directory's numbers and squares, and the star and its line back from the exported text of generated campuses.
- That the screen matches the export, wherever it's scrolled to, that the status line has the page's size, and the names of the exported files.
- That the search finds good positions, and follows NOTES.md on importance, numbers and other buildings. It's greedy, so a crowded map may number a place, or leave it unplaced, where a better arrangement exists.
- That a directory changes only the digits if all numbers have one, and costs a place its label only as a last resort. That search is limited too: it moves a chain of up to three labels, or groups of them.
- Pointer lines, that they keep off the star, that a pinned label gets one wherever a line can reach it and hide no building, and that one without a pointer is marked and counted.
- That undo and redo keep the page on its edition, and say what they were about.
- Keys, the mouse, what each change does to the thing that it's about, and which drawings and names are valid.
- That a campus comes back whole from its file, and saving under simulated crashes, power cuts, full disks and a second window.
- A rescue file's name, that it replaces nobody's file, and that ending the program loses no work. Tests run two windows while others write, delete and protect their files, and stop the program in each way while its screen is frozen. slow/frozen.py, which the gate doesn't run, does that during real layouts.
- Size: a campus of 2,000 buildings goes through the built program, with and without a directory and a star. A change to it takes about a second at most, which the test prints but doesn't enforce.

## Where things are

In src/, campus.stet is the drawing, changes.stet edits it, and versions.stet works out what an undo changed. sheet.stet holds the rules for labels, placer.stet, spots.stet and pointers.stet search for positions, and layout.stet joins the two. squares.stet is the grid and directory.stet the directory, whose numbers renumbering.stet and shifting.stet fit on the map. drawing.stet, rulers.stet and text_map.stet make the text. editor.stet, keys.stet and view.stet are the screen, and session.stet joins it to the files, which are in storage.stet and exports.stet. NOTES.md has the decisions that the spec left open.
