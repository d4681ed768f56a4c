# Campus Map Labeler

This is a full-screen terminal program for making campus maps as plain text. You draw the campus once, and drag a crop frame for each edition that you need, such as a poster or a visitor card. The program finds a clear position for every name on each edition: inside its building, beside it, at the end of a pointer line, or as a number in the key.

    Visitor Card
    ┌───────────────────────────────────┐
    │       Old Main─┐  Observatory─╔═╗ │
    │   ╔═════╗  ╔═══╧══╗  ╔══════╗ ╚▲╝ │
    │   ║     ║  ║      ║  ║      ║     │
    │   ║ ╔╤▲═╝  ╚═══▲══╝  ╚═▲╤╗  ║  Gym│
    │   ║ ◄└─Whitcombe╔2     ░│►  ║╔══╗ │
    │   ╚═╝ ░ Library ▲╝Science╚══╝╚═▲╝ │
    │░░░░Student Union░░Center ░░░░░░░░ │
    │ ╔▼╗▼╗  ▼╗      │ ╔═▼══╗▼╗▼╔▼╗4    │
    │ ╚═╝╚╝ 3║║  ╔══▼└─╢    ║╚╝7╚═╝     │
    │ 5  6   ╚╝ 1╚══╝░ ╚════╝└─Bookstore│
    └───────────────────────────────────┘

    Key
    1 Admissions      5 Ames Hall
    2 Bell Tower      6 Birch Hall
    3 Chapel          7 Post Office
    4 Health Center

## Making a map

Build the program, and name a file that doesn't exist yet to start an empty campus.

    stet build
    tmp/main first.json

To draw something, press its key, move the cursor, and press Enter, or Esc to cancel. The arrows or `h` `j` `k` `l` move the cursor, and go further with Shift, as `H` `J` `K` `L` do. Type these keys, without the spaces:

| To | Type |
|-|-|
| draw a building and name it | `b L j j` Enter `Gym` Enter |
| put an entrance on its wall | `h h h h d` |
| draw a path | `j p L` Enter |
| draw a smaller building | `k b l l k k` Enter `Chapel` Enter |
| drag a crop frame around both, and name the edition | `H H k c L L L J j` Enter `Card` Enter |
| look at the edition, export it and quit | Tab `e q` |

Your changes were saved in first.json as you made them, and maps/first-card.txt now has the map:

    Card
    ┌─────────────────────────┐
    │                         │
    │  ╔═══════╗   ╔═╗        │
    │  ║  Gym  ║   ║ ║ Chapel │
    │  ╚═══▲═══╝   ╚═╝        │
    │      ░░░░░░░░░          │
    │                         │
    └─────────────────────────┘

To try a whole campus, open a copy of the example.

    cp examples/campus.json 2027.json
    tmp/main 2027.json

Press Tab twice for the visitor card, `-` to shrink it, and `e` to export. That writes the map at the top of this page to maps/2027-visitor-card.txt, and the poster beside it.

### The keys

`?` lists the keys on the screen. The mouse also drags buildings, labels, frames and their corners.

| Where | Keys |
|-|-|
| Everywhere | Tab turns the page, `]` `[` go from place to place, `n` renames, `1` `2` `3` make a place major, normal or minor, `u` `U` undo and redo, `e` exports every edition, and `q` quits. |
| The campus | `b` draws a building, `w` a wing, `d` an entrance, `p` a path and `c` a crop frame. `f` goes to the next frame, `m` moves, `r` resizes, and `x` deletes. |
| An edition | `p` drags a label and pins it, `x` unpins it, `+` `-` change the scale from 1:1 to 1:4, `y` puts the star down, `g` turns the grid and directory on or off, and `>` `<` give the directory one column more or fewer. |

`u` and `U` say what they changed, as in `Undid a change to Poster.` The page stays on the same edition, or goes to the campus if that edition is gone.

If a label hides the path that `x` would delete, the program asks first, and a second `x` deletes it.

### Pinning a label

To choose a label's position yourself, press `p` on it on an edition, move it, and press Enter. `w` wraps it while you hold it. A pin belongs to that edition, and moving the building, the crop or the scale doesn't move it. In an edition's list of places, `*` is pinned, `!` is unplaced, and `?` is pinned but without a pointer.

A label is without a pointer if it's pinned and shown, isn't right by its building, and has no line to it, as when the star or another pinned label is in the way. A reader may take it for another building's name, so move it or what's in its way. The edition's status line counts such labels, and the message after `e` counts those of all editions. They still count as named, and the export has no mark for them.

### A grid and a directory

To let a visitor look a place up, press `g` on an edition. Its frame gets lettered and numbered squares, and an alphabetical directory replaces its key. The directory has from 1 to 9 columns, and the status line gives the size of the whole page, so that you can fit it to a card. The example's card then ends:

    Directory
    1 Admissions (B2)   6 Health Center (C2)
    2 Ames Hall (A2)      Observatory (D1)
    3 Bell Tower (B1)     Old Main (B1)
    4 Birch Hall (A2)   7 Post Office (C2)
      Bookstore (C2)      Science Center (C1)
    5 Chapel (A2)         Student Union (C2)
      Gym (D1)            Whitcombe Library (A1)

The numbers are given out again, to rise down the directory. If they all have one digit, nothing else changes on the map. If a place gets a longer number, labels may shift, and on a crowded map a place may go unplaced.

### You are here

For a map that goes on a sign, press `y` on its edition where the sign stands. That puts a `★` there, and the line `★ You are here` under the exported map, with its square if the grid is on. `y` somewhere else moves the star, and `y` on it takes it away. It holds to the ground, and neither it nor its line is shown while that is outside the crop. Labels move out of its way, but a pinned one doesn't, so `y` on a pinned label is refused.

## Files

An export goes in the folder maps, or in the one that you name with `--out FOLDER`. It's named for the campus file and the edition, and replaces any file of that name without a warning. So two campuses can replace each other's exports. 2027/campus.json and 2028/campus.json both write maps/campus-poster.txt. It can happen within one folder too: "Visitor Card" in 2027.json and "Card" in 2027-visitor.json both write maps/2027-visitor-card.txt. Give each campus its own `--out` to keep them apart.

If the campus can't be saved, as when another window has changed its file, the screen says NOT SAVED, and your work is kept in a rescue file in the export folder. For 2027.json that is 2027-unsaved.json, or if that name is taken, the first free one of 2027-unsaved-2.json, 2027-unsaved-3.json and so on. Open it like any other campus. The program never deletes it.

If you changed anything, the program takes a last look at the file when it ends, whether you quit, close the terminal or send it a signal that it can catch. A deleted file is written again. A replaced one is left alone, and your work is rescued and reported as unsaved. That happens even if the new file was built on your work, as when you carried on in a second window.

## Speed

The screen freezes while an edition is laid out, which happens when you turn to it, change it or export it. How long that takes depends on how crowded the map is, and not only on its size. The 2,000 buildings of test/large.py take under a second for each edition. The 2,000 of slow/frozen.py take under a second with a key, but have taken 11 s with a directory.

## What's proved

These hold for every campus, whenever the layout or the command finishes. They say nothing of the jobs under "What's only tested".

### Layouts

A layout says where everything goes on one edition's map, before any of it is drawn.
- A layout covers its edition's crop, at its scale. It has the buildings in that crop, and their entrances and no others.
- Each place with a cell in the crop is on that edition's list exactly once, and no other place is. It has one label, which is its whole name or a number, or else it's unplaced.
- The key has one item for each numbered place, with its number and its name, and the unplaced list has one row for each place with no label.
- An edition has a directory exactly when that is turned on. It has each place in the crop exactly once, with a square of the grid in which the building has a cell on that map.
- A pinned place's label is its name, starts at its pin, and has a box that is large enough. It's left off exactly when that box would cross the crop's edge, an entrance, the star or another pin, even one that is itself left off.
- A layout has the star, and the line `★ You are here`, exactly when the star's ground is in the crop. The star is in the cell that shows that ground.

### Changes

A change here is one edit that the program accepts. Undo and redo aren't changes: they bring back a whole version of the campus.
- A pin comes, goes or moves only when that label is pinned or unpinned on that edition, or its place or its edition is deleted. Deleting an edition changes nothing else.
- A label that is dropped on the map is pinned at that cell, on ground within the crop.
- A pinned label that is showing, on any edition, stays showing through every change that leaves it pinned and its place in the crop. But a place that comes back into the crop may find its pin blocked, and is then unplaced.
- No change loses or alters a place, a path or an edition's name, crop or scale, other than the one that it's about.
- An edition's directory goes on or off, or its columns change, exactly when a change asks that for that edition.
- An edition's star comes, goes or moves exactly when a change asks that for that edition, or the edition is deleted. Where a cell of the map shows several cells of ground, the star takes the top left one within the crop.
- Every change leaves a campus that passes the checks made when a file is opened. No two places have one id, and no two editions have names that are the same once they're simplified for a file's name.
- The delete command doesn't take a path from under a label straight away.
- Each change keeps the campus that it found, for undo. Undo and redo go one step, and lose no version. A new change drops what could have been redone.

### The screen and the files

- The screen's layout is always that of the current campus. An export that finishes has written a file for each edition, from that same layout.
- Every change, undo and redo is counted, so that saving can notice it. A save is of the current campus, and if it fails, the campus stays marked as unsaved, with the reason.
- A save tries to put that same campus in a rescue file exactly when the campus file couldn't be saved, and the work is marked as rescued exactly when that succeeded.
- The last step of a run that changed anything tries to save its campus, unless a check says that the file has it. In a run that changed nothing, that step saves nothing.
- Only opening, saving, that check, rescuing and exporting touch a file. The campus file and a rescue file are replaced whole or not at all.

## What's checked on every layout

The search for positions isn't proved. What it proposes goes through checks that are proved to keep these rules. A layout that failed one would cause a panic, and would never be shown or exported.
- No two labels share a cell or a number, none covers an entrance or the star or crosses the crop's edge, and each one's text fits in its box. Text is measured by the terminal library's `display_width`, which the proofs take on trust.
- No name runs together with another label on its row, unless both are pinned.
- Pointer lines never cover all of a building's cells on a map, alone or together.
- Numbers rise down a directory.

## What's only tested

- **Finishing.** Only tests show that a layout or a command finishes without a panic. They include a campus of 2,000 buildings, with and without a directory and a star, whose times are printed but not enforced.
- **The search.** Only tests show that a place gets a label when there's room, and that the search follows NOTES.md on importance, numbers and other buildings. It's greedy, so a crowded map may number a place, or leave it unplaced, where a better arrangement exists.
- **Drawing and writing.** Only tests show that a layout is drawn and written out in full, with its title, paths and lists, and with each label's lines within its box. They read the spec's rules, the distance between labels, the directory and the star back from the exports of generated campuses. The check that names are apart also rests on unproved code, which says where text is drawn and which cells show a wall, an entrance or a path.
- **Pins and pointers.** Only tests show that a pinned label is wrapped as you chose, in a box no larger than it needs, that it gets a pointer wherever a line can reach it and hide no building, and that it's marked and counted otherwise. The same goes for the shape of a line, and for its keeping off the star.
- **The grid and the directory.** Only tests check the squares' names, the square on the star's line, the directory's order, and that a place's square is the one with most of its cells. They also show that numbers start at 1, skip only a place's name and are printed beside the right names, that numbers of one digit move no label, and that a place loses its label only as a last resort. That search is limited too: it moves a chain of up to three labels, or groups of them.
- **Editing.** Only tests show that an edit is accepted, that a key or the mouse makes the edit that you meant at the cell where you are, and what that edit does to the thing that it's about. The same goes for what a new place or edition starts with, which drawings and names are valid, and the question before a path is deleted.
- **The screen.** Only tests show that the screen matches the export wherever it's scrolled to, that the status line has the page's size, and that undo and redo keep the page on its edition and say what they were about.
- **Files.** Only tests check the names of exports and rescue files, when a file is written, that a campus comes back whole from it, and that nobody else's changes are overwritten. They save under simulated crashes, power cuts and full disks, and run two windows while others write, delete and protect their files.
- **Ending.** Only tests show that every ending reaches the last step, that its check is right, and so that no work is lost. They stop the program in each way while its screen is frozen. slow/frozen.py, which the gate doesn't run, does that during real layouts.

## Where things are

NOTES.md has the rules that must always hold, and the decisions that the spec left open. AGENTS.md says where the tests are. The code is in src/.

- campus.stet is the drawing, changes.stet edits it, and versions.stet works out what an undo changed.
- sheet.stet is one edition's layout, and states the rules for labels. Its parts are labels.stet, blocked_pins.stet, sheet_checks.stet, sheet_queries.stet and sheet_specs.stet.
- placer.stet searches for positions, with spots.stet, pointers.stet and board.stet, and layout.stet puts what it finds on a sheet.
- squares.stet is the grid and directory.stet is the directory, whose numbers renumbering.stet and shifting.stet fit on the map.
- drawing.stet, rulers.stet and text_map.stet make the text.
- keys.stet turns each key into a command, and view.stet draws the screen. The commands are in editor.stet and its parts: deleting.stet, editions.stet, mouse.stet, pages.stet and pinning.stet.
- session.stet joins the editor to the files, which are in storage.stet and exports.stet.
