# Campus Map Labeler

A full-screen terminal program. Draw a campus, drag a crop frame for each edition, and the names find clear positions on each one: inside a building, beside it, at the end of a pointer line, or as a number in the key.

    Visitor Card
    ┌───────────────────────────────────┐
    │          Old Main Observatory─╔═╗ │
    │   ╔═════╗  ╔══════╗  ╔══════╗ ╚▲╝ │
    │   ║     ║  ║      ║  ║      ║     │
    │   ║ ╔╤▲═╝  ╚═══▲══╝  ╚═▲╤╗  ║  Gym│
    │   ║ ◄└─Whitcombe╔2     ░│►  ║╔══╗ │
    │   ╚═╝ ░ Library ▲╝Science╚══╝╚═▲╝ │
    │░░░░Student Union░░Center ░░░░░░░░ │
    │ ╔▼╗▼╗  ▼╗      │ ╔═▼══╗▼╗▼╔▼╗4    │
    │ ╚═╝╚╝ 3║║  ╔══▼└─╢    ║╚╝7╚═╝     │
    │ 5  6   ╚╝ 1╚══╝░ ╚════╝└─Bookstore│
    └───────────────────────────────────┘

    Key
    1 Admissions      5 Ames Hall
    2 Bell Tower      6 Birch Hall
    3 Chapel          7 Post Office
    4 Health Center

## Running it

    stet build
    cp examples/campus.json 2027.json
    tmp/main 2027.json

Press Tab twice for the visitor card, `-` to shrink it, and `e` to export. That writes the map above to maps/2027-visitor-card.txt, and the poster beside it. `--out FOLDER` exports somewhere else. Name a file that doesn't exist to start an empty campus. Changes are saved as you make them.

`?` lists the keys. To draw something, press its key, move the cursor, and press Enter, or Esc to cancel.

| Where | Keys |
|-|-|
| Everywhere | arrows or `hjkl` move (further with Shift), Tab turns the page, `]` `[` go from place to place, `n` renames, `1` `2` `3` make a place major, normal or minor, `u` `U` undo and redo, `e` exports, `q` quits |
| The campus | `b` building, `w` wing, `d` entrance, `p` path, `c` crop frame, `f` next frame, `m` move, `r` resize, `x` delete |
| An edition | `p` drags a label and pins it (`w` wraps it meanwhile), `x` unpins it, `+` `-` change the scale from 1:1 to 1:4 |

The mouse also drags buildings, labels, frames and their corners. In an edition's list of places, `*` is pinned and `!` is unplaced.

## What's proved

For every campus and edition that is laid out:

- Each place with a cell in the crop is on that edition's list exactly once, and no other place is. It has one label, which is its name or a number, or else it's unplaced.
- A pinned place's label is its name, and starts at its pin. It's left off only if it would cross the crop's edge, an entrance or another pin.
- No change alters a pin, apart from pinning or unpinning that label, or deleting its place. Deleting an edition is left out of this claim.

## What's checked at run time

No two labels share a cell or a number, and none covers an entrance or crosses the crop's edge. The search for positions isn't proved. Every label that it proposes goes through a check, which is proved to keep those rules, and a label that failed it would cause a panic, and never be shown or exported.

## What's only tested

- That the text is drawn within its label's box, and that the key and the unplaced list are written out in full. Tests read all four of the spec's rules back from the exported text of generated campuses.
- The arithmetic of scales, and that a change which would hide a pinned label is refused.
- That the search finds good positions. It's greedy, so a crowded map may number a place, or leave it unplaced, where a better arrangement exists.
- Pointer lines, keys, the mouse, undo, and that the screen matches the export.
- Saving, under simulated crashes, power cuts, full disks and a second window.
- Size: with 2,000 buildings, a change is laid out in under a second.

## Where things are

In src/, campus.stet is the drawing and changes.stet edits it. sheet.stet holds the rules for labels, placer.stet, spots.stet and pointers.stet search for positions, and layout.stet joins the two. drawing.stet and text_map.stet make the text. editor.stet, keys.stet and view.stet are the screen, and session.stet joins it to the files. NOTES.md has the decisions that the spec left open.
