# Reviews

## 2027-01-07, after the star (08eb116)

**No bug found.**

### What I tried
All of it was on the built program.
- 50,000 generated campuses of up to 192 buildings, at every scale, with pins and a star, each exported with a key and with a directory. A separate reader checked the text: each place once, numbers that match the map, entrances showing, the star in its cell with its line, and rows of one width.
- 1,500 sessions of random keys and mouse drags on the example, in terminals from 1×1 to 160×50. None panicked, and each saved file opened again and gave the same exports.
- The star: moving it, taking it away and undoing that, changing the scale, negative ground, deleting its edition and undoing that, a pin that comes back under it, and each cell of the example's card at 1:2, 1:3 and 1:4.
- Names: accents, ten scripts, emoji, repeats, digits, 4,000 words, and editions called `../../x` and `★`.
- Files: cut short, empty, other JSON, a folder, a link, a missing folder, deleted or replaced while open, two windows, opening a rescue file, and closing the terminal right after a change.
- Size: crowded campuses of up to 4,900 buildings with a directory open and export in under 3 s.

### For the owner to decide
These break no rule, and NOTES.md allows most of them, but each could hurt a user. I saw each one. The worst come first.

1. **The star can take away a pinned label's pointer, without a warning.** Kiosk is the one cell 1,1, Gym covers 14,2 to 19,3, and Kiosk's label is pinned at 14,1. After `y` at 5,1 the line is gone, and "Kiosk" reads as the name of the gym. Should `y` be refused there, or warn?

       before                     after
        █────────────Kiosk         █   ★        Kiosk
                     ╔════╗                     ╔════╗
                     ╚════╝                     ╚════╝
                      Gym                        Gym

2. **A wrapped name can look like a number in the key.** "Lot 1" covers 0,0 to 4,3, and "Admissions Office" covers 5,0 to 9,3, in a crop of just those. Each building then shows a 1 on a line of its own, and the key says `1 Admissions Office`.
3. **Saved work isn't rescued if the file is replaced or deleted afterward.** Make a change, let it save, overwrite or delete the campus file from outside, and press `q`. The program exits with 0, says nothing and writes no rescue file, though it had the only copy. It notices only at the next change.
4. **An export replaces another campus's map without a warning.** README.md gives the case of 2027/campus.json and 2028/campus.json. It also happens within one folder, which no page says: "Visitor Card" in 2027.json and "Card" in 2027-visitor.json both write maps/2027-visitor-card.txt. A window that says NOT SAVED replaces the other window's exports too, and edits made by hand to an export are lost.
5. **The star hides an entrance** (the open question in NOTES.md). On the example's card at 1:3, `y` at column 17, row 5 of the map, counting from 0, hides Bell Tower's only door. A building that is one cell at its scale is hidden whole.
6. **The star can push a place off the map.** On the example's card at 1:4, a star on the ground at 44,16 leaves Post Office unplaced. Three of that map's 208 cells cost a place its label, and none does at 1:2 or 1:3.
7. **Two names can read as one.** Names on neighboring rows do: with North at 2,0 to 8,0 and Library at 2,3 to 8,3, in the crop 0,0 to 11,3, "North" is right above "Library". So do two pinned labels side by side, as in `ArtGym`.
8. **A pinned label can hide a small building, or seem to name a neighbor.** Pinned over a kiosk of two cells, it hides it whole, and the kiosk's name stays beside nothing. Pinned just inside the building next door, it gets no pointer, since it's still right by its own.

## 2027-01-07, a second look (1275bda)

**One bug found.** I saw it only on very large, crowded campuses.

### Bug: closing the terminal during a slow layout loses the last change
**Input.** A campus of 2,000 buildings with no entrances or paths. For k from 0 to 1999, building k is 4 by 4, has its top left at 16 × (k mod 50), 8 × (k div 50), and is named "Memorial Hall N", where N is 2000 − k. It's major if k is a multiple of 9, and otherwise minor. One edition has the crop 0,0 to 799,319, at 1:3, with the directory on. Then do either of these:
- On the campus page, press `]` and `n`, change the name to "Zed", and press Enter. As soon as the status line shows Zed, press `e` or Tab. Close the terminal a second later.
- On the edition's page, rename a place in the same way. Close the terminal 2 s after Enter, while the screen is still frozen.

**Right answer.** Zed is in the campus file or in a rescue file, since both can be written. That's rule 7 in NOTES.md: "closing the terminal loses none of my work".

**What it did.** The program ended 5 s after the terminal closed. Zed wasn't in the campus file, and there was no rescue file. The first way lost a change that was already on the screen, four times out of four. Zed is kept if I wait a second before `e`, or if the directory is off.

### What I tried
All of it was on the built program, in places that the review above didn't list.
- About 3,500 campuses in tight rows, of up to 2,000 buildings, each with a key and with a directory. A separate reader checked the directory's order, each place's square, the numbers, that only the digits change when all have one, and that what's unplaced with a key stays so. I timed about 3,000 more, to find the slowest.
- 2,000 sessions of random edits, pins and drags, most on crowded campuses, each then undone to the start. Every file came back to the campus that it began with. The terminal library catches a panic and carries on, so I looked for one in the output too, and found none.
- 142,000 letters, digits and symbols in names, pasted text, keys sent in a burst, and the help at 80×24.
- `--out` in its various forms, an export folder or file that is a link, something else in an export's place, file modes, paths that aren't UTF-8, a byte-order mark, CRLF and a misspelled field.
- Four signals and Ctrl-Z right after a change, 3,000 changes undone, 40 editions, and a building of 50 parts.

### For the owner to decide
I saw each of these, and none is in the list above. The worst come first.

1. **A pinned label's pointer can erase another building, without a warning.** Kiosk is the cell 1,1, Shed covers 5,1 to 7,1, and the crop is 0,0 to 20,3. With Kiosk's label pinned at 14,1, the line hides all of Shed, and "Shed" seems to name the kiosk.

          Shed
        █────────────Kiosk

2. **A directory can leave a major place off, while a minor one keeps its number.** In the crop 0,0 to 29,0, ten buildings of one cell stand at 0,0, 3,0 and so on to 27,0. They're Zoological Garden, Residence B to Residence I, and Annex Building, which is the only one that is minor and not major. With a key, all ten have numbers. After `g`, Zoological Garden is unplaced, since 10 doesn't fit. It would fit as 9 if Annex Building went unplaced instead.
3. **Undo can switch the page to another edition, or change one that isn't shown, and says nothing.** On the example, `x` deletes Poster, and Tab goes to Visitor Card. After `u` the page is Poster's, so the next key changes that. And `y` on Poster, Tab and `u` takes Poster's star away, with no sign on the screen.
4. **A wing can't be deleted by itself.** `x` on Whitcombe Library's wing, at 13,12, deletes the whole library without asking. Only `u` brings it back.
5. **Resizing can lose an entrance.** Gym covers 0,0 to 6,3, with entrances at 3,0 and 3,3. Shrink it to one row and stretch it back, and it has only the top one.
6. **`]` and then `x` can delete an edition.** If the place that `]` goes to is under a frame's corner, as a kiosk at 0,0 is in the crop 0,0 to 20,3, `x` and `n` are about the frame. The status line does name the frame.
7. **A directory can make every change to a large map slow.** On the bug's campus, opening the edition's page, `y` and `e` each freeze the screen for 8 or 9 s. With a key, opening the file and exporting takes 0.7 s in all. README.md's "about a second" holds for the test's campus, but not for every one of 2,000 buildings. With 300 or so, the slowest layout that I found took under 2 s.
