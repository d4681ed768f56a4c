# Reviews

## 2027-01-07, after the star (08eb116)

**No bug found.**

### What I tried
All of it was on the built program.
- 50,000 generated campuses of up to 192 buildings, at every scale, with pins and a star, each exported with a key and with a directory. A separate reader checked the text: each place once, numbers that match the map, entrances showing, the star in its cell with its line, and rows of one width.
- 1,500 sessions of random keys and mouse drags on the example, in terminals from 1×1 to 160×50. None panicked, and each saved file opened again and gave the same exports.
- The star: moving it, taking it away and undoing that, changing the scale, negative ground, deleting its edition and undoing that, a pin that comes back under it, and each cell of the example's card at 1:2, 1:3 and 1:4.
- Names: accents, ten scripts, emoji, repeats, digits, 4,000 words, and editions called `../../x` and `★`.
- Files: cut short, empty, other JSON, a folder, a link, a missing folder, deleted or replaced while open, two windows, opening a rescue file, and closing the terminal right after a change.
- Size: crowded campuses of up to 4,900 buildings with a directory open and export in under 3 s.

### For the owner to decide
These break no rule, and NOTES.md allows most of them, but each could hurt a user. I saw each one. The worst come first.

1. **The star can take away a pinned label's pointer, without a warning.** Kiosk is the one cell 1,1, Gym covers 14,2 to 19,3, and Kiosk's label is pinned at 14,1. After `y` at 5,1 the line is gone, and "Kiosk" reads as the name of the gym. Should `y` be refused there, or warn?

       before                     after
        █────────────Kiosk         █   ★        Kiosk
                     ╔════╗                     ╔════╗
                     ╚════╝                     ╚════╝
                      Gym                        Gym

2. **A wrapped name can look like a number in the key.** "Lot 1" covers 0,0 to 4,3, and "Admissions Office" covers 5,0 to 9,3, in a crop of just those. Each building then shows a 1 on a line of its own, and the key says `1 Admissions Office`.
3. **Saved work isn't rescued if the file is replaced or deleted afterward.** Make a change, let it save, overwrite or delete the campus file from outside, and press `q`. The program exits with 0, says nothing and writes no rescue file, though it had the only copy. It notices only at the next change.
4. **An export replaces another campus's map without a warning.** README.md gives the case of 2027/campus.json and 2028/campus.json. It also happens within one folder, which no page says: "Visitor Card" in 2027.json and "Card" in 2027-visitor.json both write maps/2027-visitor-card.txt. A window that says NOT SAVED replaces the other window's exports too, and edits made by hand to an export are lost.
5. **The star hides an entrance** (the open question in NOTES.md). On the example's card at 1:3, `y` at column 17, row 5 of the map, counting from 0, hides Bell Tower's only door. A building that is one cell at its scale is hidden whole.
6. **The star can push a place off the map.** On the example's card at 1:4, a star on the ground at 44,16 leaves Post Office unplaced. Three of that map's 208 cells cost a place its label, and none does at 1:2 or 1:3.
7. **Two names can read as one.** Names on neighboring rows do: with North at 2,0 to 8,0 and Library at 2,3 to 8,3, in the crop 0,0 to 11,3, "North" is right above "Library". So do two pinned labels side by side, as in `ArtGym`.
8. **A pinned label can hide a small building, or seem to name a neighbor.** Pinned over a kiosk of two cells, it hides it whole, and the kiosk's name stays beside nothing. Pinned just inside the building next door, it gets no pointer, since it's still right by its own.
