# Notes

## Open questions about the spec
- **What gives way when a change collides with a pin?** A longer name, a new entrance or a moved crop can leave a pinned label no room. The change is refused, and the message names the label to unpin.
- **Is a building that the crop cuts through "within" it?** Yes, if any of its cells is.
- **Is a small card only a small crop?** No. Each edition also has a scale, so that a card can show the whole campus.

## Rules that must always hold
1. No label overlaps another.
2. No label covers an entrance.
3. A label that I pinned stays where I put it.
4. Every place within a crop is named on the map, numbered in its key or reported as unplaced, exactly once.
5. The exported map is the one that I saw on the screen.
6. My drawing isn't lost: a slip can be undone, and a crash or a second window doesn't spoil the file.
