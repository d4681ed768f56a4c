# Campus Map Labeler

A full-screen terminal program for drawing a campus and labeling its maps. SPEC.md describes it.
