# Lunch by Its Markings

A hundred thousand lunch tins cross a sketch of Mumbai by bicycle, handcart and train, with no address but a few marks on each lid. A tin has the color of its desk's district, so the colors separate toward noon, and mingle again as the empties go home. A day takes about three minutes. It needs a browser that has WebGPU.

    stet run    # serves it at http://127.0.0.1:8080

- **Move** a sorting place, **link** two, or **cut** a link. The hierarchy is rebuilt as you go, and every lid is repainted. Undo takes a change back.
- **Click a tin** to see its lid, its route, and the one mark that the next sorter will read. **Ride along** keeps the camera on it.
- **Zoom in** to watch crates being unpacked, and further to read the lids.
- Every second day a **cloudburst** closes a link for a while, unless you turn the monsoon off.

## How the marks work
The places and the doors form a tree. Each has a mark that nothing else in its tier has, and a lid lists the marks from the hub down to a door, and then a seat's number. The hub reads only the first mark, the places below it only the second, and so on. If a sorter sees the mark of one of his branches, the tin goes down it, and otherwise it goes up. He packs crates in the order of that same mark, so tins that share their next stages travel together. The other side of the lid has the marks for home.

The hub is the place whose tree of quickest ways gives the shortest codes. A link that closes a loop is spare, and is dashed, but the links that you draw are used before the others. A door is served by the nearest place, if a bicycle can reach it. A carrier that has set off finishes its trip even if its link is cut, and an empty goes home by the map as it is then.

## The rules
These are proved, for any hierarchy and any tins:
- **A sorter decides from one mark.** Two lids that agree in that mark go the same way (sorting.stet).
- **The marks lead to the right door.** If a door is in the same tree, following the sorters reaches it, in no more stages than the two codes have marks. If not, it ends at the top of the tin's own tree. No sorter sends a tin down to another door (routing.stet).
- **The way home retraces the way out,** while the hierarchy stays the same (routing.stet).
- **A sorter asks for a crate to be opened just when two of its tins go different ways.** Otherwise he names the way that they all go (sorting.stet).
- **Each tin is in exactly one crate, heap or building,** and moving one takes no other out of its holder (ledger.stet).

Those proofs are about the sorters' decisions and the ledger. That the day's traffic carries them out is only tested:
- Every tin gets to its own desk and back to its own kitchen. One that's cut off waits, and goes on once there's a way. This is tested on a village with random changes to its map, and on the whole city with floods and with ruinous maps. A tin's door is also checked at every delivery. That the stages home are the stages out is tested for one tin.
- A crate that comes to a place is opened just if its tins part there. That's checked on the village, against the tree and without the marks.
- Places that are linked end up in one tree, and tins travel only by links.
- Each kind of thing is drawn where it should be, and the panels say what's so. site/src/app.tests looks at the picture, on a software GPU, which takes some minutes. Of the lettering on the drawn lids, it only tells one shape from another. Nothing has been run on a real GPU.

## The code
It's all in site/src. The rules build up through sorting, hierarchy, routing, planner, ledger, yards and doorsteps to traffic, which runs one tick. mumbai and city lay out the map, world runs the clock, and layout says where each crate and heap stands. draw/ has the shaders, and page/ has the controls. The CPU decides which holder each tin is in, and the GPU carries it there.

The page uses Stet's look, icons, dialog, toasts, tooltips and shortcuts, with extra/gestures and extra/undo. It leaves extra/zoomable, which enlarges markup, because the canvas has to be drawn afresh at each scale. It leaves extra/tree_view because the map itself shows the hierarchy, and extra/data_table because the eight figures aren't rows to sort.
