# Lunch by Its Markings

This is a moving map that shows how a short code can replace an address. A hundred thousand lunch tins cross a sketch of Mumbai by bicycle, handcart and train, guided only by a few marks on each lid. You move the sorting places and redraw their links, and see whether lunch still comes by one o'clock. A day takes about three minutes.

## Run it
Run this command, and open http://127.0.0.1:8080 in a browser that has WebGPU.

    stet run

## An example
1. Read the card of the pink tin that the page is following. It says **▼ Q q 220**, with **153** below. The way down from the hub, Dadar, leads through Byculla (▼), Fort (Q) and Ballard Estate (q), to office 220 and its desk 153.
2. Press **Link**, and drag from Dadar to Sewri.
3. Press **Trial**. All 100,000 lunches are still on time, and the average journey is better, at **94.1 min** against the first map's 95.8. The new link carries 8,000 lunches.

## The rules
### The marks
The sorting places and the doors form a tree, with a crown on its hub. Each has a mark that nothing else in its tier has. A door's mark is a number, and a place's is a letter or one of ● ▲ ■ ◆ ★ ✚ ▼ ◐ ✱ ♞. A lid lists the marks from the hub down to a door, and then a seat's number. Its other side has the marks for home.

The hub reads only the first mark, the places below it only the second, and so on. If a sorter sees the mark of one of his branches, the tin goes down it, and otherwise it goes up. He packs crates in the order of that mark, so tins that share their next stages travel together. That means a queue isn't first come, first served, and at a busy link a few tins can be passed over for hours.

Places that are linked make one tree, and tins travel only by its links or on a door's bicycle. The hub is the place whose tree of quickest ways gives the shortest codes. A link that closes a loop is spare, and is dashed, but your own links are used before the others. The order in which links were drawn can break a tie, so drawing one again can change the tree. A door is served by the nearest place, if a bicycle can reach it.

When the map changes, the tree is rebuilt and every lid is repainted, so an empty goes home by the map as it is then. A carrier that has set off finishes its trip, even if its link is cut or flooded. A tin with no way on is cut off, and waits in a red ring until there is one.

Every second day a cloudburst closes a link for a while, unless you turn the monsoon off.

### Looking around
Click a tin to see its lid, its route, and the mark that the next sorter will read. **Ride along** keeps the camera on it until you drag the map or a place. Zoom in to watch the sorting, and further to read the lids. A code of about 15 marks or more, or a shorter one in a badly jammed yard, can only be read on the card.

The arrow keys pan, and + and - zoom. Once you Tab to the map, Enter clicks in the middle of the window, or picks up a place and puts it down.

### Changing the map
You can **Move** a place, **Link** two, **Cut** a link, or **Mark** (K) a place with a letter. **Reset** takes all of that away, once you confirm it. Each of these is one step for Undo.

A press takes the place whose round mark shows there, or else the nearest within 20 pixels. You draw a link by a drag from one place to another, or by a tap on each. Between the taps the first place stays ringed, however you move the camera. The link is dropped by a tap on empty ground, a change of tool, or a drag from a place that ends on no other.

Your map and letters are saved in the browser, and are the same in every tab. The clock, Undo, the day book and the trial's comparison start afresh at each visit.

### Your own letters
With Mark, click a place, type a letter from A to Z, and confirm it, or cancel. A small letter becomes a capital, spaces around it are ignored, and an empty box takes your letter away. Anything else is refused with the reason. So is a letter that you've given to another place, since a link or a flood could bring any two into one tier.

Your letter is at once the place's mark on the map, the card and both sides of the lids, and it lasts through changes and floods. A place at the top of a tree shows its crown instead. A letter alters no journey and no figure, and the day book doesn't count it as a change.

If your letter is the usual mark of another place, that place shows a spare for as long as the two share a tier. Each place has its own spare, a small letter or a shape that you can't take, so no other mark changes. In a tier of more than 24 places the spares run short, and a letter may change other spares there too.

### A morning
A morning runs from 8:20 to one o'clock. A lunch is **missed** if its tin wasn't home at 8:20. Otherwise it's **on time** if it's on its desk by one o'clock that day, and **late** if not, and it's counted only on that day. The panel shows the missed from 8:20 and the late from one o'clock, until the next 8:20. A journey runs from collection at the kitchen to handing in at the office. The average journey and the last arrival cover only the lunches on time, and with none they show a dash.

The **Day book** (B) gains a row at one o'clock, and lists the last 14, newest first. A row says whether a flood closed a link that morning, and whether the map was changed during it. A change counts even if it's undone or is another tab's, and so does a saved map that takes over on day 1. But a hidden tab's book misses another tab's change, if that's undone before the tab is shown. A map that you leave alone gives the same book at any speed and frame rate, and through any pauses.

The **Trial** (T) tells how a morning would go on your map, with every tin home at 8:20 and no flood, and it doesn't disturb the running city. A real morning with none missed, no flood and no change has exactly its figures.
- It follows every change. Until it has caught up it says so, and shows no figures or loads for your map.
- Each figure stands beside that of the first map, or of the one that you last chose to compare with, and is judged as it's shown. More on time is better. For the other four, less or earlier is better, and no queue is best.
- The longest queue is the most tins that wait at once at one place for one link. A tie goes by the alphabet, first of the place and then of the link's other end. Tins that are cut off aren't a queue, but one that will be cut off farther on counts while it waits for a link.
- While it's open, each link shows its load, if it has any. That's how many lunches have it on their way to their desks, in either direction, in time or not. A lunch with no way to its desk isn't counted. A number that would cover a mark or a name stands aside, tied to its link by a thread.
- In a small window it takes the place of the tin's card.

### The picture
Each of the 13 office districts has a color for good. An office has the color of the district where it stands, whoever serves it, and so do its tins, full or empty. So the colors separate toward noon, and mingle as the empties go home. A sorting place wears the color of the district where it serves the most offices, and a tie goes by the alphabet. One that serves no office has no color.

Each way out of a yard has a wedge of its floor, with a heap toward the middle and crates along the edge, which are drawn smaller if they don't fit. Tins that are cut off are piled in the middle, and the yard spreads out around them. Carriers load and unload outside the yard, and are drawn small enough to follow each other. If a train leaves too soon after another, as it can at a flood's start or end, the first runs down the middle of the line. Bicycles go straight to their doors, over other carriers and any yard in their way. Where places or links are crowded, carriers may overlap each other and the yards.

## What is proved
`stet prove` proves these for any tree, letters and city, as time passes and the map changes. The files are in site/src.
- **The marks lead to the right door,** in no more stages than the start's and the door's codes have marks together. If the door is in another tree, they lead to the top of the tin's own. The way home retraces the way out while the tree stays the same (routing.stet).
- **A sorter decides from one mark.** Lids that agree in it go the same way, and are packed in the order that they lay in (sorting.stet, yards/loading.stet).
- **A tin keeps to its route.** It waits or sets off only for the next stop that its marks give, and a change of the map leaves it where it's waiting or bound. It comes to no door but its own, and its lid is only turned over once it's handed in there (traffic.stet).
- **A crate is opened only where its tins part ways,** or at their door. That's as it arrives, or while it waits if a change of the map parts them. Until then it keeps just the tins that it had (traffic.stet).
- **No tin is lost or doubled.** Each is in one crate, heap or building, which is at one door, in one yard or on one carrier, and the panel's four counts add up to all the tins (ledger.stet, traffic/counting.stet).
- **A change of the map gives no tin another desk, and no door another color** (world.stet).
- **Floods close and open links on the very tick.** After each tick and each change, the open links are just those of yours that no flood closes then (world.stet).
- **A letter from A to Z is refused just if another place has it from you,** and then nothing changes. Your other letters stay as they were (letters.stet).
- **Every place below the top of a tree has a mark,** which is your letter if you gave one. No two in a tier have the same, and a lid and the map are given the same one (signs.stet).
- **A letter alters another place's mark only in its own tier,** by taking that mark or giving the usual one back. That's proved where a tier's places have none but its first 24 marks (signs/steadiness.stet).
- **A row of the day book adds up to 100,000,** with no count below zero, and neither a new row nor a change of the map alters it (day_book.stet, world.stet). Within one morning, a missed or late lunch never becomes on time (morning.stet).
- **A map with fewer on time is never called better.** The other four figures are judged just when both maps have as many on time (comparison.stet).
- **Reset runs only after you confirm it,** whichever button or key leads to it (app.stet).

The proofs would also hold if no carrier ever left, so they don't say that a tin arrives, or when. They follow a tin to its door but not to its seat, and they don't cover saving, the screen, or a step that panics.

Six things are checked as it runs, and a breach is a panic. No link ends at a door, a change of the map keeps the same doors and as many places, no site is put in the tree twice, a spare can be found, a lid's marks can be drawn, and no empty crate comes to a sorter.

## What is only tested
Everything else is only tested. `stet test` takes about 25 minutes, since it opens the page on a software GPU.
- **That every tin gets to its seat and back,** by the tree's stages and into the right count, is tested on a small village with random changes, and on the whole city with floods and ruinous maps.
- **Building the tree** is tested on small random maps, and the choice of hub only on those with no loops. That a tier of up to 24 places uses its first 24 marks is tested on random maps.
- **Which count a lunch belongs in,** and its journey, are checked at every tick against a watcher at the village's doors. The book is run for 15 days on the whole city. When and where floods come is tested by example, and eight days of them are run at three speeds, and with random frames against a model that has none.
- **The trial's figures** are compared with real mornings, and its loads and queue with following every tin. Its verdicts are tested on samples, and its numbers in six sizes of window.
- **The colors and the wedges** are tested on random input. On the first map, no train, handcart or pile hides a waiting tin or another's load, and no train runs into another. That's looked at every 70 seconds of the city's time for eight days, once whatever was in midair has come to rest.
- **The controls, saving, Undo and other tabs** are tested on the page, by the mouse, fingers and keys. Reset's question is tried in 20 sizes of window, and a double click, a double tap or a second Enter doesn't confirm it.
- **The picture** is tested by reading its pixels, and the GPU's loop by running it on the CPU. Only a few of the drawn lids' marks are told apart. The shapes are checked against a list of symbols that look like letters or digits, but that they can be told from each other was judged by eye.

Nothing has been run on a real GPU, or in any browser but Chromium.

## The code
The rules build up through sorting, hierarchy, routing, tree_builder, ledger, yards, doorsteps and morning to traffic, which runs one tick, and world, which runs the clock. yards/terms.stet defines the words that their claims use. A plan is the user's map, a sketch is a plan and its letters as they're saved, and a network is what the traffic runs on, with the doors. mumbai has the first map, city builds on it, and signs says how marks are written. layout, plots and loads say where each crate and heap stands, and the GPU carries the tins there. draw/ has the shaders, and page/ has the controls and their tests. Tests share viewer.tests to work the page, visit.tests to run the world without it, and village.tests.

The page uses Stet's look, icons, dialog, toasts, tooltips, shortcuts, storage, worker, extra/data_table, extra/gestures and extra/undo. It leaves extra/zoomable because the canvas is drawn afresh at each scale, and extra/tree_view because the map itself shows the tree. The trial isn't a dialog, since that would stop you editing, and the clock's figures are a list and not a table.
