# Lunch by Its Markings

A hundred thousand lunch tins cross a sketch of Mumbai by bicycle, handcart and train, with no address but a few marks on each lid. A tin has the color of its desk's district, so the colors separate toward noon, and mingle again as the empties go home. A day takes about three minutes. It needs a browser that has WebGPU.

    stet run    # serves it at http://127.0.0.1:8080

- **Move** a sorting place, **link** two, or **cut** a link. The hierarchy is rebuilt as you go, and every lid is repainted. Undo takes a change back. Your map is saved in the browser, and is the same in every tab, until you reset it. The clock and Undo start afresh at each visit.
  A link is drawn by a drag from one place to another, or by a tap on each. The first place stays ringed through any pan, pinch or zoom between the taps. A tap on empty ground, a change of tool, or a drag from a place that ends on no other, drops it.
  A press on a round mark takes the place whose mark shows there. Elsewhere it takes the nearest place within 20 pixels.
- **Reset** asks first, and takes away your moves, links, cuts and letters only once you confirm. That's one step for Undo.
- **Mark** (K) gives a sorting place a letter of your own, so that you can learn to read the lids.
- **Click a tin** to see its lid, its route, and the one mark that the next sorter will read. **Ride along** keeps the camera on it, until you drag the map or a place.
- **Zoom in** to watch crates being unpacked, and further to read the lids. A code of about 15 marks or more is too small to read on a drawn lid, and so is a shorter one in a badly jammed yard, but the card shows it.
- **With a keyboard,** the arrows pan, and + and - zoom. Tab to the map, and Enter clicks on what's in the middle of the window, or picks up a place and puts it down.
- **Trial** (T) tells how a morning would go on your map, and the **Day book** (B) how the last ones went.
- Every second day a **cloudburst** closes a link for a while, unless you turn the monsoon off. The link closes at exactly the time that the flood begins, and opens at exactly the time that it ends, so a map that you leave alone gives the same day book at any speed and frame rate, and through any pauses.

## How the marks work
The places and the doors form a tree. Each has a mark that nothing else in its tier has, and a lid lists the marks from the hub down to a door, and then a seat's number. The hub reads only the first mark, the places below it only the second, and so on. If a sorter sees the mark of one of his branches, the tin goes down it, and otherwise it goes up. He packs crates in the order of that same mark, so tins that share their next stages travel together. The other side of the lid has the marks for home. The program writes a place's mark as a letter, or as one of the shapes ● ▲ ■ ◆ ★ ✚ ▼ ◐ ✱ ♞.

The hub is the place whose tree of quickest ways gives the lids the shortest codes. A link that closes a loop is spare, and is dashed, but the links that you draw are used before the others. Where two ways are as quick, the order in which their links were drawn can break the tie, so drawing a link again can change the hierarchy. A door is served by the nearest place, if a bicycle can reach it.

- An empty goes home by the map as it is then, since a sorter reads only the lid. It retraces its way out if the map hasn't changed.
- A queue isn't first come, first served. Crates leave in turn, but loose tins are packed in the order of their marks, so at a busy link a few can be passed over for hours.
- A carrier that has set off finishes its trip, even over a link that's since been cut or flooded.

## Your own letters
With Mark, click a place, type a letter from A to Z, and confirm it. A small letter becomes a capital, and spaces around it are ignored. Anything else is refused, with the reason. An empty box takes your letter away, and cancelling changes nothing.

Your letter is that place's mark at once, on the map, on both sides of the lids and on the card, and it stays through changes of the map and floods. A place at the top of a tree keeps its crown, and shows its letter whenever it's lower down. A letter only changes how a mark is written, so it alters no journey and no figure, and the day book doesn't count it as a change.

No two places in a tier may share a mark, or a sorter couldn't tell them apart. So:
- **A letter that you've given to one place is refused for another,** even in another tier, since a new link or a flood could bring them into the same one. That means that at most 26 places have letters.
- **If the program had chosen that letter for another place in the same tier, that place gets a spare mark,** for as long as the two share a tier. Every other place keeps the mark that it would have had.
- **A spare stays the same while the map does.** Giving, changing or taking away a letter alters only that place's mark, that of a place in its tier which was showing the new letter, and that of one which gets its usual mark back. Each place has a spare of its own, a small letter or a shape, which you can't take. That holds in a tier of up to 24 places. In a larger one the spares run short, so a letter may change other spares there too.

Giving or taking away a letter is one step for Undo. Letters are saved with the map, and Reset takes them all away.

## A morning
A morning runs from 8:20 to one o'clock, and leaves each lunch as one of these:
- **On time,** if it's on its desk by one o'clock on the day that it was packed.
- **Missed,** if its tin wasn't home at 8:20.
- **Late,** if it was packed, but wasn't on its desk by one o'clock, whether it has come since or not. It's counted only on that day.

The panel shows any missed from 8:20, and any late from one o'clock, until the next 8:20. A journey runs from collection at the kitchen to handing in at the office. The average journey and the last arrival cover only the lunches on time, and with none they show a dash.

**The day book** lists the last 14 mornings, newest first. A row is added at one o'clock, and never changes. Its three counts add up to 100,000. It says whether a flood closed a link that morning, and whether the map was changed during it. A change counts even if it's undone, or is another tab's, and so does a saved map that takes over on day 1. But a hidden tab's book misses another tab's change, if that's undone before the tab is shown.

**The trial** tells how a whole morning would go on your map, with every tin home at 8:20 and no flood. A real morning with none missed, no flood and no change has exactly its figures, whatever happened before. It changes nothing in the running city.
- The longest queue is the most tins that wait at once at one place for one link. A tie goes by the alphabet, first of the place and then of the link's other end. Tins that are cut off aren't a queue, but one that will be cut off farther on counts while it waits for a link.
- Each figure stands beside that of the first map, or of the one that you last chose to compare with. It's better, worse or the same by the figures as shown. More on time is better. For the other four, less or earlier is, but they're judged only if both maps have as many on time. No queue is better than any.
- While it's open, each link shows its load: how many lunches have it on their way to their desks, in either direction, in time or not. A lunch with no way to its desk isn't counted, and a link with no load shows no number. No number covers a place's mark or name, so one that has no room on its link stands aside, tied to it by a thread.
- It follows every change of the map. Until it has caught up it says so, and shows no figures or loads for your map.
- In a small window it takes the place of the tin's card, until it's closed.

The book and the comparison start afresh at each visit.

## The colors
Each of the 13 office districts has a color for good. An office belongs to the district where it stands, whichever place serves it, or if none does, and its tins have that color, full or empty. A sorting place wears the color of the district in which it serves the most offices, and on a tie, of the one that comes first in the alphabet. A place that serves no office has no color.

## The yards
Each way out of a yard has a wedge of its floor, with a heap toward the middle and rows of crates along the edge. What doesn't fit in its wedge is drawn smaller. Tins that are cut off are piled in the middle, and the yard spreads out around them. Carriers load and unload outside the yard, and they and their crates are drawn small enough to follow each other along a link. A train that leaves too soon after another, as one can when a flood begins or ends, sends the first down the middle of the line.

Bicycles go straight to their doors, so they pass over the other carriers and each other, and over a yard that has spread as far as their doors. Where places or links are crowded together, carriers may overlap each other and the yards.

## The rules
These are proved of the marks, for any hierarchy:
- **The marks lead to the right door,** if it's in the same tree as the tin. That takes no more stages than there are marks in the codes of the start and the door together. If the door is in another tree, they lead to the top of the tin's own (routing.stet).
- **The way home retraces the way out,** while the hierarchy stays the same (routing.stet).
- **A sorter decides from one mark.** Two lids that agree in that mark go the same way (sorting.stet). He packs a heap in the order of that mark, and tins that agree in it stay in the order that they lay in (yards/loading.stet).

These are proved of your letters, for any hierarchy:
- **A letter from A to Z is refused only if you've given it to another place,** and then it always is, and nothing changes. Giving one or taking it away leaves your other letters as they were (letters.stet).
- **Every place has a mark, unless it's at the top of a tree. If you gave it a letter, that's the mark** (signs.stet).
- **A letter alters another place's mark only if that place is in its tier, and was showing the letter or gets its usual mark back** (signs/steadiness.stet). That's proved where the places of the other's tier have none but its first 24 marks. That they do, in a tier of up to 24 places, is only tested.
- **No two places in a tier have the same mark** (signs.stet). How alike two marks look isn't proved.
- **A lid and the map are given the same mark for a place** (signs.stet).

These are proved of the traffic, for any city, as time passes and the map changes:
- **A tin keeps to its route.** It waits or sets off only for the next stop that its marks give, and if there's none it stays where it is. A change of the map leaves it where it's waiting, or bound for where it was being carried (traffic.stet).
- **A tin comes to no door but its own.** It's only carried to the door that its lid shows, and the lid is only turned over once it has been handed in there (traffic.stet).
- **A crate is opened only where its tins part ways,** or at their door. That happens as it arrives, or while it waits if a change of the map parts them there. Until then it keeps just the tins that it had (traffic.stet).
- **No tin is lost or doubled.** Each is in exactly one crate, heap or building (ledger.stet), and that is at one door, in one yard or on one carrier. The counts in kitchens, on the way, at desks and cut off add up to all the tins (traffic/counting.stet).
- **A change of the map gives no tin another desk, and no door another color** (world.stet).
- **After each tick, and each change of the map, the open links are just those of yours that no flood closes at that time** (world.stet). When and where the floods come is only tested.

These are proved of the mornings:
- **Each row of the day book adds up to 100,000,** and no count is below zero (day_book.stet).
- **A lunch that's missed or late never becomes on time.** That's proved within one morning (morning.stet). That yesterday's lunch isn't on time today, and which count a lunch belongs in, are only tested.
- **A new row leaves the 13 before it as they were,** and a change of the map alters none (day_book.stet, world.stet).
- **A map with fewer on time is never called better,** by any figure. The other four figures are judged when both maps have as many on time, and only then (comparison.stet). That they get the right verdict is only tested.

This is proved of the page:
- **Reset runs only after its question has been confirmed,** whichever button or key leads to it (app.stet).

The proofs stop there. They'd also hold of a city where no carrier ever left, so they don't say that a tin arrives, or how long it waits. They say nothing of a step that panics. They follow a tin to its door, but not to its seat. And they don't cover saving, or putting anything on the screen, such as a mark on the card or a lid, or the color of a tin. So these are only tested:
- Every tin does get to its desk and back, and one that's cut off goes on once there's a way. This is tested on a village with random changes to its map, and on the whole city with floods and with ruinous maps.
- On a map that stays the same, every stage of every tin's day is the one that the tree gives, worked out without the marks. That's tested on the city's first map, and on random maps of the village.
- Places that are linked end up in one tree, and tins travel only by links or on a door's bicycle. On small maps with no loops, no other hub gives shorter codes.
- Each tin stands at its own seat, on its desk or in its kitchen, and each heap and crate stands in its yard or on its way. The loop that moves the tins on the GPU agrees, when it's run on the CPU.
- On the first map, no train or handcart hides a waiting tin or another's load, no heap or waiting crate hides another, and no train runs into another. That's looked at every 70 seconds of the city's time, for eight days that have each kind of flood, once whatever was being carried across a yard has come to rest. However much is waiting, it stays in its own wedge.
- Each tin is in the right one of the four counts, and a red ring marks each place or door where tins are cut off.
- Each lunch is rightly counted as on time, late or missed, with its journey. That's checked at every tick against a watcher at the village's doors, through random changes. The book's rows, floods and changes are tested on the whole city, over 15 days.
- The book doesn't depend on the speed, the frame rate or pauses. Eight days of the monsoon are run on the first map at three speeds, and on random maps with random frames, against a model that has no frames.
- A real morning with none missed, no flood and no change has exactly the trial's figures. That's tested on the village after random changes, and on the whole city after cuts and new links. The loads and the longest queue are checked by following every tin, on random maps of the village.
- The trial changes nothing in the running city, since it's given only a copy of the map. It follows each kind of edit, and shows no earlier map's figures meanwhile. Its numbers cover no mark or name of the first map, in six sizes of window.
- Each tin has the color of its desk's district, and each place that of most of its offices, on random maps and through a flood.
- Every edit of the map is saved, and each tool does by the keys what it does by the mouse.
- Cancel, Escape, a double click or tap and a second Enter don't confirm Reset, and leave the map, Undo and Redo as they were. Its question fits in 20 sizes of window.
- Only A to Z can be typed as a letter. Letters last through links, a flood and a reload, and follow Undo, Reset and another tab. On random maps, a place with no letter keeps its usual mark unless a letter in its tier has taken it, and a spare stays as other letters come and go.
- None of the program's shapes is on a list of symbols that look like a letter or a digit. That they can be told from each other was judged by eye, in Chromium on Linux.
- A letter changes no journey, and no figure of the trial or the book, since none of those is given the letters.
- Moving the camera, by the mouse, fingers or keys, neither begins, finishes nor drops a link.
- Where marks overlap, a press takes the place whose mark shows, by the mouse, a finger or Enter.
- Each kind of thing is drawn where it should be, and the panels say what's so. site/src/app.tests looks at the picture, on a software GPU, which takes some minutes. Of the lettering on the drawn lids, it only tells one shape from another, before and after a change of the map, and page/letter_box.tests tells I from q, O from b and ♞ from a cross. Nothing has been run on a real GPU.

These are checked as it runs, and a breach is a panic: a link doesn't end at a door, a change of the map keeps the same doors and as many places, the tree builder attaches each site only once, a spare mark can be found, a lid has only marks that can be drawn, and a crate that comes to a sorter isn't empty.

## The code
It's all in site/src. The rules build up through sorting, hierarchy, routing, tree_builder, ledger, yards, doorsteps and morning to traffic, which runs one tick. yards/, traffic/ and signs/ hold further parts of those modules, and yards/terms.stet defines the words that their claims use. mumbai and city lay out the map, letters has the user's letters, signs says how each mark is written, sketch is the user's map as it's saved, world runs the clock, and layout says where each crate and heap stands, with plots for the yards and loads for the carriers. day_book keeps the mornings, trial runs one in a worker, comparison judges it, and tags finds room for its numbers. draw/ has the shaders, and page/ has the controls. The CPU decides which holder each tin is in, and the GPU carries it there.

The page uses Stet's look, icons, dialog, toasts, tooltips and shortcuts, with storage, worker, extra/data_table, extra/gestures and extra/undo. It leaves extra/zoomable, which enlarges markup, because the canvas has to be drawn afresh at each scale. It leaves extra/tree_view because the map itself shows the hierarchy. The trial isn't a dialog, since that would stop you editing, and the clock's eight figures are a list and not a table.
