# Reviews

## 2027-01-08, at 043db93
I found one small bug. I saw no lost tin, wrong figure or panic.

### The bug
**Giving a letter can change the mark of a place that has nothing to do with it.** On the first map, give Fort "B". Juhu had B, so it gets the spare R. Now give Worli "A", which Bandra had.
- **The right answer:** Bandra gets a spare, and Juhu keeps R. README.md says that the place which had the letter gets a spare, "for as long as the two share a tier", and that "every other place keeps the mark that it would have had".
- **What it did:** Juhu became S, and Bandra took R. So the mark that had just meant Juhu now means Bandra, though the map hasn't changed.

### For the owner to decide
1. **Reset can lose a map for good.** It doesn't ask first, and it's next to Redo. After a reload, or any edit in another tab, Undo is disabled, and the links and letters are gone. README.md does say that Undo starts afresh at each visit. Should Reset ask, or keep the last map?
2. **At a busy link, a few tins are passed over for hours.** Run a whole morning with Dadar–Santacruz cut. Tin 97099 comes to Saki Naka at 9:43 am, when 788 wait there for Kurla. At 12:58 pm it's still there, though 71 handcarts have left with 28,400 tins. With all the places in one chain, a tin waited 42 hours. I saw none wait for ever, and no rule promises first come, first served. Should one?
3. **Your X looks like the program's ✕.** Link Dadar to Goregaon, Bhandup, Churchgate and Fort, and give Fort "X". Byculla, in the same tier, has ✕. One crate then holds lids that begin with each, and they differ only in size and weight.
4. **A hidden tab's book misses a change that's undone.** Hide a tab during its morning. In another, draw a link and undo it. The first tab's row says that the map wasn't changed. Its city never ran on that map, so the figures are right, but README.md says that a change counts "even if it's undone, or is another tab's".
5. **Two stray clicks.** With Mark, a double click on Fort opens the box and closes it again at once. With Link, after a click on Worli, a right click on Mahim draws the link.

### What I tried
- **The whole city, without the page:** eight runs of three days, each with hundreds of random moves, links, cuts and letters, with floods, and in half of them places put on top of each other. At every frame the counts added up, the card had the map's marks, and no tier had a mark twice. Every edit was saved and read back exactly. Once the map was mended, a later morning had exactly the trial's figures.
- **Jams:** 40 maps for 15 days each, from the first map to long chains, and four of those for 60 days.
- **The letter box, in Chromium:** shortcuts and the zoom keys, odd text (ı, ß, Ｚ, an emoji, spaces), a double click on Confirm, full storage, and losing the GPU while it's open.
- **The map:** Undo and a change of tool in the middle of a drag, two fingers with each tool, Reset and Undo in two tabs, and 60 random steps.
- **Pictures:** the drawn lids with letters, the trial and the box at 640 by 360, and the trial, the book and a code of 18 marks at 360 by 640. The card shows all 18.

I had no real GPU, phone or on-screen keyboard.

## 2027-01-08, a second review, at 3197808
I looked where the first review didn't, and found no new bug. The code hasn't changed since, so its bug and its questions are still open.

### For the owner to decide
1. **Drawing one of your links again can change the trial's figures.** Link Santacruz–Aarey, Aarey–Fort, Fort–Andheri and Andheri–Santacruz. The trial gives 99,840 on time, and 101.6 minutes. Draw Aarey–Fort again. The places and links are the same, but four marks change, and it gives 99,209 and 104.6. It's rare: the hierarchy changed for 9 of 3,000 random rings of three or four links. Should drawing a link that you've already drawn do nothing?
2. **A flooded morning's row depends on the speed and the frame rate.** Run the first map to day 8, and touch nothing. It has 834 late at one tick to a frame, 964 with the frames of Fast at 60 a second, and 833 with those of Fast at 10. I saw this by running the world without the page. README.md promises exact figures only where there's no flood. Should a flooded day always give the same row?
3. **A pan drops a link that's been begun.** At 360 by 640, Bhandup starts off the screen. With Link, tap Dadar, drag the map to bring Bhandup in, and tap it. No link is drawn, and that tap begins another, so a tap on Chembur then links Bhandup to Chembur. Should the first tap last through a pan?
4. **Cut can take a link that wasn't aimed at.** At 844 by 390, two taps on the middle of Dadar–Wadala cut Dadar–Chembur too. Three other links do the like, and none does at 1280 by 720. A click on Dadar's crown, where seven links meet, cuts Dadar–Kurla. Undo brings each back.
5. **A click on a tin within 20 pixels of a place does nothing,** though the hint says "click a tin to follow it". Until you zoom in, that's a whole yard at 1280 by 720. Cut Fort–Ballard Estate, run to noon, and click the pile at Dadar, 10 to 18 pixels from the crown: the card keeps the tin that it had. Should a press that moves no place follow the tin?
6. **A flood's news outlasts the flood.** Pause as day 2's begins, and press Monsoon five times. It's off and the link is open, but for some seconds three toasts say that links "are closed until 10:50 am".

### What I tried
Most of it was on the built site in a live Chromium, with the drawing turned off except for pictures.
- **Saved work:** a page brought back by Back from the browser's cache, and a frozen tab, each after another tab's edits. Both caught up, and nothing was lost. An idle Undo or a click in one tab left the other's Undo alone.
- **The keys and the mouse:** shortcuts with nothing focused, with the focused button disabled, as capitals, and under the help. A place dropped on a panel or outside the window, and a second button pressed in a drag.
- **The trial:** a drag with 25 pauses, after which it caught up in two seconds, and an edit after the server had gone.
- **Windows:** 19 sizes, with a flood's toast, and with the trial open and closed. The panels hid each other or a button only at 320 by 256. Also 5120 by 1440 at double density, one pixel, and forced colors.
- **Cut-off tins:** a picture of them at the hub, at a place with no links, and at doors that no place serves. All were ringed.
- **Memory:** the page's heap stayed at 21 to 22 MB from day 2 to day 5.
- **Two proved rules,** on the whole city without the page, for three days with a cut, a link and a move every 25 minutes. By the tree and not the marks, all 95,737 crates whose tins went on together stayed shut, and none came to a wrong door.

I had no real GPU, phone or screen reader, and no browser but Chromium.
