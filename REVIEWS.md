# Reviews

## 2027-01-08, at 043db93
I found one small bug. I saw no lost tin, wrong figure or panic.

### The bug
**Giving a letter can change the mark of a place that has nothing to do with it.** On the first map, give Fort "B". Juhu had B, so it gets the spare R. Now give Worli "A", which Bandra had.
- **The right answer:** Bandra gets a spare, and Juhu keeps R. README.md says that the place which had the letter gets a spare, "for as long as the two share a tier", and that "every other place keeps the mark that it would have had".
- **What it did:** Juhu became S, and Bandra took R. So the mark that had just meant Juhu now means Bandra, though the map hasn't changed.

### For the owner to decide
1. **Reset can lose a map for good.** It doesn't ask first, and it's next to Redo. After a reload, or any edit in another tab, Undo is disabled, and the links and letters are gone. README.md does say that Undo starts afresh at each visit. Should Reset ask, or keep the last map?
2. **At a busy link, a few tins are passed over for hours.** Run a whole morning with Dadar–Santacruz cut. Tin 97099 comes to Saki Naka at 9:43 am, when 788 wait there for Kurla. At 12:58 pm it's still there, though 71 handcarts have left with 28,400 tins. With all the places in one chain, a tin waited 42 hours. I saw none wait for ever, and no rule promises first come, first served. Should one?
3. **Your X looks like the program's ✕.** Link Dadar to Goregaon, Bhandup, Churchgate and Fort, and give Fort "X". Byculla, in the same tier, has ✕. One crate then holds lids that begin with each, and they differ only in size and weight.
4. **A hidden tab's book misses a change that's undone.** Hide a tab during its morning. In another, draw a link and undo it. The first tab's row says that the map wasn't changed. Its city never ran on that map, so the figures are right, but README.md says that a change counts "even if it's undone, or is another tab's".
5. **Two stray clicks.** With Mark, a double click on Fort opens the box and closes it again at once. With Link, after a click on Worli, a right click on Mahim draws the link.

### What I tried
- **The whole city, without the page:** eight runs of three days, each with hundreds of random moves, links, cuts and letters, with floods, and in half of them places put on top of each other. At every frame the counts added up, the card had the map's marks, and no tier had a mark twice. Every edit was saved and read back exactly. Once the map was mended, a later morning had exactly the trial's figures.
- **Jams:** 40 maps for 15 days each, from the first map to long chains, and four of those for 60 days.
- **The letter box, in Chromium:** shortcuts and the zoom keys, odd text (ı, ß, Ｚ, an emoji, spaces), a double click on Confirm, full storage, and losing the GPU while it's open.
- **The map:** Undo and a change of tool in the middle of a drag, two fingers with each tool, Reset and Undo in two tabs, and 60 random steps.
- **Pictures:** the drawn lids with letters, the trial and the box at 640 by 360, and the trial, the book and a code of 18 marks at 360 by 640. The card shows all 18.

I had no real GPU, phone or on-screen keyboard.
