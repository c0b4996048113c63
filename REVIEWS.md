# Reviews

## 2027-01-08, at 227df3a

I drove the built site in Chromium, by mouse, keys and emulated touch, at sizes from 320 by 568 to 1920 by 1080. I found three bugs, and none in the shades, the advice or the offer.

What held up:
- On 480 random hangings of 16 sketches, the mismatch, advice and offer agreed with a brute-force model. All 296 offers took just their pieces, kept their turns, and were undone by one Undo.
- Of 240 random pictures, the 212 that were painted kept the rules for how many spots there are and where they lie. I found no room that the 28 refusals had missed.
- Taking the offer, the advice or a hint, in that order of choice, finished all of 1,000 random hangings in that model.
- Double clicks and taps that land on a new button, a held Enter, keys in dialogs and fields, the offer with a piece in hand, and turning the phone during a drag.
- Cut and malformed links, odd titles, pieces at 250 and 251, full storage, and removing a sketch while another tab drags on it.

"Buoy" below is the sketch of that name: First Boat's handful, with the thin blue slab at (0, 100), the thin brown pebble at (0, 50) and 45°, and the thin blue wedge at (0, −150) and 90°.

### Bugs, worst first

**1. Of two links that are opened together, one is lost without a word.**
- Input: make links to Buoy under two titles, "L0" and "L1". In a browser that has neither, open each in a tab of its own at the same moment, as opening a folder of bookmarks does.
- Right: each tab shows its sketch, and "Your own" lists both. README.md says that following a link adds the sketch, and never changes another sketch.
- Seen: only one is saved. The other tab shows First Boat with no message, and the player has to find that link again. One was lost in 28 of 28 tries with the tabs opened up to 30 ms apart, 7 of 8 at 100 ms, and none of 16 at 300 ms or more.

**2. A link that's the first thing opened after a crash is lost without a word.**
- Input: in a fresh profile, hang a piece and wait 8 seconds. Hang two more, paint a sketch called "Mine", wait 3 or 20 seconds, and kill Chromium with SIGKILL. Start it again at Buoy's link.
- Right: Buoy opens, and "Your own" lists Buoy and Mine, as it does after a clean exit. README.md says that following a link adds the sketch.
- Seen, in 4 of 4 tries: First Boat shows with no message, the link has gone from the address, and "Your own" has only Mine. Following the link again works. The timing matters: it didn't happen without the first wait, or with the kill 75 seconds after painting.
- After such a crash, the page also opens on the wrong sketch. With no link, it shows First Boat and not Mine. And if the kill follows only moves on First Boat, Buoy's link opens, but a reload then shows First Boat. README.md says that a reload shows what was last opened.

**3. On a short sideways phone, the piece picker is off the screen.**
- Input: open the page by touch at 740 by 300, 667 by 331 or 568 by 320. A browser's bars can leave a sideways phone that little.
- Right: all the controls show. README.md says that on a sideways phone "the sketch, the hoop, the table and the buttons all fit on the screen".
- Seen: "Choose a piece" lies from 305 to 349 down, so it's cut off at any height below 349, and wholly hidden at 300. At 800 by 280, Undo, Redo and Start over are half hidden too. Scrolling reaches them. The ticket's 844 by 390 is fine.

### For the owner to decide

- **Should the offer take down glass that's exactly in its place, when the advice doesn't name it?** Finish First Boat, move the thick brown shard up to (0, 30), and hang the spare thin blue wedge at (10, −150). At 96, the advice names the blue wedge, and the offer is 2 pieces, for 64. "Take them down" takes the blue wedge and the rightly placed thin green wedge, and leaves the misplaced shard. That's the lowest mismatch, but the ticket's aim was to spare good glass. With up to three pieces astray on the six drawn sketches, about 3% of 4,134 offers did this.
- **Should a save of our sketches' hangings that's cut short lose them all?** With only its last character missing, the game began afresh with no message. README.md allows that, though drafts and your own sketches outlast the same damage.
- **Should a link have a checksum?** Changing one character of Buoy's link moved the slab, and gave another "Buoy" with no warning. README.md allows that too.
- **May a hint's message cover a button once the page is scrolled?** On The Harbor at 320 by 568, tap Hint and scroll to the bottom. The message covers Turn left and Turn right. It covered none before scrolling, or at eight other phone sizes.

## 2027-01-08, at f01aff1

A second look, at what the review above didn't try. I drove the release build in Chromium, by mouse, keys and emulated touch, and found three more bugs. None is in the shades, the advice or the offer. The code hasn't changed since that review, and I didn't try its bugs again.

What held up:
- Some 6,500 random drags, keys, buttons, links and resizes, at three pixel densities, raised no error. All 124 reloads among them showed the same sketch, mismatch, advice and offer as before.
- Back and Forward after removing a link's sketch, a page that comes back from the browser's cache, a frozen tab, storage that's blocked, and links with a query or stray characters.
- A double click on a thumbnail that lies over Start over, or on a Remove that lies under its own confirmation. Neither erases anything.
- "Save a picture", odd tide numbers, sorting the spots while glass moves, titles typed by an input method or pasted at 200,000 characters, dark mode, forced colors, and windows from 1 by 1 to 3840 by 2160.
- 300 sketches of your own, with a hanging on all 371 of ours. The list takes about half a minute to fill, and never holds the page up for as long as a second.
- In a model of the search for spots, 44 of 67,000 random pictures were refused because their spots would crowd each other. A much finer search found room in none of those. I didn't try them on the page.

### Bugs, worst first

**1. A hanging that the earlier version saves is lost, once this version has saved anything.**
- Input: open the site as it was at 2a1967c, and leave that tab open. Serve today's site at the same address, open it in a second tab, and move a piece on First Boat. In the first tab, open The Lighthouse, and press N and then H three times over, for a mismatch of 236. Reload that tab, which brings today's version, and open The Lighthouse.
- Right: the three pieces hang, at 236. README.md says "Every readable hanging is kept, whichever tab or version of the page saved it", and today's version has no hanging of its own for The Lighthouse.
- Seen: nothing hangs, the mismatch is 218, and neither tab gave a message. The hanging is still in the browser's storage, but the page doesn't show it. This only affects someone who has kept a tab open since before 17dff98.

**2. When the browser's graphics restart, the sketch goes blank and the glass loses its color.**
- Input: open First Boat, hang some glass, and send Chromium the DevTools command `Browser.crashGpuProcess`. That stands in for a graphics driver's reset, or a phone taking back graphics memory. The browser restores the canvases, empty, within a few seconds. Then move a piece.
- Right: the sketch, the room and the tinted glass show again. The game is to match the glass's colors to the sketch, as SPEC.md says.
- Seen, in 4 of 4 tries: the sketch and the window are both empty, with no message, and still are after 30 seconds. A move brings back the hoop and the rings, but the room is gone and every piece is plain white, so that hung glass can hardly be seen. Resizing mends the window but not the sketch. A reload mends both, and no hanging is lost.

**3. On a phone, dragging a small chosen piece often turns it instead of moving it.**
- Input: by touch at 390 by 664, open The Trawler, choose the thin blue bead, and tap Hang. Put a finger 2 px to the right of the bead's middle, which is on the glass and off the drawn knob, and drag it 50 px up.
- Right: the bead moves up by 137 and stays at 315°, as it does from its exact middle. README.md says that you drag a piece, and turn it by its knob.
- Seen: it stays at (0, 0), and turns to 225°. The bead is about 22 px across, and by my reckoning 40% of it acts as the knob, as does 30% of The Lighthouse's bead and of The Harbor's tiles. A piece stays chosen after a drag, so any second drag to adjust it can meet this.
- It also happens at 360 by 640, 667 by 375 and 844 by 390. With the bead at (0, 260) and 90°, even its exact middle turns it, at all those sizes and at 390 by 800.

### For the owner to decide

- **Should the offer's buttons fit on a phone when the browser's text is enlarged?** With a default font of 24 px, on the muddle at 390 by 800, the window covers the bottom of both buttons. At 320 by 568 it covers most of them, and both read just "Take". At 18 px they fit, and at 20 px they're clipped only at 320 by 568.
- **Should the keys move glass after a piece is chosen from the list?** While "Choose a piece" has the focus, H, E and N do nothing, and the arrows choose another piece. They work again once the focus leaves it. "How to play" warns of this only for the title.
- **Should the letter keys work on a keyboard that isn't Latin?** With a Russian layout, the keys in the places of N, E and H do nothing, though Ctrl+Z works. The buttons can still be reached by Tab.
- **Should a link's title be allowed line breaks?** The title's field can't hold one, but a link that's written by hand can. With "a", 38 line breaks and "b" as Buoy's title, the sketch is added, and at 844 by 390 the tools begin 749 px down. Ordinary titles of 40 characters fit there.
