# Reviews

## 2027-01-08, at 227df3a

I drove the built site in Chromium, by mouse, keys and emulated touch, at sizes from 320 by 568 to 1920 by 1080. I found three bugs, and none in the shades, the advice or the offer.

What held up:
- On 480 random hangings of 16 sketches, the mismatch, advice and offer agreed with a brute-force model. All 296 offers took just their pieces, kept their turns, and were undone by one Undo.
- Of 240 random pictures, the 212 that were painted kept the rules for how many spots there are and where they lie. I found no room that the 28 refusals had missed.
- Taking the offer, the advice or a hint, in that order of choice, finished all of 1,000 random hangings in that model.
- Double clicks and taps that land on a new button, a held Enter, keys in dialogs and fields, the offer with a piece in hand, and turning the phone during a drag.
- Cut and malformed links, odd titles, pieces at 250 and 251, full storage, and removing a sketch while another tab drags on it.

"Buoy" below is the sketch of that name: First Boat's handful, with the thin blue slab at (0, 100), the thin brown pebble at (0, 50) and 45°, and the thin blue wedge at (0, −150) and 90°.

### Bugs, worst first

**1. Of two links that are opened together, one is lost without a word.**
- Input: make links to Buoy under two titles, "L0" and "L1". In a browser that has neither, open each in a tab of its own at the same moment, as opening a folder of bookmarks does.
- Right: each tab shows its sketch, and "Your own" lists both. README.md says that following a link adds the sketch, and never changes another sketch.
- Seen: only one is saved. The other tab shows First Boat with no message, and the player has to find that link again. One was lost in 28 of 28 tries with the tabs opened up to 30 ms apart, 7 of 8 at 100 ms, and none of 16 at 300 ms or more.

**2. A link that's the first thing opened after a crash is lost without a word.**
- Input: in a fresh profile, hang a piece and wait 8 seconds. Hang two more, paint a sketch called "Mine", wait 3 or 20 seconds, and kill Chromium with SIGKILL. Start it again at Buoy's link.
- Right: Buoy opens, and "Your own" lists Buoy and Mine, as it does after a clean exit. README.md says that following a link adds the sketch.
- Seen, in 4 of 4 tries: First Boat shows with no message, the link has gone from the address, and "Your own" has only Mine. Following the link again works. The timing matters: it didn't happen without the first wait, or with the kill 75 seconds after painting.
- After such a crash, the page also opens on the wrong sketch. With no link, it shows First Boat and not Mine. And if the kill follows only moves on First Boat, Buoy's link opens, but a reload then shows First Boat. README.md says that a reload shows what was last opened.

**3. On a short sideways phone, the piece picker is off the screen.**
- Input: open the page by touch at 740 by 300, 667 by 331 or 568 by 320. A browser's bars can leave a sideways phone that little.
- Right: all the controls show. README.md says that on a sideways phone "the sketch, the hoop, the table and the buttons all fit on the screen".
- Seen: "Choose a piece" lies from 305 to 349 down, so it's cut off at any height below 349, and wholly hidden at 300. At 800 by 280, Undo, Redo and Start over are half hidden too. Scrolling reaches them. The ticket's 844 by 390 is fine.

### For the owner to decide

- **Should the offer take down glass that's exactly in its place, when the advice doesn't name it?** Finish First Boat, move the thick brown shard up to (0, 30), and hang the spare thin blue wedge at (10, −150). At 96, the advice names the blue wedge, and the offer is 2 pieces, for 64. "Take them down" takes the blue wedge and the rightly placed thin green wedge, and leaves the misplaced shard. That's the lowest mismatch, but the ticket's aim was to spare good glass. With up to three pieces astray on the six drawn sketches, about 3% of 4,134 offers did this.
- **Should a save of our sketches' hangings that's cut short lose them all?** With only its last character missing, the game began afresh with no message. README.md allows that, though drafts and your own sketches outlast the same damage.
- **Should a link have a checksum?** Changing one character of Buoy's link moved the slab, and gave another "Buoy" with no warning. README.md allows that too.
- **May a hint's message cover a button once the page is scrolled?** On The Harbor at 320 by 568, tap Hint and scroll to the bottom. The message covers Turn left and Turn right. It covered none before scrolling, or at eight other phone sizes.
