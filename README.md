# Sea Glass Suncatcher

Layer green, brown, blue and frosted sea glass in a hoop against the window, until it matches a small watercolor. Then the sun comes out, and throws your picture across the table. There are six sketches that were drawn by hand, and 365 "tides" that the page makes up.

    stet run --watch    # serves it at http://127.0.0.1:8080
    stet test           # needs Node 22.15 or later, and Chromium
    stet prove
    stet release        # writes the site to site/dist

It's written in Stet, whose pages are experimental. It has only been tried in Chromium.

## How to play

- Drag a piece from the table into the hoop. Turn it by its knob, the wheel or the buttons. To put it back, drag it out. The keyboard works too, and "How to play" lists the keys.
- Each ring has the shade that its spot asks for. The *mismatch* adds up how far each spot is from that, in red, green and blue. Any arrangement with a mismatch of 0 wins.
- Whenever taking a piece down would help, the page names the one that would help most. Otherwise it offers a hint.
- Some pieces are spare. A piece that's near where the painter had it, and turned the same way, slips into place.
- Where pieces overlap, you pick up the smallest.
- The browser remembers each sketch's hanging. Undo goes back as far as when you opened the sketch.

## The rules, and how they're checked

The proofs are about the code in site/src/rules. They cover calls that return, so they say nothing about numbers that are large enough to overflow.

**Each piece absorbs whole amounts of red, green and blue, and stacking order never matters.**
- Proved: every piece absorbs a positive whole amount of each. Any reordering of the pieces gives the same shade at every point, and the same mismatch.
- Proved: the mismatch is 0 exactly when every spot has its shade, and the spots' own figures add up to it.
- Only tested: which points a piece covers, that overlapping shades add up, and the size of a mismatch that isn't 0.

**Advice to remove a piece really reduces the mismatch.**
- Proved: the named piece is hanging, and taking down just that piece lowers the mismatch to the figure that's promised. No other removal does better, and there's advice whenever some removal would help.
- Only tested: that the page shows that piece's name, rings it in red and takes it down, and that no two pieces in a handful share a name.

The advice looks one move ahead. It may name a piece that belongs in the picture but is in the wrong place.

**Every sketch is made from the glass that the player receives.**
- Proved: a game always has just its sketch's glass, and each spot asks for the shade that this glass gave the painter. Hanging it as the painter did is allowed, and wins. An unfinished game always has a misplaced piece to give a hint about.
- Only tested, on all 371 sketches: none begins finished, taking down any piece of the picture spoils it, and a piece that's slightly off its place still counts.

Dragging, touch, keys, undo, saving and the colors on the canvases are only tested. No test listens to the sound.

## The code

| In site/src | |
|-|-|
| rules/ | Glass, light, sketches, games and advice, with their claims |
| studio/ | Turns drawings into pebbles, and chooses their spots |
| play.stet | The game's state. pointer.stet and keyboard.stet make its moves, and shelf.stet saves them |
| stage.stet, scene.stet | Where things are in the room, and how they glide |
| paint/ | The drawing on the canvases |
| views/ | The markup |

A save lists its poses in the order of the handful, so changing a sketch's parts or its seed scrambles or resets the saved hangings of that sketch.

The page uses Stet's look, data_table, undo, dialog, shortcuts, toasts, tooltips and icons. It leaves extra/gestures, which pans and zooms a whole picture and can't turn anything, and tabs, since the sketches are chosen from thumbnails or by number.
