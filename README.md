# Sea Glass Suncatcher

Layer green, brown, blue and frosted sea glass in a hoop against the window, until it matches a small watercolor. Then the sun comes out, and throws your picture across the table. There are six sketches that were drawn by hand, and 365 "tides" that the page makes up. You can also paint your own, and send it to a friend as a link.

    stet run --watch       # serves it at http://127.0.0.1:8080
    stet test --scripts    # needs Node 22.15 or later, and Chromium
    stet prove
    stet release        # writes the site to site/dist

It's written in Stet, whose pages are experimental. It has only been tried in Chromium.

## How to play

- Drag a piece from the table into the hoop. Turn it by its knob, the wheel or the buttons. To put it back, drag it out. The keyboard works too, and "How to play" lists the keys.
- Each ring has the shade that its spot asks for. The *mismatch* adds up how far each spot is from that, in red, green and blue. Any arrangement with a mismatch of 0 wins.
- Whenever taking a piece down would help, the page names the one that would help most, even if that piece is in its right place. It prefers a misplaced one in a tie. If none would, it offers a hint. Either button first lets go of a piece that's in hand. Hints deal with wrongly hung glass first, and subject to that, with the chosen piece.
- If another piece would be better taken down once the named one is, the page also offers to take down several at once. They're all ringed in red, the named one most boldly. "Take them down" first lets go of a piece that's in hand, and then puts just the ringed pieces on the table, with their turns, as one move. One Undo brings back the hanging that showed when it was pressed.
- Of all the choices of pieces that include the named one, the offer is the one that leaves the lowest mismatch. A tie spares glass that's in its place, and then takes fewer pieces. So a piece that does no harm stays up, and the offer may do better than pressing "Take it down" again and again would.
- A piece that's turned as the painter had it slips into the painter's place when a drag or a turn leaves it near there. Some pieces are spare, and never slip.
- An arrow key moves a piece by 10. It slips a rightly turned piece into place if that step leaves it no more than 5 away, both across and up or down. The step and the slip are one move, and the next key moves it a full 10 from there.
- A double click on Hang or Put back does what one click does, as one move. It counts once on Take it down, Take them down, Hint, Next sketch, Paint it and the sound's button too. Every quick click on Turn left, Turn right, Undo or Redo counts.
- A press on the drawn knob turns the chosen piece, and so does one that just misses it, unless that's on the piece's own glass. There it acts as it would with nothing chosen. The knob is always wholly on the screen, and clear of the piece's middle.
- Where pieces overlap, you pick up the smallest. A press on the bare table picks up the loose piece beside it.
- A sound that the browser won't allow when it's earned is dropped. That's usually one that the wheel earns before any click or key press.
- The browser remembers each sketch's hanging, even through a crash. Undo goes back as far as when you opened the sketch, or another tab last changed it. If this tab slept through that change, your next move shows it instead of being made.
- A reload shows the sketch or draft that was last opened in any tab.
- After a crash, the page may show an earlier state for a moment, and then settles on what it would have shown after a clean exit. A player who has followed a link, opened a sketch or picked up glass by then stays there.
- If a saved hanging can't be read, only its sketch begins afresh, and one for a sketch that doesn't exist is passed over. If the note of which sketch is open can't be read, First Boat or the sketch from before the latest link opens. Every readable hanging in the save is kept. Text that isn't a save at all gives a fresh game, unless the earlier version's save is still there to stand in for it.
- If the browser's graphics restart, every picture comes back by itself, and the hanging and Undo stay as they were.
- On a sideways screen from 568 by 280 up, the sketch, the hoop, the table and every control fit without scrolling. The controls are at least 40 px each way, except with a mouse in a window that's over 864 by 575. Where the screen is under 768 wide or 360 high, only the latest message shows.
- On a phone, upright or sideways, the advice, the offer and both their buttons fit on the screen, and the hoop keeps still as they come and go. Until the page is scrolled, a hint's message covers no button. On an upright phone it lies over the sketch, and is hidden while a dialog is open.

## Making your own

- "Make your own" in the sketchbook opens the draft for the open sketch's handful, spares included. It begins as a bare hoop. It has no spots, mismatch, advice, offer or hints, and nothing slips. The browser remembers one draft for each of the 371 handfuls, with its title, and a reload stays in it. Typing a title moves no glass.
- "Paint it" turns the draft, as shown, into a sketch, and the draft stays. It refuses for the first of these that applies, and names the handful's first piece at fault:
  1. The title, once trimmed, isn't 1 to 40 characters. Those are Unicode's code points, so a flag counts as two.
  2. Fewer than three pieces hang.
  3. A piece's middle is more than 250 from the hoop's middle.
  4. It finds no room for a spot on some hung piece. It tries every second point, so it may miss room that's less than 12 from an edge. If each has room by itself, it names the first that can't have a spot along with those before it.
- A piece that it names becomes the chosen one.
- It marks 15 spots at most, always the same for the same hanging. Each is under glass, inside the hoop, at least 10 from every hung piece's edge, and at least 50 from the others. Every hung piece covers one. Then each different overlap gets one where there's room, and a piece by itself counts as an overlap. A spot is named for the form of the smallest piece on it. Pieces on the table become spares.
- The new sketch opens finished, and plays by every rule above. The sketchbook lists it under "Your own", newest first. Next sketch goes down that list, and then to First Boat.
- A painted sketch never changes. The same title, handful and hung pieces, at the same places and turns, are the same sketch. Painting it again only opens it, with its progress, and leaves it where it is in the list.
- "Remove" asks first, and then forgets the sketch and its hanging. Any tab that has it open goes to First Boat, by its next move at the latest, and doesn't bring it back.
- "Copy link" gives an address that holds the sketch, and shows it if the browser won't copy. Following it adds the sketch with all its glass on the table, or opens it with its progress if it's there already. Links that are opened together each show their own sketch, and are all listed. A link acts once. If it's cut short, can't be read, or holds a picture that "Paint it" would refuse, the page says "That link doesn't hold a sketch.", adds nothing, and shows what was last open.
- A saved sketch or draft that can't be read costs only itself. If just a sketch's hanging can't be read, that sketch begins afresh.

These must always hold:
- Every sketch that opens, whatever a link or a save holds, can be finished with the glass that it gives, by the keys alone too.
- A link gives the friend exactly the painter's glass, title, spots and shades.
- Drafting, painting, following a link or removing a sketch never changes another sketch or its hanging.
- Following a good link always adds its sketch.
- Dragging a piece by its visible glass never turns it, and every hung piece can be turned by its knob.

## Limits

- The offer may take down glass that's in its right place.
- If the save of our sketches' hangings is cut short, they all begin afresh.
- A link has no checksum, and one that's written by hand can put line breaks in a title, which may push the controls off the screen.
- With the browser's text enlarged, the offer's buttons may not fit on a phone. Once the page is scrolled, a hint's message may cover a button.
- The keys don't move glass while "Choose a piece" has the focus, and the letter keys need a Latin layout.
- A tab that has stayed open since before saves outlasted a crash loses the hangings that it saves, once a later version has saved any. One from before links had an inbox may not list a new link's sketch, or remove it for good, until it's reloaded.
- In the moment before a crash's saves come back, moving glass, opening a sketch or painting one can cost up to a minute's work from before the crash. Following a link to a new sketch and playing that can't. If links are opened in other tabs in that moment, a tab with none may stay on the earlier sketch.

## The rules, and how they're checked

The proofs cover the game's rules and moves. Three gaps are common to them all:
- They stop where the page begins. Which move a button, key or gesture makes, and what's shown, ringed or saved, are only tested.
- They take as given which points a piece covers. Tests compare that with the drawn outline, to a fifth of a unit: every piece of the six sketches at all 24 turns, and every piece of the tides at one turn. One piece is compared with the canvas's pixels at all 24.
- They say nothing about numbers that are large enough to overflow.

**Each piece absorbs whole amounts of red, green and blue, and stacking order never matters.**
- Proved: every piece absorbs a positive whole amount of each, and a thick one twice what a thin one does. A point's shade is the sum of what the pieces over it absorb. Any reordering of the pieces gives the same shade at every point, and the same mismatch.
- Proved: the mismatch is the total of how far each spot's red, green and blue are from what it asks for, so it's 0 exactly when every spot has its shade. The list of spots gets one row for each, with that spot's own figures.
- Only tested: each tint's numbers.

**Advice to remove a piece really reduces the mismatch.**
- Proved: the named piece is hanging, and taking down just that piece lowers the mismatch to the figure that's promised. No other removal does better, and there's advice whenever some removal would help.
- Proved: in a tie, it names a misplaced piece before a well placed one. A piece is misplaced if it covers different spots than it did for the painter.
- Proved: the "Take it down" move gives that figure even with a piece in hand, and leaves every other piece where it was shown.
- Only tested: that no two pieces in a handful share a name.

The advice and the offer go by the mismatch, so either may take down a piece that's in its right place. The offer may do that even when the advice names a misplaced piece, and may leave other misplaced glass up.

**"Take them down" takes down just the ringed pieces, and one Undo brings back the hanging that showed.**
- Proved: the offer is for two hung pieces or more, includes the named one, and promises a lower mismatch than the advice does. No other choice that includes the named piece does better, and there's an offer whenever such a choice would beat the advice.
- Proved: each offered piece would lower the mismatch if it alone were taken down. Apart from the named one, each would raise the offer's figure if it alone were left up.
- Proved: the move gives the promised figure even with a piece in hand. It puts just the offered pieces on the table, with their turns, and leaves every other piece where it was shown. One Undo then gives the hanging that was shown.
- Only tested: that the ringed pieces are the offered ones, and that a tie spares glass that's in its place.

**Every sketch is made from the glass that the player receives.**
- Proved: a game always has just its sketch's glass, and each spot asks for the shade that this glass gave the painter. Hanging it as the painter did is allowed, and wins.
- Proved: after any move, including a drag, a turn, undo, redo, starting over and taking up another tab's save, the game is on the open sketch and every hung piece has its middle in the hoop. Turning, nudging, hanging or putting back the chosen piece moves no other.
- Checked on every call: only a piece of the handful can be chosen, pointed at or picked up.
- Only tested, on all 371 sketches: none begins finished, taking down any piece of the picture spoils it, a piece that's slightly off its place still counts, and the arrow keys' steps come close enough.

**Doing as the page says finishes the picture.**
- Proved: an unfinished picture always has a hint to give, about a misplaced piece, and a finished one has none.
- Proved: from any hanging, hints alone finish the picture, with at most one for each piece. Taking the advice when there is some, and a hint otherwise, needs at most three steps for each piece. Both suppose that you put each hinted piece exactly where the painter had it.
- Only tested: that a piece that's dropped near its place slips in.
- Neither proved nor tested: that you still finish if you also press "Take them down" on the way.

**From any hanging, the keys alone can bring any piece of the picture exactly to its place, and move it away again.**
- Proved: with no piece in hand, an arrow moves the chosen piece by one step, and it slips into place just as "How to play" above says. A step that would leave the hoop isn't made.
- Proved: turning and the arrows can bring the chosen piece exactly to its place, if that's more than a step from the rim. From there each arrow moves it by a full step. Finishing the picture leaves no piece chosen, so you may have to choose it again on the way.
- Only tested: that the keys can choose every piece, and that every place on all 371 sketches is that far from the rim.

**Every sketch of your own can be finished, whatever link or save it came from.**
- Proved: it has just its handful's glass, hung as the painter had it, with no piece's middle more than 250 from the hoop's. From any hanging, the moves that the keys make can bring its mismatch to 0. The proofs above hold for it too.
- Proved: a draft has its handful's glass, no spots and no places to slip into.
- Proved: "Paint it" gives its first three refusals (the title, too few pieces and the rim) exactly when they apply, in that order. It names the first piece that's too near the rim.
- Only tested: that it accepts a picture that has room for its spots, that the sketch gets any spots, and every rule about where they go and what they're called. Those are measured against the drawn edges, for the six drawn sketches and 60 random hangings. All 371 of our pictures have room. On some 340 random pictures, none begins finished, every piece is needed, and one that's slightly off its place still counts.

**A link gives the friend exactly the painter's sketch.**
- Proved: the text of a sketch's link reads back as just that sketch, with its glass, title, spots and shades.
- Only tested: that the page puts that text in the address and follows it once, and that a link that's cut short anywhere holds no sketch. A link has no checksum, so one that's been altered may hold another sketch that could have been painted.
- The spots are worked out again in whole numbers. A tide's glass is made with floats and then rounded, and no second browser's has been compared with Chromium's.

**Drafting, painting, following a link or removing a sketch never changes another sketch or its hanging.**
- Proved: adding a sketch to the list of your own, moving its glass or removing it leaves the others as they were, in their order. Adding one that's there changes nothing, and a move never brings back one that has gone. Taking in the sketches that links have brought adds them all, and leaves the rest as they were.
- Only tested: that drafting changes no sketch, and that the page saves just those changes. Drafts, your own sketches and our sketches' hangings are three separate saves, and a link writes none of them. Its sketch is saved by itself until that list is next changed, and moves on it until then are only tested.

**Following a good link always adds its sketch, and costs no other sketch or hanging.**
- Only tested: together.tests lands two links' saves before and after each of six things that another tab does. For the same six, it compares the page after a crash with one that had a clean exit. test/together.mjs opens five links at once in a real Chromium, and test/crash.mjs kills one.

**Dragging a piece by its visible glass never turns it, and every hung piece can be turned by its knob.**
- Only tested: every piece of the six sketches and two tides, at all 24 turns, at random places on the rim and inside it, on seven sizes of screen. A press within a unit of the glass's edge may count as either side of it.

**A hanging that can be read is never lost because some other part of the save can't be.**
- Only tested: with generated JSON around a good hanging, and on the page with some 60 damaged hangings among the good ones, saved by this tab, another tab or the earlier version. Text that isn't a JSON object, such as a save that was cut short, counts as no save at all.
- Only tested: that a damaged draft or sketch of your own costs only itself. That holds even if its save is no longer JSON.

It's also proved that Undo has no limit on how many moves it remembers, and that the highlight under the pointer goes whenever the hanging changes.

Which piece a press takes, where a drag puts it, and where Redo or any other Undo leads, are only tested. moves.tests compares the page with a plain model after each of some 380 shuffled moves, and referee.tests works out the figures and the offer afresh, for that and for random use. Touch, upright screens and the colors on the canvases are tested by examples, and sideways screens at some 50 sizes. clicks.tests compares double clicks with separate ones. test/sound.mjs checks which notes a real Chromium plays for a first click, key, drag or touch, and for the wheel before and after one. test/links.mjs follows a link with fifteen pieces and the longest title, in a Chromium that won't copy. test/graphics.mjs crashes Chromium's graphics, and compares the whole screen before and after. No test hears what comes out of the speakers.

## The code

| In site/src | |
|-|-|
| rules/ | Glass, light, sketches, games, advice, the offer and hints, with their claims |
| studio/ | Turns drawings into pebbles, chooses their spots, and paints a player's picture |
| sheet.stet | What can be open: a page, a draft or a sketch of your own |
| session.stet | The open game and every move in it, with their claims |
| steering.stet | The proof that the keys reach every place |
| play.stet | Holds the session. pointer.stet and keyboard.stet make its moves, and shelf.stet saves them |
| drafts.stet, own.stet | Save the drafts and your own sketches. collection.stet has the changes to that list, with their claims |
| inbox.stet | Saves each link's sketch by itself, with its hanging, until that list is next changed |
| last_opened.stet | Notices when the saves that a crash took are put back, and holds a link's bookmark |
| link.stet | A picture as the text of a link |
| stage.stet, scene.stet | Where things are in the room, and how they glide |
| paint/ | The drawing on the canvases |
| views/ | The markup |

A save lists its poses in the order of the handful, so changing a sketch's parts or its seed scrambles or resets the saved hangings of that sketch, and adding a drawn sketch moves the tides' saves. A test in studio/sketchbook.tests fails if any page's glass or spots change. A sketch of your own is saved and sent as just its title, handful and poses, so a change to how spots are chosen would change sketches that are already painted. A test in studio/picture.tests fails if that happens.

The page uses Stet's look, data_table, undo, dialog, shortcuts, toasts, tooltips and icons. It leaves extra/gestures, which pans and zooms a whole picture and can't turn anything, and tabs, since the sketches are chosen from thumbnails or by number.
