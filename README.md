# Sea Glass Suncatcher

This is a puzzle that's played on a web page. You layer green, brown, blue and frosted sea glass in a hoop against the window, until it matches a small watercolor. Then the sun comes out, and throws your picture across the table. Six sketches were drawn by hand, and the page makes up 365 more, called tides. You can also paint your own, and send it to a friend as a link.

## Starting it

The page is written in Stet, whose pages are experimental, and it has only been tried in Chromium. You need Stet and Node 22.15 or later, and the tests need Chromium too.

    stet run --watch       # serves the page at http://127.0.0.1:8080
    stet test --scripts    # runs the tests
    stet prove             # checks the proofs
    stet release           # writes the site to site/dist

## A first game

Drag a piece from the table into the hoop, and turn it by its knob, the wheel or the buttons. To put it back, drag it out. The keys work too, and the page's "How to play" lists them.

Each numbered ring marks a *spot*, and has the shade that the spot asks for. The *mismatch* adds up how far every spot is from its shade, in red, green and blue. Any arrangement of the glass, or *hanging*, that brings it to 0 wins.

A new player begins on First Boat, with a mismatch of 158. These keys finish it. N chooses the next piece, Q and E turn it, H hangs it in the middle of the hoop, and the arrows move it.

| Press | What happens | Mismatch |
|-|-|-|
| N Q Q H, then ↓ 13 times | The thin blue slab becomes the sea. | 134 |
| N E E E H, then → 5 times and ↑ 9 times | The thick frosted wedge becomes the mainsail. | 122 |
| N Q Q Q Q H | The thick brown shard covers the wrong spot. The page says, "Take down the thick brown shard, and the mismatch falls to 122." | 136 |
| ↓ 7 times | Moving it is better still, and it becomes the hull. | 50 |
| N E E H, then ← 8 times and ↑ 6 times | The thin green wedge becomes the jib. | 36 |
| N Q Q Q H, then → 10 times and ↑ 9 times | The thin brown pebble becomes the sun. The page says, "Every spot matches, and the sun is out." | 0 |

The thin blue wedge is left over, since it's a *spare*. "Next sketch" goes on, and the sketchbook at the top of the page has all the others.

## The rules of play

### Moving glass

- Where pieces overlap, a press picks up the smallest. A press on the bare table picks up the loose piece beside it.
- A press on the drawn knob turns the chosen piece. So does one that just misses the knob, unless it's on the piece's own glass, where it acts as it would with nothing chosen. The knob is always wholly on the screen, and clear of the piece's middle.
- A piece that's turned as the painter had it slips into the painter's place when it's left near there. After a drag or a turn, near means within 20, where the hoop's radius is 270. After an arrow key, it means within 5, both across and up or down. Spares never slip.
- An arrow key moves a piece by 10, unless that would leave the hoop. A step and its slip are one move, and the next key moves the piece a full 10 from there.
- Undo goes back as far as when you opened the sketch, or when another tab last changed its hanging.
- A double click counts once on Hang, Put back, Take it down, Take them down, Hint, Next sketch, Paint it and the sound's button. Every quick click on Turn left, Turn right, Undo or Redo counts.

### Advice, offers and hints

- Whenever taking a piece down would help, the page's *advice* names the one that would help most. In a tie it prefers a *misplaced* piece, which is one that covers different spots than it did for the painter.
- If another piece would be better taken down once the named one is, the page also makes an *offer* to take down several. They're all ringed in red, the named one most boldly.
- Of all the choices of pieces that include the named one, the offer is the one that leaves the lowest mismatch. A tie spares glass that's in its place, and then takes fewer pieces. So a piece that does no harm stays up, and the offer may do better than taking the advice again and again would.
- When there's no advice, the page offers a hint. Hints deal with wrongly hung glass first, and subject to that, with the chosen piece.
- "Take it down", "Take them down" and "Hint" each begin by letting go of a piece that's in hand.

### Making your own

- "Make your own", in the sketchbook, opens the *draft* for the open sketch's handful of glass, spares included. Each of the 371 handfuls has one. It begins as a bare hoop, and has no spots, mismatch, advice, offer or hints. Nothing slips, and typing a title moves no glass.
- "Paint it" turns the draft, as shown, into a sketch, and the draft stays. It refuses for the first of these reasons that applies. It names the handful's first piece at fault, which becomes the chosen one.
  1. The title, once trimmed, isn't 1 to 40 characters. Those are Unicode's code points, so a flag counts as two.
  2. Fewer than three pieces hang.
  3. A piece's middle is more than 250 from the hoop's middle.
  4. It finds no room for a spot on some hung piece. If each has room by itself, it names the first that can't have a spot along with those before it.
- It marks 15 spots at most, always the same for the same hanging. Each is under glass, inside the hoop, at least 10 from every hung piece's edge, and at least 50 from the others. Every hung piece covers one. Then each different overlap gets one where there's room, and a piece by itself counts as an overlap. A spot is named for the form of the smallest piece on it.
- The new sketch opens finished, with the table's pieces as its spares, and plays as any other does. The sketchbook lists it under "Your own", newest first. Next sketch goes down that list, and then to First Boat.
- A painted sketch never changes. The same title, handful and hung pieces, at the same places and turns, are the same sketch. Painting it again, or following a link to it, only opens it with its progress, and leaves it where it is in the list.
- "Copy link" gives an address that holds the sketch, and shows the address if the browser won't copy. Following it adds the sketch with all its glass on the table. A link acts once. Links that are opened together each show their own sketch, and are all listed.
- If a link is cut short, can't be read, or holds a picture that "Paint it" would refuse, the page says "That link doesn't hold a sketch.", adds nothing, and shows what was last open.
- "Remove" asks first, and then forgets the sketch and its hanging. Any tab that has it open goes to First Boat, by its next move at the latest, and doesn't bring it back.

### What the browser remembers

- It remembers each sketch's hanging, each draft with its title, and your own sketches, even through a crash. A reload shows the sketch or draft that was last opened in any tab.
- If a tab slept while another changed its hanging, its next move shows that change instead of being made.
- After a crash, the page may show an earlier state for a moment, and then settles on what it would have shown after a clean exit. A player who has followed a link, opened a sketch or picked up glass by then stays there.
- A saved draft or sketch of your own that can't be read costs only itself. If a hanging can't be read, its sketch begins afresh, and one for a sketch that doesn't exist is passed over. If the note of which sketch is open can't be read, First Boat or the sketch from before the latest link opens.

### Screens and sound

- On a sideways screen from 568 by 280 up, the sketch, the hoop, the table and every control fit without scrolling. The controls are at least 40 px each way, except with a mouse in a window that's over 864 by 575. Where the screen is under 768 wide or 360 high, only the latest message shows.
- On a phone, upright or sideways, the advice, the offer and both their buttons fit on the screen, and the hoop keeps still as they come and go. A hint's message covers no button. On an upright phone it lies over the sketch, and is hidden while a dialog is open.
- If the browser's graphics restart, every picture comes back by itself, and the hanging and Undo stay as they were.
- A sound that the browser won't allow when it's earned is dropped. That's usually one that the wheel earns before any click or key press.

## What must always hold, and how it's checked

The first three of these rules are from the brief, SPEC.md. A proof covers every input, and a test only those that it tries. All the proofs have three gaps:

- They stop where the page begins. Which move a button, key or gesture makes, and what's shown, ringed or saved, are only tested.
- They take as given which points a piece covers. Tests compare that with the drawn outline, to a fifth of a unit, for every piece of the six sketches at all 24 turns and every piece of the tides at one. One piece is also compared with the canvas's pixels.
- They say nothing about numbers that are large enough to overflow.

**Each piece absorbs whole amounts of red, green and blue, and stacking order never matters.**
- It's proved that the amounts are positive, that a thick piece absorbs twice what a thin one does, and that a point's shade is the sum over the pieces that cover it, in any order. It's also proved that the mismatch is 0 exactly when every spot has its shade, and that the list of spots has each one's own figures, which add up to it.
- Each tint's numbers are only tested.

**Advice to remove a piece really reduces the mismatch.**
- It's proved that the advice is given and chosen as described above, ties included. It's also proved that "Take it down" gives the promised figure, even with a piece in hand, and moves no other piece.
- That no two pieces of a handful share a name is only tested.

**Every sketch is made from the glass that the player receives.**
- It's proved that each spot asks for the shade that this glass gave the painter, and that hanging it as the painter did is allowed and wins. It's proved that after any move, or another tab's save, the game has just its sketch's glass, and every hung piece has its middle in the hoop. Moving the chosen piece is proved to move no other.
- That only a piece of the handful can be chosen, pointed at or picked up is checked on every call.
- It's only tested, on all 371 sketches, that none begins finished, that every piece of the picture is needed, and that one that's slightly off its place still counts.

**"Take them down" puts just the ringed pieces on the table, with their turns, and one Undo brings back the hanging that showed.**
- This is proved of the offered pieces, even with a piece in hand, and so is the promised figure. It's proved that there's an offer just when it would beat the advice, and that no other choice with the named piece leaves a lower mismatch. It's also proved that taking down any one offered piece would help, and that leaving up any but the named one would raise the figure.
- It's only tested that the ringed pieces are the offered ones, and that a tie spares glass that's in its place.

**Doing as the page says finishes the picture.**
- It's proved that there's a hint, about a misplaced piece, exactly when the picture is unfinished. From any hanging, hints alone are proved to finish it in one step for each piece at most, and advice and hints together in three. Both proofs suppose that you put each hinted piece exactly in its place.
- That a piece slips in when it's dropped near there is only tested. Finishing with "Take them down" on the way is neither proved nor tested.

**The keys alone can bring any piece of the picture exactly to its place, and move it away again.**
- This is proved from any hanging, for a place that's more than a step from the rim. Each arrow's step and slip are proved too, when no piece is in hand. Finishing the picture leaves no piece chosen, so you may have to choose it again on the way.
- It's only tested that the keys can choose every piece, and that every place on the 371 sketches is that far from the rim.

**Every sketch that opens, whatever a link or a save holds, can be finished with the glass that it gives, by the keys alone too.**
- For our sketches, this follows from the rule above. For your own it's proved outright, from any hanging, and the other proofs hold for them too. It's proved that a draft has its handful's glass, no spots and no places to slip into, and that "Paint it" gives its first three refusals exactly when they apply, with the first piece at fault.
- It's only tested that it accepts a picture that has room, that the sketch gets any spots, and that they're placed and named by the rules. Those are measured for the six drawn sketches and 60 random hangings, and some 340 more random pictures are tested for fairness as ours are.

**A link gives the friend exactly the painter's glass, title, spots and shades.**
- It's proved that the text of a sketch's link reads back as just that sketch.
- It's only tested that the page puts that text in the address and follows it once, and that a link that's cut short holds no sketch. The spots are worked out again in whole numbers, but a tide's glass is made with floats and then rounded, and no second browser's has been compared with Chromium's.

**Drafting, painting, following a link or removing a sketch never changes another sketch or its hanging.**
- It's proved that adding sketches to the list of your own, moving one's glass or removing it leaves the others as they were, in their order. It's also proved that adding one twice changes nothing, and that a move never brings back one that has gone.
- It's only tested that drafting changes no sketch, that the page saves just those changes, and that moves on a link's sketch are kept before it joins that list.

**Following a good link always adds its sketch.**
- This is only tested. Two links' saves are raced against six things that another tab may do, and the page after a crash is compared with one that had a clean exit. A real Chromium also opens five links at once, and is killed and restarted.

**Dragging a piece by its visible glass never turns it, and every hung piece can be turned by its knob.**
- This is only tested, for every piece of the six sketches and two tides, at all 24 turns and on seven sizes of screen. A press within a unit of the glass's edge may count as either side of it.

**A hanging that can be read is never lost because some other part of its save can't be.**
- This is only tested, with generated JSON around a good hanging, and with some 60 damaged hangings among good ones. For drafts and your own sketches it's tested even when the save is no longer JSON.

It's also proved that Undo has no limit on how many moves it remembers, and that the highlight under the pointer goes whenever the hanging changes. The other rules are only tested. The page is compared with a plain model after each of some 380 shuffled moves, and its figures and offer with a referee that works them out afresh. Sideways screens are tried at some 50 sizes, and touch, upright screens and colors by examples. Scripts check in a real Chromium which notes are played, the longest link, and a crash of the graphics. No test hears what comes out of the speakers.

## Limits

- The advice and the offer go by the mismatch, so either may take down a piece that's in its right place. The offer may do that even when the advice names a misplaced piece, and may leave other misplaced glass up.
- "Paint it" tries every second point, so it may miss room for a spot that's less than 12 from an edge.
- If the save of our sketches' hangings is cut short, or isn't a JSON object for some other reason, they all begin afresh. If the browser still has a save from an older version of the page, that's used instead.
- A link has no checksum, so one that's been altered may hold another sketch. One that's written by hand can put line breaks in a title, which may push the controls off the screen.
- With the browser's text enlarged, the offer's buttons may not fit on a phone. Once the page is scrolled, a hint's message may cover a button.
- The keys don't move glass while "Choose a piece" has the focus, and the letter keys need a Latin layout.
- A tab that's still running an older version of the page needs a reload. Until then it may not list a new link's sketch, or remove one for good. The hangings that it saves may be lost, once a newer version has saved any.
- In the moment before a crash's saves come back, moving glass, opening a sketch or painting one can cost up to a minute's work from before the crash. Following a link to a new sketch and playing that can't.
- If links are opened in other tabs in that same moment, a tab with no link may stay on the earlier sketch.

## The code

| In site/src | What's there |
|-|-|
| rules/ | Glass, light, sketches, games, advice, the offer and hints, with their claims |
| studio/ | Makes the sketches. A *design* is one of ours and a *picture* is a player's, and each has its own search for spots |
| sheet.stet | What can be open: a page of the sketchbook, a draft or a sketch of your own |
| session.stet | The open game and every move in it, with their claims |
| steering.stet | The proof that the keys reach every place |
| play.stet | Holds the session, saves its moves, and catches up with other tabs |
| pointer.stet, keyboard.stet, hint.stet, sound.stet | Turn gestures and keys into moves, show hints and play the chimes |
| saves.stet, saves/ | What the browser remembers. saves.stet lists every key and the file that has it. Which sheet is open is in saves/bookmark.stet, and crashes are in saves/recovery.stet |
| link.stet | A picture as the text of a link |
| stage.stet, grip.stet, knob.stet | Where things are in the room, what a press takes hold of, and the knob's measures |
| scene.stet, sprite.stet, paint/ | What a frame shows, how pieces glide, and the drawing on the canvases |
| app.stet, views/ | The markup and its styles. The three layouts are in site/layouts.css |
| testing/ | The helpers that tests share, including the referee and the tests' own forms of the saves |

Tests lie beside the code that they check, and readme.tests plays the first game above. The scripts in test/ drive a real Chromium. Spec functions, the referee, the model in moves.tests and the tests' forms of the saves and links repeat the code on purpose, so don't merge them with it.

A save lists its poses in the order of the handful. So changing a sketch's parts or its seed scrambles or resets that sketch's saved hangings, and adding a drawn sketch moves the tides' saves. A sketch of your own is saved and sent as just its title, handful and poses, so changing how spots are chosen would change sketches that are already painted. Tests in studio/sketchbook.tests and studio/picture.tests fail if either happens.

The page uses Stet's look, data_table, undo, dialog, shortcuts, toasts, tooltips and icons. It leaves extra/gestures, which pans and zooms a whole picture and can't turn anything, and tabs, since the sketches are chosen from thumbnails or by number.
