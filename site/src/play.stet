// Holds the page's one session. It saves and sounds the moves, and follows what other tabs save.
import ./grip { Grip }
import ./rules/geometry { Point }
import ./rules/light { Pose }
import ./saves
import ./saves/bookmark
import ./saves/news
import ./saves/own
import ./saves/recovery
import ./session { Session }
import ./sheet { Sheet, first_page }
import ./sound
import ./studio/picture { Painted, Picture }
import ./vector { Vector }

var current = session_on(bookmark.last_opened())

// Whether the player has opened a sheet or moved glass in this tab.
var has_acted = false

pub live sheet = @current.sheet
pub live game = @current.game
pub live history = @current.history
pub live grip = @current.grip
pub live chosen = @current.chosen
pub live hovered = @current.hovered

pub live shown = @current.shown()
pub live advice = @shown.advice()
pub live offer = @shown.offer(@advice)
pub live chosen_piece = @chosen.map(index => @shown.pieces[index])

// The sun doesn't come out for a piece that's only passing through the right place.
pub live is_sunny = @game.is_sunny() and @shown.is_sunny()

fn session_on(opened: Sheet) -> Session { Session(opened, poses: saves.poses_on(opened)) }

fn show(opened: Sheet) {
  if opened != @sheet { @current = session_on(opened) }
}

pub fn open(opened: Sheet) {
  @has_acted = true
  show(opened)
  bookmark.set(opened)
}

// The poses are its first hanging, if it's new to this browser.
pub fn open_own(painted: Painted, poses: [Pose]) {
  own.add(painted.picture, poses)
  open(:own(painted))
}

pub fn open_link(painted: Painted) {
  @has_acted = true
  catch_up_on_own_sketches()
  recovery.note_link(painted.picture)
  own.receive(painted.picture)
  show(:own(painted))
  bookmark.set_apart(painted.picture)
}

pub fn remove_own(picture: Picture) {
  catch_up_on_own_sketches()
  recovery.note_removal()
  own.remove(picture)
  if is_removed() { open(first_page) }
}

fn is_removed() -> Bool { @sheet is :own(painted) and not own.has(painted.picture) }

task follow_the_saves {
  restart on news.count

  catch_up()
}

// Brings the session up to date with the news. Mending a save may bring more, hence the loop.
fn catch_up() {
  while news.is_waiting {
    // Several saves may have changed together, and each is heard by itself.
    saves.reread_all()
    news.mark_taken_up()
    is_player_busy = @has_acted or @grip is not none
    if recovery.mend(@sheet, @game.poses(), is_player_busy) is some(instead) { show(instead) }
    if is_removed() {
      @current = session_on(first_page)
    } else {
      @current.catch_up(saves.poses_on(@sheet))
    }
  }
}

// A tab that has slept finds out what's in that list before it adds to it or takes from it.
fn catch_up_on_own_sketches() {
  own.reread_list()
  catch_up()
}

// These leave the hanging as it is, so there's nothing to save.
pub fn hover(index: Int?) { @current.hover(index) }
pub fn choose(index: Int?) { @current.choose(index) }
pub fn choose_neighbor(step: Int) { @current.choose_neighbor(step) }
pub fn grasp(held: Grip) { @current.grasp(held) }
pub fn drag_to(at: Vector) { @current.drag_to(at) }
pub fn abandon_grip() { @current.abandon_grip() }

pub fn let_go() { make_move(it => it.let_go()) }
pub fn turn_chosen(steps: Int) { make_move(it => it.turn_chosen(steps)) }
pub fn hang_or_take_down() { make_move(it => it.hang_or_take_down()) }
pub fn follow_advice() { make_move(it => it.follow_advice()) }
pub fn take_offer() { make_move(it => it.take_offer()) }
pub fn nudge_chosen(step: Point) { make_move(it => it.nudge_chosen(step)) }
pub fn start_over() { make_move(it => it.start_over()) }
pub fn undo_move() { make_move(it => it.undo_move(), is_silent: true) }
pub fn redo_move() { make_move(it => it.redo_move(), is_silent: true) }

fn make_move(change: fn(edit Session), is_silent: Bool = false) {
  before = copy @game

  // If another tab turns out to have changed this hanging or removed its sketch, the move was meant
  // for the old one.
  saves.reread_all()
  catch_up()
  if @game != before { return }

  change(edit @current)
  if @game == before { return }
  @has_acted = true
  saves.keep(@sheet, @game.poses())
  if not is_silent { sound.announce_move(before, @game) }
}
