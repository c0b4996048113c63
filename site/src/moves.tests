// Plays random moves on the page and on a plain model of it, and compares the two after each.
import random { Rng }
import test_tabs { BrowserTab }
import ./rules/game { Game }
import ./rules/geometry { Point }
import ./rules/light { Pose }
import ./rules/sketch { Sketch }
import ./studio/sketchbook { sketch_on }
import ./testing/player { carry, open_game, open_sketch, slot_of }
import ./testing/referee { expect_shown, is_misplaced, offered_pieces, without, worst_piece }
import ./testing/saves { read_save, save_elsewhere }
import ./vector { Vector }

with test_tabs

type Move =
  | pick_up
  | let_go
  | turn
  | hang
  | arrow
  | take_advice
  | take_offer
  | ask_for_hint
  | undo
  | redo
  | start_over
  | other_tab_here
  | other_tab_elsewhere
  | other_tab_heaps
  | open

// `held` is the pose of the chosen piece while it's in hand.
type Model {
  page: Int,
  sketch: Sketch,
  poses: List<Pose>,
  past: List<List<Pose>> = [],
  future: List<List<Pose>> = [],
  chosen: Int? = none,
  held: Pose? = none,
}

fn Model.new(page: Int, poses: [Pose]) -> Model { Model { page, sketch: sketch_on(page), poses } }

fn bare(page: Int) -> List<Pose> { Game(sketch_on(page)).poses() }

fn Model.other_page(self, edit rng: Rng) -> Int { (@page + rng.between(1, 2)) % 3 }

fn Model.shown(self) -> List<Pose> {
  var poses = @poses
  if @chosen is some(index) and @held is some(pose) {
    poses[index] = pose
    if pose.place == off_the_hoop { poses[index].place = none }
  }

  poses
}

fn Model.move_to(edit self, take poses: List<Pose>) {
  @held = none
  if poses == @poses { return }
  @past.push(replace(edit @poses, poses))
  @future.clear()
}

const arrows: List<(Text, Int, Int)> = [
  ("left", -10, 0), ("right", 10, 0), ("up", 0, -10), ("down", 0, 10),
]

fn Model.step(edit self, x: Int, y: Int) {
  (some(index), none) = (@chosen, @held) else return
  var poses = @poses
  place = poses[index].place.map(it => Point { x: it.x + x, y: it.y + y }) else Point {}
  if place.x * place.x + place.y * place.y > 270 * 270 { return }
  poses[index].place = place
  painted = @sketch.pieces[index].pose
  if painted.place is some(home) and poses[index].turn == painted.turn {
    if (place.x - home.x).abs() <= 5 and (place.y - home.y).abs() <= 5 { poses[index] = painted }
  }

  @move_to(poses)
}

const off_the_hoop = Point { x: 280, y: -200 }

// Somewhere that a piece covers a spot, but is too far from its own place to slip into it.
fn Model.place_for(self, index: Int, edit rng: Rng) -> Point {
  place = @sketch.spots[rng.below(@sketch.spots.size)].at
  would_slip = @sketch.pieces[index].pose.place is some(home) and place.is_within(20, of: home)
  if would_slip or rng.chance(0.1) { off_the_hoop } else { place }
}

type Run {
  tab: BrowserTab,
  model: Model,
  saved: Map<Int, List<Pose>> = Map(),
  is_pressed: Bool = false,
}

fn Run.let_go(edit self) {
  if @is_pressed { @tab.pointer_up() }
  @is_pressed = false
  @model.move_to(@model.shown())
}

// The buttons are pressed by key, so that the pointer can go on holding a piece.
fn Run.make(edit self, move: Move, edit rng: Rng) {
  match move {
    :let_go => @let_go()
    :pick_up => {
      @let_go()
      index = rng.below(@model.poses.size)
      if @model.poses[index].place is not none { return }
      place = @model.place_for(index, edit rng)
      name = @model.sketch.pieces[index].glass.name()
      carry(@tab, slot_of(@tab, name, page: @model.page), Vector.at(place))
      @is_pressed = true
      @model.chosen = index
      @model.held = Pose { place, turn: @model.poses[index].turn }
    }
    :turn => {
      @tab.press("e")
      index = @model.chosen else return
      turn = (@model.shown()[index].turn + 1) % 24
      if edit @model.held is some(pose) {
        pose.turn = turn
      } else {
        var poses = @model.poses
        poses[index].turn = turn
        @model.move_to(poses)
      }
    }
    :hang => {
      @tab.press("h")
      index = @model.chosen else return
      var poses = @model.shown()
      poses[index].place = if poses[index].place is none { Point {} } else { none }
      @model.move_to(poses)
    }
    :arrow => {
      (key, x, y) = arrows[rng.below(arrows.size)]
      @tab.press(key)
      @model.step(x, y)
    }
    :take_advice => {
      var poses = @model.shown()
      index = worst_piece(@model.sketch, poses) else return
      @tab.press_in("Take it down", "enter")
      @model.move_to(poses)
      poses[index].place = none
      @model.move_to(poses)
    }
    :take_offer => {
      poses = @model.shown()
      taken = offered_pieces(@model.sketch, poses)
      if taken.is_empty() { return }
      @tab.press_in("Take them down", "enter")
      @model.move_to(poses)
      @model.move_to(without(poses, taken))
    }
    :other_tab_heaps => {
      var poses = bare(@model.page)
      place = @model.sketch.spots[rng.below(@model.sketch.spots.size)].at
      for index in 0..poses.size by 2 { poses[index].place = place }
      poses[1].place = place
      save_elsewhere(@tab, @model.page, poses)
      @model = Model { ..Model(@model.page, poses), chosen: @model.chosen }
    }
    :ask_for_hint => {
      if worst_piece(@model.sketch, @model.shown()) is not none { return }
      @tab.press_in("Hint", "enter")
      @model.move_to(@model.shown())
      index = @tab.value("Piece").to_int() else panic("the picker holds a number")
      expect is_misplaced(@model.sketch, @model.poses, index)
      @model.chosen = index
    }
    :undo => {
      @tab.press("ctrl+z")
      poses = @model.past.pop() else return
      @model.future.push(replace(edit @model.poses, poses))
      @model.held = none
    }
    :redo => {
      @tab.press("ctrl+shift+z")
      poses = @model.future.pop() else return
      @model.past.push(replace(edit @model.poses, poses))
      @model.held = none
    }
    :start_over => {
      if @model.poses.all(pose => pose.place is none) { return }
      @tab.press_in("Start over", "enter")
      @model.move_to(bare(@model.page))
    }
    :other_tab_here | :other_tab_elsewhere => {
      page = if move == :other_tab_here { @model.page } else { @model.other_page(edit rng) }
      poses = bare(page).map(_ => scattered(edit rng))
      save_elsewhere(@tab, page, poses)
      @saved[page] = poses
      if page == @model.page {
        @model = Model { ..Model(page, poses), chosen: @model.chosen }
      }
    }
    :open => {
      @let_go()
      @saved[@model.page] = @model.poses
      page = @model.other_page(edit rng)
      @model = Model(page, @saved.get(page) else bare(page))
      open_sketch(@tab, @model.sketch.title)
    }
  }
}

fn scattered(edit rng: Rng) -> Pose {
  place = Point { x: rng.between(-180, 180), y: rng.between(-180, 180) }
  Pose { place: if rng.chance(0.4) { place } else { none }, turn: rng.below(24) }
}

fn Run.expect_agreement(self) {
  expect_shown(@tab, @model.sketch, @model.shown())
  expect @tab.is_disabled("Undo") == @model.past.is_empty()
  expect @tab.is_disabled("Redo") == @model.future.is_empty()

  save = read_save(@tab)
  for page in 0..3 {
    expected = if page == @model.page { @model.poses } else { @saved.get(page) else bare(page) }
    expect (save.poses_on(page) else bare(page)) == expected
  }
}

test "the page and its save agree with a plain model, whatever is done with a piece in hand" {
  set_time_limit(180s)
  var rng = random.new(each(1..=3))
  var run = Run { tab: open_game(), model: Model(0, bare(0)) }

  // Each move is made once in the middle of a drag, once after an undo, and once by itself.
  var phrases = List<List<Move>>()
  for move in Move.all {
    phrases.push([:pick_up, :let_go, :undo, :pick_up, move])
    phrases.push([:undo, move])
    phrases.push([move])
  }

  // An offer needs several strays, which the other moves seldom leave.
  phrases.push([
    :other_tab_heaps, :take_offer, :undo, :pick_up, :pick_up, :take_offer, :undo, :redo,
  ])
  rng.shuffle(edit phrases)
  for move in phrases.flat_map(phrase => phrase) {
    run.make(move, edit rng)
    run.expect_agreement()
  }
}
