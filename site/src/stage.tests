import ./rules/light { Pose }
import ./testing/samples { square }

test "a wide canvas fits the room's height, and a narrow one its width" {
  expect Stage(1200.0, 460.0) == Stage { scale: 0.5, origin: Vector { x: 600.0, y: 165.0 } }
  expect Stage(310.0, 600.0) == Stage { scale: 0.5, origin: Vector { x: 155.0, y: 235.0 } }
  expect Stage(310.0, 600.0).in_room(Vector { x: 165.0, y: 230.0 }) == Vector { x: 20.0, y: -10.0 }
}

test "every slot is on the screen, and apart from the others" {
  width = each(320.0, 1400.0)
  count = each(1, 6, 13)
  stage = Stage(width, 600.0)
  slots = List.filled_by(count, index => stage.slot(index, count))
  for slot in slots {
    expect (slot.middle.x.abs() + slot.width / 2.0) * stage.scale <= width / 2.0
    expect slots.count(other => other.has(slot.middle)) == 1
  }
}

test "however many pieces are left over, they lie apart on the sill" {
  spare = Piece { ..square(:blue, 0), pose: Pose {} }
  pieces = List.filled(each(1..=14), spare) + [square(:brown, 0)]
  slots = List.filled_by(pieces.size - 1, i => Stage(320.0, 600.0).slot_for(pieces, i, true))
  for i, slot in slots {
    expect slot.middle.x.abs() <= 260.0 and (slot.width == 76.0 or slots.size > 6)
    expect slots[..i].all(other => (other.middle.x - slot.middle.x).abs() > slot.width)
  }
}
