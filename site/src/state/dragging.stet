// Dragging a piece, or the spot where the operator stands at it.
import page
import ../rules/geometry { Point, Rect }
import ../rules/piece { Piece, snap }
import ./selection
import ./workspace

pub type Grip = body | spot

// `held` is the piece as it was when the drag began, and `from` is where the pointer was.
data Drag { held: Piece, grip: Grip, pointer: Int, from: Point, refused: Rect? = none }

// A press becomes a drag only when it has moved far enough. By then, any entry that it interrupted
// has been saved, which would have ended a drag, and may have changed the piece or the floor's
// scale.
data Press { id: Int, grip: Grip, event: PointerEvent }

// How far a click or a tap may slip, in pixels of the screen, and still only select.
const click_slip = 5.0
const tap_slip = 10.0

fn Press.is_dragged_by(self, move: PointerEvent) -> Bool {
  (dx, dy) = (move.client_x - @event.client_x, move.client_y - @event.client_y)
  slip = if @event.touch { tap_slip } else { click_slip }
  move.id == @event.id and dx * dx + dy * dy > slip * slip
}

var press: Press? = none
var latest: Drag? = none

// The drag is over as soon as the workspace drops its draft, as it does at an undo.
live drag = if workspace.draft is none { none } else { @latest }

pub live is_active = @drag is not none

// This includes a press that isn't a drag yet, which a browser could otherwise take for a scroll.
pub live is_holding = @is_active or @press is not none

// Where the pointer is asking for the piece to be, if something else is there.
pub live refused = @drag?.refused

fn floor_point(event: PointerEvent) -> Point? {
  box = try page.rect("#floor")
  scale = F64(workspace.layout.width) / box.width
  x = try ((event.client_x - box.x) * scale).round().to_int()
  y = try ((event.client_y - box.y) * scale).round().to_int()
  Point { x, y }
}

pub fn begin(id: Int, grip: Grip, event: PointerEvent) {
  if event.button != 0 or @is_active { return }
  @press = Press { id, grip, event }
  select(id)
}

// The floor may not hear the pointer let go, as when the piece has been removed from under it.
task release {
  loop {
    await Window.wait_for(["pointerup", "pointercancel"])
    @press = none
  }
}

fn take_hold(pressed: Press) {
  held = workspace.layout.find(pressed.id) else return
  from = floor_point(pressed.event) else return
  @latest = Drag { held, grip: pressed.grip, pointer: pressed.event.id, from }
  workspace.set_draft(workspace.layout)
}

// A finger's press doesn't take the focus from a field, so what's been typed there would be lost
// when the selection changed. Moving the focus first saves it.
action select(id: Int) {
  restart if running

  Window.focus("floor")
  await next_draw()
  selection.select(id)
}

// A piece that's dragged onto another waits at the last place where it fitted.
pub fn follow(event: PointerEvent) {
  if @press is some(pressed) and pressed.is_dragged_by(event) {
    take_hold(pressed)
    @press = none
  }

  current = @drag else return
  if event.id != current.pointer { return }
  to = floor_point(event) else return
  var floor = workspace.layout
  wanted =
    shifted(current.held, current.grip, snap(to.x - current.from.x), snap(to.y - current.from.y))
  floor.put(wanted) catch _ {
    @latest = Drag { ..current, refused: wanted.footprint() }
    return
  }

  @latest = Drag { ..current, refused: none }
  workspace.set_draft(floor)
}

pub fn drop(event: PointerEvent) {
  if @drag?.pointer == event.id { workspace.keep_draft() }
}

pub fn cancel() { workspace.set_draft(none) }

pub fn shifted(held: Piece, grip: Grip, dx: Int, dy: Int) -> Piece {
  if dx == 0 and dy == 0 { return held }
  if grip == :spot and held.tending is some(tending) {
    spot = held.spot(tending.stand)
    return held.with_stand(held.stand_nearest(Point { x: spot.x + dx, y: spot.y + dy }))
  }

  workspace.layout.moved(held, Point { x: held.x + dx, y: held.y + dy })
}
