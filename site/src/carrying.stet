// Dragging a visitor from the lobby to a floor.
import browser
import page
import ./art/people { Figure }
import ./day
import ./game { Visitor }
import ./haste { time_of_pointer }
import ./picking

data Point { x: F64, y: F64 }
data Grip { visitor_id: Int, pointer_id: Int, start: Point, now: Point, is_lifted: Bool = false }

// A press that moves fewer pixels than this only picks the visitor.
const lift_distance = 6.0

// A tower that's too tall to show scrolls while a visitor is held this near its top or bottom.
const scroll_margin = 28.0

var grip: Grip? = none

// Someone can be sent by another finger or a key while they're held, which ends the drag.
live held: Visitor? = day.game.lobby.first_where(visitor => visitor.id == @grip?.visitor_id)

pub live lifted: Visitor? = if @grip?.is_lifted == true { @held } else { none }

var floor_below: Int? = none
pub live target: Int? = if @lifted is none { none } else { @floor_below }

fn point_of(event: PointerEvent) -> Point { Point { x: event.client_x, y: event.client_y } }

pub fn grab(visitor_id: Int, event: PointerEvent) {
  // On a Mac a press with Ctrl opens a menu, which may swallow the button's release.
  if event.button != 0 or event.ctrl or @held is not none { return }

  picking.pick(visitor_id)
  @grip = Grip { visitor_id, pointer_id: event.id, start: point_of(event), now: point_of(event) }
}

pub fn follow(event: PointerEvent) {
  if edit @grip is some(grip) and grip.pointer_id == event.id {
    grip.now = point_of(event)
    moved = (grip.now.x - grip.start.x).abs() + (grip.now.y - grip.start.y).abs()
    if moved >= lift_distance { grip.is_lifted = true }
  }
}

pub fn drop(event: PointerEvent) {
  if @grip?.pointer_id != event.id { return }

  if @lifted is some(visitor) and floor_at(point_of(event)) is some(floor) {
    day.send(visitor.id, floor, time_of_pointer(event))
  }

  put_back()
}

pub fn put_back() { @grip = none }

fn covers(selector: Str, point: Point) -> Bool {
  box = page.rect(selector) else return false
  box.x <= point.x < box.x + box.width and box.y <= point.y < box.y + box.height
}

fn floor_at(point: Point) -> Int? {
  // A floor that has been scrolled out of sight may lie behind the lobby.
  if not covers("#tower", point) { return none }

  for floor in 1..=day.directory.floors() {
    if covers("#floor-{floor}", point) { return floor }
  }

  none
}

// This looks on every frame, since floors can move under a pointer that's still.
task aim {
  run while @lifted is not none

  while @grip?.now is some(point) {
    @floor_below = floor_at(point)
    scroll_toward(point)
    _ = await Window.next_frame()
  }
}

fn scroll_toward(point: Point) {
  if not covers("#tower", point) { return }

  tower = document.query_selector("#tower") else return
  box = tower.get_bounding_client_rect()
  if point.y < box.top + scroll_margin { tower.scroll_by(0, -6) }
  if point.y > box.bottom - scroll_margin { tower.scroll_by(0, 6) }
}

// A break, the day's end or a new floor interrupts a drag. So does leaving the window, since a
// button that's let go in another one is never reported.
task put_back_if_interrupted {
  restart on day.is_paused, day.is_over, day.game.mistakes

  loop {
    put_back()
    await Window.wait_for(["blur"])
  }
}

pub view Carried() {
  visitor = @lifted else return
  point = @grip?.now else return

  <div class="carried" style.left="{point.x}px" style.top="{point.y}px">
    <Figure visitor={visitor}/>
  </div>
}
