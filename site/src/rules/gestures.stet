// What the player's mouse, pen and fingers are doing on the picture, and when that draws.
import ./grid { Cell }
import ./stroke { Stroke }

// A finger can't point without touching, so its first tap on a cell only reads it.
type Pointer = mouse_or_pen | reading_finger | drawing_finger

// One pointer, from its press until it lets go. No other can start a line meanwhile.
type Gesture { id: Int, pointer: Pointer, line: Stroke }

pub type Gestures {
  current: Gesture? = none,
  // All the fingers that are on the picture.
  fingers: Set<Int> = Set(),
  // The cell that the last touch read, where the next one would draw.
  pub readonly tapped: Cell? = none,
}

pub fn Gestures.new() -> Gestures { Gestures {} }

// The cell that the gesture has got to, if one is under way.
pub fn Gestures.tip(self) -> Cell? { @current?.line.tip() }

// The cells that would be drawn if the pointer let go now.
pub fn Gestures.line(self) -> [Cell]? {
  gesture = try @current
  if gesture.pointer == :reading_finger { none } else { gesture.line.cells[..] }
}

// A mouse or a pen goes down, on a cell or off the grid. Returns false if it's ignored.
pub fn Gestures.press(edit self, id: Int, cell: Cell?) -> Bool { @begin(id, :mouse_or_pen, cell) }

// A finger goes down. Returns false if it's ignored.
pub fn Gestures.land(edit self, id: Int, cell: Cell?, is_primary: Bool) -> Bool {
  is_second_tap = @tapped.take() == cell

  // A primary finger is alone on the screen, so any others have lifted without the page hearing.
  if is_primary { @fingers.clear() }
  @fingers.add(id)

  // A second finger drops the first one's line, and starts none of its own.
  if @current?.pointer != :mouse_or_pen { @drop_line() }
  if @fingers.size > 1 { return false }
  @begin(id, if is_second_tap { :drawing_finger } else { :reading_finger }, cell)
}

fn Gestures.begin(edit self, id: Int, pointer: Pointer, cell: Cell?) -> Bool {
  if @is_held_by_other_than(id) { return false }
  @current = cell.map(start => Gesture { id, pointer, line: Stroke(start) })
  true
}

fn Gestures.is_held_by_other_than(self, id: Int) -> Bool {
  @current is some(gesture) and gesture.id != id
}

// A pointer moves to a position that's measured in cells. Returns false if it's ignored.
pub fn Gestures.move(edit self, id: Int, x: F64, y: F64) -> Bool {
  if @is_held_by_other_than(id) { return false }
  if edit @current is some(gesture) {
    gesture.line.extend_to(x, y)
    if gesture.pointer == :reading_finger and gesture.line.cells.size > 1 {
      gesture.pointer = :drawing_finger
    }
  }

  true
}

// A pointer lets go. Returns the cells that it draws, if any.
pub fn Gestures.release(edit self, id: Int) -> List<Cell>? {
  gesture = try @end(id)
  if gesture.pointer != :reading_finger { return gesture.line.cells }
  @tapped = gesture.line.tip()
  none
}

// The browser has taken a pointer away, so it neither draws nor reads.
pub fn Gestures.interrupt(edit self, id: Int) { _ = @end(id) }

fn Gestures.end(edit self, id: Int) -> Gesture? {
  _ = @fingers.swap_remove(id)
  if @is_held_by_other_than(id) { none } else { @current.take() }
}

pub fn Gestures.drop_line(edit self) { @current = none }
pub fn Gestures.forget_tap(edit self) { @tapped = none }
