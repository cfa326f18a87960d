// The rows or the columns of the table, with a cursor and a scrolling window.

pub type Axis<T: Equal + Copy + Owned> {
  pub readonly items: List<T> = [],
  pub readonly cursor: Size = 0,
  first_shown: Size = 0,
  // How many items the window had room for when it last scrolled.
  pub readonly page_size: Size = 1,
}

pub fn Axis.new<T: Equal + Copy + Owned>() -> Axis<T> { Axis {} }

pub fn Axis.selected(self) -> T? { @items.get(@cursor) }

// Moves the cursor, which stops at either end.
pub fn Axis.move_by(edit self, steps: Int) {
  @cursor = (@cursor + steps).clamp(0, max(@items.size - 1, 0))
}

// Leaves the cursor where it is if the item isn't there.
pub fn Axis.select(edit self, item: T) {
  if @items.find(item) is some(at) { @cursor = at }
}

// Keeps the cursor on the same item if that's still there.
pub fn Axis.replace_items(edit self, take items: List<T>) {
  selected = @selected()
  @items = items
  @move_by(0)
  if selected is some(item) { @select(item) }
}

// Scrolls just far enough to have the cursor among `room` items, and returns where they start and
// end.
pub fn Axis.scroll(edit self, room: Size) -> (Size, Size) {
  require room > 0

  @page_size = room
  @first_shown =
    min(@first_shown, max(@items.size - room, 0)).clamp(max(@cursor + 1 - room, 0), @cursor)
  (@first_shown, min(@first_shown + room, @items.size))
}

test "the window follows the cursor, and the cursor follows its item" {
  var axis = Axis<Int>.new()
  axis.replace_items([10, 20, 30, 40, 50])
  axis.move_by(3)
  expect axis.scroll(2) == (2, 4)
  axis.move_by(-1)
  expect axis.scroll(2) == (2, 4)
  axis.replace_items([30, 50])
  expect axis.selected() == 30 and axis.scroll(2) == (0, 2)
  axis.replace_items([])
  expect axis.selected() is none and axis.scroll(2) == (0, 0)
}
