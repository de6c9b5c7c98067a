// Where each stored change is kept. A change stays in its slot until it's dropped, so that nothing
// but this list of numbers has to move as the history ages.

pub type Slots {
  // Every slot that has been used: first those in use, from the newest, and then the free ones.
  order: List<Size> = [],
  pub readonly size: Size = 0,
} where size <= order.size

pub fn Slots.new() -> Slots { Slots {} }

// Returns the slots that are in use, from the newest change to the oldest.
pub fn Slots.in_use(self) -> [Size] { @order[..@size] }

// Every slot's number is below this.
pub fn Slots.limit(self) -> Size { @order.size }

// Returns a slot for the newest change, which is the oldest one's if `depth` are in use.
pub fn Slots.add(edit self, depth: Size) -> Size {
  require @size <= depth, depth > 0

  if @size < depth {
    if @size == @order.size { @order.push(@size) }
    @size += 1
  }

  slot = @order[@size - 1]
  var moving = slot
  for edit place in @order[..@size] { swap(edit place, edit moving) }
  slot
}

// Frees the slot of the change that has `age` newer ones.
pub fn Slots.remove(edit self, age: Size) {
  require age < @size

  for i in age + 1..@size { @order.swap(i - 1, i) }
  @size -= 1
}

pub fn Slots.clear(edit self) { @size = 0 }
