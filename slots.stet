// Where each stored change is kept. A change stays in its slot until it's dropped, so that nothing
// but this list of numbers has to move as the history ages.

pub type Slots {
  // Every slot that has been used: first those in use, from the newest, and then the free ones.
  order: List<Size> = [],
  pub readonly size: Size = 0,

  // This many of the oldest changes were carried from another run.
  pub readonly carried: Size = 0,
} where carried <= size <= order.size
  claim are_below(@order, @order.size) and are_distinct(@order)

pub spec fn are_distinct(slots: [Size]) -> Bool {
  every i in 0..slots.size {
    every j in 0..slots.size { i == j or slots[i] != slots[j] }
  }
}

pub spec fn are_below(slots: [Size], limit: Int) -> Bool {
  every slot in slots { slot < limit }
}

pub fn Slots.new() -> Slots { Slots {} }

// Returns the slots that are in use, from the newest change to the oldest.
pub fn Slots.in_use(self) -> [Size] { @order[..@size] }

// Every slot's number is below this.
pub fn Slots.limit(self) -> Size { @order.size }

// Returns a slot for the newest change, which is the oldest one's if `depth` are in use.
pub fn Slots.add(edit self, depth: Size) -> Size {
  require @size <= depth, depth > 0
  claim 0 < @size <= depth and result == @in_use()[0]
  claim @limit() == max((old self).limit(), result + 1) and result <= (old self).limit()
  claim @limit() <= max((old self).limit(), depth)

  if @size < depth {
    if @size == @order.size { @order.push(@size) }
    @size += 1
  } else if @carried > 0 {
    @carried -= 1
  }

  spec chosen = @order[@size - 1]
  for age in reverse 1..@size {
    invariant @order[age - 1] == chosen

    @order.swap(age - 1, age)
  }

  @order[0]
}

// Frees the slot of the change that has `age` newer ones.
pub fn Slots.remove(edit self, age: Size) {
  require age < @size
  claim @size == old @size - 1 and @limit() == (old self).limit()

  for i in age + 1..@size { @order.swap(i - 1, i) }

  if age >= @size - @carried { @carried -= 1 }
  @size -= 1
}

pub fn Slots.mark_all_carried(edit self) { @carried = @size }

pub fn Slots.clear(edit self) {
  @carried = 0
  @size = 0
}
