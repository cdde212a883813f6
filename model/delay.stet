// Holds each value back for a fixed number of ticks.

pub type Delay<T: Copy + Owned> { waiting: Deque<T> }

// `first` is what comes out until the first real value does.
pub fn Delay.new(ticks: Size, first: T) -> Delay<T> {
  claim result.items().size == ticks
  claim every item in result.items() { identical(item, first) }

  Delay { waiting: Deque.of(List.filled(ticks, first)) }
}

// The values on their way, with the next to come out first.
pub spec fn Delay.items(self) -> [T] { @waiting.items() }

// Puts this tick's value in, and returns the one whose time has come.
pub fn Delay.pass(edit self, take value: T) -> T {
  claim identical([result] + @items(), (old self).items() + [old value])

  @waiting.push_back(value)
  @waiting.pop_front() else panic("a value was just added")
}
