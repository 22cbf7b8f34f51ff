// Holds positions, and gives them back in order from some position on. It's quickest if that
// position only moves forward until the round ends.

pub type Queue {
  // The positions that haven't been skipped, least first. Each new one goes here.
  ahead: Heap<Size>,
  // Those that were skipped for being before `start`. They go back into `ahead` when a new round
  // starts from earlier.
  behind: List<Size>,
  // Where the last `pop_from` started.
  start: Size,
}
  claim is_heap(@ahead.items(), (a, b) => a < b)
  claim every position in @behind { position < @start }

internal fn Queue.new() -> Queue {
  claim every position: Size { not result.has(position) }

  Queue { ahead: Heap(), behind: [], start: 0 }
}

internal fn Queue.add(edit self, position: Size) {
  claim every other: Size { @has(other) == (other == position or (old self).has(other)) }

  @ahead.push(position, (a, b) => a < b)
}

internal fn Queue.add_all(edit self, positions: [Size]) {
  claim every other: Size {
    @has(other) == (positions.has(other) or (old self).has(other))
  }

  for position in positions { @add(position) }
}

// Takes out the first position that's no earlier than `start`. A position that was added twice
// comes twice.
internal fn Queue.pop_from(edit self, start: Size) -> Size? {
  claim terminates
  claim if result is some(first) {
    first >= start and (old self).has(first) and @size() < (old self).size()
  }

  claim every position: Size {
    if (old self).has(position) and position >= start {
      result is some(first) and first <= position
    }
  }

  claim every position: Size {
    result == position or @has(position) == (old self).has(position)
  }

  spec before = self
  if start < @start {
    while @behind.pop() is some(position) {
      invariant is_heap(@ahead.items(), (a, b) => a < b)
        and @ahead.size + @behind.size == before.size()
      invariant every other: Size {
        (@ahead.items().has(other) or @behind.has(other)) == before.has(other)
      }

      @ahead.push(position, (a, b) => a < b)
    }
  }

  @start = start
  while @ahead.pop((a, b) => a < b) is some(position) {
    invariant every other: Size {
      (@ahead.items().has(other) or @behind.has(other)) == before.has(other)
    }

    decreases @ahead.size

    if position >= start { return position }
    @behind.push(position)
  }

  none
}

// The claims above are written in these terms.

pub spec fn Queue.has(self, position: Size) -> Bool {
  @ahead.items().has(position) or @behind.has(position)
}

pub spec fn Queue.size(self) -> Int { @ahead.size + @behind.size }
