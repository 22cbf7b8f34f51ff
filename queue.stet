// Holds turns, and gives them back in order from some turn on. It's quickest if that turn only
// moves forward until the round ends.

pub type Queue { ahead: Heap<Size>, behind: List<Size>, start: Size }
  claim is_heap(@ahead.items(), (a, b) => a < b)
  claim every turn in @behind { turn < @start }

internal fn Queue.new() -> Queue {
  claim every turn: Size { not result.has(turn) }

  Queue { ahead: Heap(), behind: [], start: 0 }
}

internal fn Queue.add(edit self, turn: Size) {
  claim every other: Size { @has(other) == (other == turn or (old self).has(other)) }

  @ahead.push(turn, (a, b) => a < b)
}

internal fn Queue.add_all(edit self, turns: [Size]) {
  claim every other: Size { @has(other) == (turns.has(other) or (old self).has(other)) }

  for turn in turns { @add(turn) }
}

// Takes out the first turn that's no earlier than `start`. A turn that was added twice comes twice.
internal fn Queue.pop_from(edit self, start: Size) -> Size? {
  claim terminates
  claim if result is some(first) {
    first >= start and (old self).has(first) and @size() < (old self).size()
  }

  claim every turn: Size {
    if (old self).has(turn) and turn >= start { result is some(first) and first <= turn }
  }

  claim every turn: Size { result == turn or @has(turn) == (old self).has(turn) }

  spec before = self
  if start < @start {
    while @behind.pop() is some(turn) {
      invariant is_heap(@ahead.items(), (a, b) => a < b)
        and @ahead.size + @behind.size == before.size()
      invariant every other: Size {
        (@ahead.items().has(other) or @behind.has(other)) == before.has(other)
      }

      @ahead.push(turn, (a, b) => a < b)
    }
  }

  @start = start
  while @ahead.pop((a, b) => a < b) is some(turn) {
    invariant every other: Size {
      (@ahead.items().has(other) or @behind.has(other)) == before.has(other)
    }

    decreases @ahead.size

    if turn >= start { return turn }
    @behind.push(turn)
  }

  none
}

// The claims above are written in these terms.

pub spec fn Queue.has(self, turn: Size) -> Bool { @ahead.items().has(turn) or @behind.has(turn) }

pub spec fn Queue.size(self) -> Int { @ahead.size + @behind.size }
