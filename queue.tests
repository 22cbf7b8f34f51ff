test "a queue gives the first turn from any start, as a sorted list would" (
  steps: List<(Bool, u8)>,
) {
  var queue = Queue.new(), turns = List<Size>()
  for (is_added, number) in steps {
    turn = Size(number % 16)
    if is_added {
      queue.add(turn)
      turns = (turns + [turn]).sorted()
    } else {
      first = turns.find_where(each => each >= turn).map(at => turns.remove(at))
      expect queue.pop_from(turn) == first
    }
  }
}
