test "a queue gives the first position from any start, as a sorted list would" (
  steps: List<(Bool, u8)>,
) {
  var queue = Queue.new(), positions = List<Size>()
  for (is_added, number) in steps {
    position = Size(number % 16)
    if is_added {
      queue.add(position)
      positions = (positions + [position]).sorted()
    } else {
      first = positions.find_where(each => each >= position).map(at => positions.remove(at))
      expect queue.pop_from(position) == first
    }
  }
}
