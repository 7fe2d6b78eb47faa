type Offset = Int where 0 <= it <= 40
type Edit = add(Offset, Offset) | cut(Offset)

test "ranges are the runs of a plain list of flags" (edits: List<Edit>) {
  var ranges = Ranges.empty(), flags = List.filled(50, false)
  for change in edits {
    match change {
      :add(start, length) => {
        ranges.add(start, start + length % 9)
        flags[start..start + length % 9].fill(true)
      }
      :cut(size) => {
        ranges.cut(size)
        flags[size..].fill(false)
      }
    }

    var runs = List<(Int, Int)>(), start = 0
    for at, flag in flags {
      if flag { continue }
      if start < at { runs.push((start, at)) }
      start = at + 1
    }

    expect ranges.list() == runs
    expect ranges.total == flags.count(flag => flag)
  }
}
