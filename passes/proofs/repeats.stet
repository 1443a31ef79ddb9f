// Why the last copies are enough.

part of repeats

spec fn is_ascending(positions: [Size]) -> Bool {
  every later in 0..positions.size {
    every earlier in 0..later { positions[earlier] < positions[later] }
  }
}

// Where nothing is left out, each item stays in its place.
proof fn all_are_kept(positions: [Size], size: Size) {
  require is_ascending(positions), every at in positions { at < size }
  claim if every at in 0..size { positions.has(at) } {
    positions.size == size and every index, at in positions { at == index }
  }

  if size > 0 and positions.has(size - 1) {
    all_are_kept(positions[..positions.size - 1], size - 1)
  }
}
