// What's claimed of lists of positions, by which modules refer to payments and documents.

// The positions are in order, and none is there twice.
pub spec fn is_rising(positions: [Size]) -> Bool {
  every j in 0..positions.size {
    every i in 0..j { positions[i] < positions[j] }
  }
}
