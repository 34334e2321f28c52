// The sums that some lengths can add up to, and how each was first reached. They're kept in
// layers, whose meaning is up to the caller. Most of the planner's time is spent here.
import ./units { Length }

// Takes the sums in one layer to another, and adds the length with this index, if there is one.
pub data Move { from: Size, to: Size, index: Size? = none, length: Size = 0 }

// Bit n + 64 of `reached` is set once the layer has the sum n, so that a shift can always read
// the word below. The bits for sums that don't fit start out set, so they're never new.
type Layer { reached: List<u64>, lowest: Int, highest: Int = 0 }

// The sums that a move was the first to reach, in one word of its layer.
type Gain { move_id: u32, word: u32, bits: u64 }

pub type Sums {
  room: Length,
  layers: List<Layer>,
  moves: List<Move> = [],
  gains: List<Gain> = [],  // The oldest come first.
  fresh: List<u64>,        // Scratch space for `extend`.
}

fn word_of(sum: Int) -> Int { sum / 64 + 1 }

// Layer 0 starts with the sum 0, and the others with nothing.
pub fn Sums.new(room: Length, layers: Size) -> Sums {
  empty = Layer(room)
  var sums = Sums { room, layers: List.filled(layers, empty), fresh: empty.reached }
  sums.layers[0].add(word_of(0), bits: 1)
  sums
}

// Empties a layer. The sums that it has already passed on can still be traced.
pub fn Sums.clear(edit self, layer: Size) { @layers[layer] = Layer(@room) }

// Takes the sum 0 out of a layer.
pub fn Sums.drop_zero(edit self, layer: Size) { @layers[layer].reached[word_of(0)] &= ~u64(1) }

// This is 0 for an empty layer.
pub fn Sums.highest(self, layer: Size) -> Int { @layers[layer].highest }

// Adds the sums that a move makes. Returns whether any were new to their layer.
pub fn Sums.extend(edit self, move: Move) -> ignorable Bool {
  source = @layers[move.from]
  if source.lowest + move.length > @room { return false }

  first = word_of(source.lowest + move.length)
  end = word_of(min(source.highest + move.length, @room)) + 1
  shifted = source.reached[first - move.length / 64 - 1..end - move.length / 64]
  edit fresh = @fresh[first..end]
  if not find_fresh(shifted, move.length % 64, @layers[move.to].reached[first..end], edit fresh) {
    return false
  }

  edit target = @layers[move.to]
  var at = 0
  while at < fresh.size {
    if fresh[at] == 0 { at += find_nonzero(fresh[at..]) else break }
    target.add(first + at, fresh[at])
    @gains.push(Gain { move_id: u32(@moves.size), word: u32(first + at), bits: fresh[at] })
    at += 1
  }

  @moves.push(move)
  true
}

// Returns the indexes of the lengths that make a layer's highest sum, in the order of their
// moves.
pub fn Sums.trace(self, last_layer: Size) -> List<Size> {
  var chosen = List<Size>(), layer = last_layer, sum = @highest(last_layer)
  for gain in reverse @gains {
    if Int(gain.word) != word_of(sum) or ((gain.bits >> (sum % 64)) & 1) == 0 { continue }
    move = @moves[Int(gain.move_id)]
    if move.to != layer { continue }

    if move.index is some(index) { chosen.push(index) }
    sum -= move.length
    layer = move.from
  }

  chosen.reversed()
}

fn Layer.new(room: Length) -> Layer {
  var reached = List.filled(word_of(room) + 1, u64(0))
  reached[word_of(room)] = ~u64(1) <<% (room % 64)
  Layer { reached, lowest: room + 1 }
}

fn Layer.add(edit self, word: Int, bits: u64) {
  base = 64 * (word - 1)
  @reached[word] |= bits
  @lowest = min(@lowest, base + bits.trailing_zeros())
  @highest = max(@highest, base + 63 - bits.leading_zeros())
}

type Shift = Int where 0 <= it < 64

// Shifts `source` up, drops its first word, and writes the bits that `known` lacks to `fresh`.
// Returns whether there were any.
simd fn find_fresh(source: [u64], shift: Shift, known: [u64], edit fresh: [u64]) -> Bool {
  require source.size == fresh.size + 1, known.size == fresh.size

  var found: u64 = 0
  for i in 0..fresh.size {
    bits = ((source[i + 1] <<% shift) | ((source[i] >> 1) >> (63 - shift))) & ~known[i]
    fresh[i] = bits
    found |= bits
  }

  found != 0
}

simd fn find_nonzero(words: [u64]) -> Int? {
  for i, word in words {
    if word != 0 { return i }
  }

  none
}
