// A state table with a state for each beginning of a key, so that a lookup takes one step for each
// byte, however many keys there are. It ignores the case of ASCII letters.

import ./limits { out_of_room }

// No step leads back to the first state, so as a step it means that there's no way on.
pub const root = 0

pub spec fn lowered(key: [u8]) -> [u8] { key.map(byte => byte.lower_ascii()) }

// Only the bytes that some key has get a column of their own, and the rest share column 0. A
// capital has the column of its small letter.
type Columns { of: [u16; 256], count: u16 }
  claim 1 <= @count <= 257
  claim every byte: u8 { @of[byte] < @count and @of[byte] == @of[byte.lower_ascii()] }
  claim every a: u8, b: u8 {
    if @of[a] == @of[b] and @of[a] != 0 { a.lower_ascii() == b.lower_ascii() }
  }

fn Columns.new(alphabet: [u8]) -> Columns {
  claim every byte in alphabet { result.of[byte] != 0 }

  var small = [u16(0); 256], count: u16 = 1
  for byte in 0..256 {
    invariant every a in 0..256 { small[a] < count }
    invariant every a in 0..256, b in 0..a { small[a] == 0 or small[a] != small[b] }

    if alphabet.any(used => used.lower_ascii() == byte) {
      small[byte] = count
      count += 1
    }
  }

  var of = [u16(0); 256]
  for byte in 0..256 { of[byte] = small[u8(byte).lower_ascii()] }

  Columns { of, count }
}

type Steps { columns: Columns, rows: u32, cells: List<u32> }
  claim @cells.size == @rows * @columns.count

spec fn Steps.at(self, state: Int, byte: u8) -> Int {
  opaque
  @cells.get(state * @columns.count + @columns.of[byte]) else root
}

fn Steps.new(columns: Columns) -> Steps {
  claim result.rows == 1 and result.columns == columns
  claim every byte: u8 { result.at(root, byte) == root }

  Steps { columns, rows: 1, cells: List.filled(columns.count, u32(root)) }
}

fn Steps.get(self, state: u32, byte: u8) -> u32 {
  proved require state < @rows
  claim result == @at(state, byte)

  @cells[Int(state) * @columns.count + @columns.of[byte]]
}

// Adds a state, and a step that leads to it.
fn Steps.add(edit self, from: u32, by: u8) {
  proved require from < @rows and @columns.of[by] != 0
  claim @rows == old @rows + 1 and @columns == old @columns
  claim every byte: u8 { @at(old @rows, byte) == root }
  claim every state in 0..old @rows, byte: u8 {
    @at(state, byte)
      == if state == from and byte.lower_ascii() == by.lower_ascii() {
        old @rows
      } else {
        (old self).at(state, byte)
      }
  }

  @cells[Int(from) * @columns.count + @columns.of[by]] = @rows
  @cells.grow_by(@columns.count, root)
  @rows = @rows.checked_add(1) else out_of_room()
}

pub type Trie {
  steps: Steps,
  // The bytes that lead to each state, in lower case.
  pub readonly paths: ProofOnly<List<List<u8>>>,
}
  claim @paths.size == @steps.rows > 0 and @paths[root].size == 0
  claim every a in 0..@paths.size, b in 0..@paths.size {
    if @paths[a] == @paths[b] { a == b }
  }
  claim every state in 0..@paths.size, byte: u8 {
    is_step(@paths, state, byte, @steps.at(state, byte))
  }

// Whether a byte should lead from one state to another.
pub spec fn is_step(paths: [List<u8>], from: Int, byte: u8, to: Int) -> Bool {
  require 0 <= from < paths.size

  longer = paths[from] + [byte.lower_ascii()]
  if to == root {
    every path in paths { not longer.is_prefix_of(path) }
  } else {
    0 < to < paths.size and paths[to] == longer
  }
}

pub spec fn Trie.accepts(self, byte: u8) -> Bool { @steps.columns.of[byte] != 0 }

// Takes all the bytes that the keys will have.
pub fn Trie.new(alphabet: [u8]) -> Trie {
  claim result.paths.size == 1
  claim every byte in alphabet { result.accepts(byte) }

  Trie { steps: Steps.new(Columns.new(alphabet)), paths: proof_only([[]]) }
}

pub fn Trie.size(self) -> u32 { @steps.rows }

pub fn Trie.step(self, state: u32, byte: u8) -> u32 {
  proved require state < @paths.size
  claim is_step(@paths, state, byte, result)

  @steps.get(state, byte)
}

// Returns the state that a key leads to, after adding any states that it lacks.
pub fn Trie.insert(edit self, key: [u8]) -> u32 {
  proved require every byte in key { @accepts(byte) }
  claim result < @paths.size and @paths[result] == lowered(key)
  claim (old @paths).is_prefix_of(@paths)
  claim every byte: u8 { @accepts(byte) == (old self).accepts(byte) }

  var state: u32 = root
  for byte in key { state = @step_or_add(state, byte) }

  state
}

fn Trie.step_or_add(edit self, state: u32, byte: u8) -> u32 {
  proved require state < @paths.size and @accepts(byte)
  claim result < @paths.size and @paths[result] == (old @paths)[state] + [byte.lower_ascii()]
  claim (old @paths).is_prefix_of(@paths) and @steps.columns == old @steps.columns

  next = @step(state, byte)
  if next != root { return next }
  @steps.add(state, byte)
  @paths = proof_only(@paths + [@paths[state] + [byte.lower_ascii()]])
  @steps.rows - 1
}
