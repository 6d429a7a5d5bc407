// Confirms that a part has no layouts, for about the work that the engine took to find that.
//
// It takes the engine's plan, which only says what's quick, and shares none of its sweep. It keeps
// a plain count for each clue, and drops a state only for a reason that it has worked out itself.
import ../budget { Budget, cached_words, word_bytes }
import ../parts { Part }
import ../plan { Join }
import ../rows { Rows, transposed }
import ./states { States }

// A piece has `inside` of each clue's cells. Its `clues` are those that it has some of but not all,
// and a state says how many truffles each of them has there.
data Piece {
  patches: List<Int>,
  inside: List<Int>,
  clues: List<Int>,
  states: States,
  is_dead: List<Bool> = [],
}

// A state is dead if clue `more` has over `limit` more truffles in the piece than clue `less` does.
data Check { more: Int, less: Int, limit: Int }

// The lefts that agree on the clues that are `finished` form a chain, from `firsts` through
// `nexts`.
data Pairing {
  left: Piece,
  right: Piece,
  both: Piece,
  shared: List<Int>,
  finished: List<Int>,
  kinds: States,
  firsts: List<u32?> = [],
  nexts: List<u32?> = [],
  rights_done: Int = 0,
  next_left: u32? = none,
  stage: PairingStage = :sorting,
}

type PairingStage = sorting | pairing | looking_ahead(List<Check>)

pub type Recheck {
  clues: Clues,
  joins: List<Join>,
  joins_done: Int = 0,
  pieces: Map<Int, Piece> = Map(),  // These have been made, and not yet joined.
  is_taken: List<Bool>,
  stage: Stage = :reading_patches,
}

// The stages after the first are repeated for each join.
type Stage = reading_patches | opening | joining(Pairing)

// `counts` has the state that's being worked on, with a count for every clue, and `key` has it
// packed.
type Clues {
  part: Part,
  sizes: List<Int>,
  patches_of: Rows<Int>,
  bits: Int,
  counts: List<Int>,
  key: List<u64> = [],
}

// This is no more than the engine's, or it might keep far more states.
const many_states = 48

pub fn Recheck.new(take part: Part, take joins: List<Join>) -> Recheck {
  Recheck {
    is_taken: List.filled(part.patch_count(), false),
    clues: Clues {
      sizes: part.clue_sizes(),
      patches_of: transposed(part.clues_of, part.needs.size),
      bits: max(1, u64(part.needs.max() else 0).bit_width()),
      counts: List.filled(part.needs.size, 0),
      part,
    },
    joins,
  }
}

// Returns true if the part has no layouts.
pub fn Recheck.run(edit self, edit budget: Budget) -> Bool {
  loop {
    match edit @stage {
      :reading_patches => {
        for patch in 0..@is_taken.size {
          if @clues.of_patch(patch).states.size == 0 { return true }
        }

        @stage = :opening
      }
      :opening => {
        join = @joins.get(@joins_done) else return false
        (left, right) = (@take_piece(join.left), @take_piece(join.right))
        @stage = :joining(Pairing.new(@clues, left, right))
      }
      :joining(pairing) => {
        both = pairing.run(edit @clues, edit budget)
        if not both.is_dead.has(false) { return true }
        @pieces[@is_taken.size + @joins_done] = both
        (@joins_done, @stage) = (@joins_done + 1, :opening)
      }
    }
  }
}

// No patch can be counted twice, whatever the plan says.
fn Recheck.take_piece(edit self, number: Int) -> Piece {
  if number >= @is_taken.size {
    return @pieces.swap_remove(number) else panic("a plan is a tree")
  }

  if replace(edit @is_taken[number], true) { panic("a plan is a tree") }
  @clues.of_patch(number)
}

fn Clues.of_patch(edit self, patch: Int) -> Piece {
  (size, row) = (@part.sizes[patch], copy @part.clues_of.row(patch))
  var inside = List.filled(@sizes.size, 0)
  for clue in row { inside[clue] = size }
  var piece = @piece([patch], inside)
  for truffles in 0..=size {
    for clue in row { @counts[clue] = truffles }
    if not @allows(piece, row) { continue }
    @pack(piece.clues)
    _ = piece.states.add(@key)
  }

  piece.is_dead = List.filled(piece.states.size, false)
  piece
}

fn Clues.piece(self, take patches: List<Int>, take inside: List<Int>) -> Piece {
  clues = List.filled_by(inside.size, clue => clue).filter(clue => 0 < inside[clue] < @sizes[clue])
  Piece { patches, inside, states: States.new(@words_for(clues)), clues }
}

// Says whether each of these clues has no more than it needs, and can get the rest elsewhere.
inline fn Clues.allows(self, piece: Piece, clues: [Int]) -> Bool {
  clues.all(clue => 0 <= @part.needs[clue] - @counts[clue] <= @sizes[clue] - piece.inside[clue])
}

fn Clues.words_for(self, clues: [Int]) -> Size { clues.size / (64 / @bits) + 1 }

fn Clues.pack(edit self, clues: [Int]) {
  @key.clear()
  var word: u64 = 0, shift = 0
  for clue in clues {
    word |= u64(@counts[clue]) << shift
    shift += @bits
    if shift + @bits > 64 {
      @key.push(word)
      (word, shift) = (0, 0)
    }
  }

  @key.push(word)
}

// Adds one of a piece's states to the counts.
fn Clues.add(edit self, piece: Piece, state: Int) {
  (key, mask) = (piece.states.key(state), (u64(1) << @bits) - 1)
  var word = 0, shift = 0
  for clue in piece.clues {
    @counts[clue] += Int(key[word] >> shift & mask)
    shift += @bits
    if shift + @bits > 64 { (word, shift) = (word + 1, 0) }
  }
}

fn Clues.load(edit self, piece: Piece, state: Int) {
  @counts.fill(0)
  @add(piece, state)
}

fn Pairing.new(clues: Clues, take left: Piece, take right: Piece) -> Pairing {
  inside = List.filled_by(left.inside.size, clue => left.inside[clue] + right.inside[clue])
  shared = left.clues.filter(clue => right.inside[clue] > 0)
  finished = shared.filter(clue => inside[clue] == clues.sizes[clue])
  both = clues.piece(left.patches + right.patches, inside)
  Pairing { kinds: States.new(clues.words_for(finished)), left, right, both, shared, finished }
}

// Returns the piece that the two make together.
fn Pairing.run(edit self, edit clues: Clues, edit budget: Budget) -> Piece {
  if @stage is :sorting {
    @sort_lefts(edit clues, edit budget)
    @stage = :pairing
  }

  if @stage is :pairing {
    @pair_up(edit clues, edit budget)
    if @both.states.size < many_states {
      @both.is_dead.grow_to(@both.states.size, false)
    } else {
      @stage = :looking_ahead(clues.checks(@both))
    }
  }

  if @stage is :looking_ahead(checks) { @both.look_ahead(checks, edit clues, edit budget) }
  replace(edit @both, clues.piece([], []))
}

// This allows for four of a table's slots for each key.
const slots_bytes = 16

// Pays for a state's key and its slots, and twice as much again for waiting on a large table.
fn state_price(clues: Clues, piece: Piece) -> Size {
  words = clues.words_for(piece.clues)
  (slots_bytes + word_bytes * words) * if piece.states.size * words > cached_words { 3 } else { 1 }
}

fn Pairing.sort_lefts(edit self, edit clues: Clues, edit budget: Budget) {
  for state in @nexts.size..@left.states.size {
    budget.spend(state_price(clues, @left))
    @nexts.push(none)
    if @left.is_dead[state] { continue }
    clues.load(@left, state)
    clues.pack(@finished)
    kind = @kinds.add(clues.key)
    @firsts.grow_to(kind + 1, none)
    @nexts[state] = replace(edit @firsts[kind], u32(state))
  }
}

// Tries each right with the lefts that have just what it leaves the finished clues needing.
fn Pairing.pair_up(edit self, edit clues: Clues, edit budget: Budget) {
  loop {
    while @next_left is some(left) {
      budget.spend(state_price(clues, @both))
      @next_left = @nexts[left]
      clues.load(@left, left)
      clues.add(@right, @rights_done - 1)
      if not clues.allows(@both, @shared) { continue }
      clues.pack(@both.clues)
      _ = @both.states.add(clues.key)
    }

    if @rights_done == @right.states.size { return }
    budget.spend(state_price(clues, @right))
    @rights_done += 1
    if @right.is_dead[@rights_done - 1] { continue }
    clues.load(@right, @rights_done - 1)
    for clue in @finished {
      clues.counts[clue] = clues.part.needs[clue] - clues.counts[clue]
    }

    clues.pack(@finished)
    @next_left = @firsts.get(@kinds.add(clues.key)) else none
  }
}

// A check is only a subtraction, so this many take one unit of time.
const checks_per_unit = 4

fn Piece.look_ahead(edit self, checks: [Check], edit clues: Clues, edit budget: Budget) {
  for state in @is_dead.size..@states.size {
    clues.load(self, state)
    failed =
      checks.find_where(check => clues.counts[check.more] - clues.counts[check.less] > check.limit)
    budget.spend((failed else checks.size) / checks_per_unit)
    @is_dead.push(failed is not none)
  }
}

// What one clue still needs has to fit in the cells that only it smells, plus what the other still
// needs. That's all outside the piece.
fn Clues.checks(self, piece: Piece) -> List<Check> {
  var checks = List<Check>(), is_inside = List.filled(@part.patch_count(), false)
  for patch in piece.patches { is_inside[patch] = true }
  for clue in piece.clues {
    var overlaps = List.filled(@sizes.size, 0)
    for patch in @patches_of.row(clue) {
      if is_inside[patch] { continue }
      for other in @part.clues_of.row(patch) { overlaps[other] += @part.sizes[patch] }
    }

    for other, overlap in overlaps {
      if overlap == 0 or other == clue { continue }
      if @check(piece, clue, other, overlap) is some(check) { checks.push(check) }
      if piece.inside[other] == 0 and @check(piece, other, clue, overlap) is some(check) {
        checks.push(check)
      }
    }
  }

  checks
}

// Returns none if no state could fail it.
fn Clues.check(self, piece: Piece, less: Int, more: Int, overlap: Int) -> Check? {
  (needs, outside) = (@part.needs[..], @sizes[less] - piece.inside[less])
  limit = outside - overlap + needs[more] - needs[less]
  widest = min(needs[more], piece.inside[more]) - max(0, needs[less] - outside)
  if widest > limit { Check { more, less, limit } } else { none }
}
