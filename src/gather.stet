// Gathers loose cells into parts.
part of grid

// Fills in the next part, breadth first, or returns false if no cell is loose. Each of its groups
// must then be either kept or settled.
//
// A part that's cut short is kept with no owner. Each of its clues smells one of its groups, so
// it's dropped if any of them changes.
pub fn Grid.gather(edit self, edit part: Part, edit budget: Budget) -> Bool {
  @follow_clues()
  if @is_half_gathered and not part.groups.any(group => @chances.sizes[group] > 0) {
    @forget_numbers(0)
    @is_half_gathered = false
  }

  if not replace(edit @is_half_gathered, false) {
    first = @next_loose_clue() else return false
    part.clear()
    @gathered.clear()
    @first_new = 0
    _ = @number_of(first)
  }

  while @gathered.get(part.needs.size) is some(next) {
    cell = @clues[next].cell
    for at in 0..@steps.size {
      index = cell + @steps[at]
      group = @chances.group_of[index]
      if group >= first_patch and @groups[group].owner is not none { @drop_part(group) }
      if @chances.group_of[index] != loose { continue }
      numbered = @gathered.size
      @place(index, cell, edit part, edit budget) catch over {
        @forget_numbers(numbered)
        @keep(part.groups, none)
        @is_half_gathered = true
        fail over
      }
    }

    part.needs.push(@clues[next].need)
    part.noses.push(cell)
    @first_new = part.patch_count()
  }

  for number in @gathered { @clues[number].number = none }
  true
}

fn Grid.forget_numbers(edit self, first: Int) {
  for number in @gathered[first..] { @clues[number].number = none }
  @gathered.truncate(first)
}

// Says whether there's any more to gather.
pub fn Grid.has_loose_cells(self) -> Bool { @chances.sizes[loose] > 0 or @is_half_gathered }

fn Grid.next_loose_clue(edit self) -> u32? {
  while @chances.group_of[try @seeds.last()] != loose { @seeds.pop() }
  if @find_noses(try @seeds.last()) == 0 { panic("a clue smells each loose cell") }
  u32(@noses[0])
}

inline fn Grid.number_of(edit self, clue: u32) -> Int {
  if @clues[clue].number is some(number) { return number }
  @clues[clue].number = @gathered.size
  @gathered.push(clue)
  @gathered.size - 1
}

// All the cells of a patch are found from the same clue.
inline fn Grid.place(edit self, index: Int, nose: Int, edit part: Part, edit budget: Budget) {
  count = @find_noses(index)
  for at in 0..count { @noses[at] = @number_of(u32(@noses[at])) }
  for patch in reverse @first_new..part.patch_count() {
    if part.clues_of.row(patch) != @noses[..count] { continue }
    part.sizes[patch] += 1
    @chances.move(index, part.groups[patch])
    return
  }

  budget.spend(link_bytes * count)
  group = @free_groups.pop() else u32(@groups.size)
  @groups.grow_to(group + 1, @groups[0])
  @chances.add_group(group)
  @groups[group] = Group { nose, next: group }
  @chances.move(index, group)
  part.add_patch(group, 1, @noses[..count])
}

// Keeps some gathered groups as a part, until something touches one. Its owner is then reported by
// `next_dropped`.
pub fn Grid.keep(edit self, groups: [u32], owner: u32?) {
  for at, group in groups {
    (@groups[group].next, @groups[group].owner) = (groups.get(at + 1) else groups[0], owner)
  }
}
