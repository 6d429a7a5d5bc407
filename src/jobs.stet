// Counts the parts that have been gathered. With no slices it takes them one at a time, and with
// slices they take turns.
part of engine

// A part that's still being simplified or counted. The grid keeps it as it does any other, so a dig
// drops it just if it touches it. `spent` is its work in side turns.
data Job { owner: u32, task: Task, counter: Box<Counter>? = none, spent: Int = 0 }

// A piece of a simplified part has that as its `source`.
type Task =
  | simplifying(Box<Simplifier>)
  | counting(part: Part, is_chain: Bool, source: Frozen<Simplifier>?)

// A job's owner is its first group plus this, which no place in `parts` reaches.
const first_job: u32 = 1 << 31

// A side turn has this much work, and follows a main turn with several times as much.
const side_turn = 16_000
const main_share = 5

fn Engine.count_parts(edit self, edit budget: Budget) {
  loop {
    // With no dig, the report has to be for the first part that clashes.
    if @clash is not none and (@jobs.is_empty() or @has_digs) { fail Impossible {} }
    if @jobs.is_empty() or @must_gather {
      if not @gather(edit budget) { @must_gather = false }
      if @jobs.is_empty() { return }
    } else if budget.is_sliced {
      @take_turn(edit budget)
    } else {
      @work_on(@jobs.size - 1, edit budget)
    }
  }
}

// The job that `solve` would do first has most of the turns, since that would stop there if it
// clashed. So little is wasted on the others, but a quick one needn't wait for it.
fn Engine.take_turn(edit self, edit budget: Budget) {
  if @lead < main_share * side_turn {
    first = @jobs.size - 1
    @lead += budget.lend_slice(main_share * side_turn, (edit turn) => @work_on(first, edit turn))
    return
  }

  others = @jobs[..@jobs.size - 1]
  next = others.find_last_where(job => job.spent < side_turn)
  if next is none and @clash is none and @grid.has_loose_cells() {
    @lead -= main_share * budget.lend_slice(side_turn, (edit turn) => { _ = @gather(edit turn) })
    return @free_dropped()
  }

  at = next else others.find_min_by(job => job.spent) else {
    @lead = 0
    return
  }

  owner = @jobs[at].owner
  used = budget.lend_slice(side_turn, (edit turn) => @work_on(at, edit turn))
  if edit @jobs.get(at) is some(job) and job.owner == owner { job.spent += used }
  @lead -= main_share * used
}

// Adds a job for the next part, or returns false if no cell is loose.
fn Engine.gather(edit self, edit budget: Budget) -> Bool {
  is_found = @grid.gather(edit @gathered, edit budget)
  @free_dropped()
  if not is_found { return false }
  part = replace(edit @gathered, @spare_part.take() else Part {})
  owner = @keep_for_job(part)
  task: Task = if plan.suits_chain(part) {
    :counting(part, true, none)
  } else {
    :simplifying(Box.of(Simplifier.new(part)))
  }

  @jobs.insert(0, Job { owner, task })
  true
}

fn Engine.keep_for_job(edit self, part: Part) -> u32 {
  @grid.keep(part.groups, first_job + part.groups[0])
  first_job + part.groups[0]
}

fn Engine.work_on(edit self, at: Int, edit budget: Budget) {
  if @jobs[at].task is :simplifying(_) {
    @simplify(at, edit budget)
  } else {
    @count(at, edit budget)
  }
}

// The jobs that `solve` would do after this one no longer matter.
fn Engine.note_clash(edit self, at: Int) {
  job = @jobs[at]
  (part, swept): (Part, Swept?) = match job.task {
    :simplifying(simplifier) => (simplifier.part(), none)
    :counting(piece, _, source) => {
      counter = job.counter else panic("a job that fails keeps its counter")
      if source is some(simplifier) and not simplifier.has_clues_of(piece) {
        panic("each piece has the simplified clues")
      }

      (source?.part() else piece, Swept { piece, joins: counter.joins })
    }
  }

  @clash = Clash { noses: part.noses.map(nose => @grid.chances.frame.cell_at(nose)), part, swept }
  @jobs.remove_range(0, at + 1)
}

// Replaces the job with one for each of its pieces.
fn Engine.simplify(edit self, at: Int, edit budget: Budget) {
  :simplifying(running) = edit @jobs[at].task else panic("the job is at this stage")
  simplified = running.run(edit budget) catch Impossible(_) { return @note_clash(at) }
  :simplifying(done) = take @jobs.remove(at).task else panic("the job is at this stage")
  source = Frozen.of(take done.value)
  for patch in simplified.empty { @grid.settle_group(source.part().groups[patch], false) }
  for patch in simplified.full { @grid.settle_group(source.part().groups[patch], true) }
  var pieces = List<Job>()
  for piece in take simplified.parts {
    (owner, is_chain) = (@keep_for_job(piece), plan.suits_chain(piece))
    pieces.push(Job { owner, task: :counting(piece, is_chain, source) })
  }

  pieces.reverse()
  @jobs.replace_range(at, at, pieces)
}

fn Engine.count(edit self, at: Int, edit budget: Budget) {
  if @free.is_empty() {
    @free.push(u32(@parts.size))
    @parts.push(Counted {})
  }

  place = @free[@free.size - 1]
  edit job = @jobs[at]
  :counting(part, is_chain, _) = job.task else panic("the job is at this stage")
  if not has_sizes_of(@grid.chances, part) { panic("each cell is in just one group") }
  @counter.lend(edit job.counter, (edit counter) => {
    counter.count(part, is_chain, edit @parts[place], edit budget)
    for (group, is_full) in counter.sure { @grid.settle_group(group, is_full) }
  }) catch Impossible(_) {
    return @note_clash(at)
  }

  if take @jobs.remove(at).task is :counting(done, _, _) { @spare_part = done }
  if @parts[place].groups.is_empty() { return }
  @free.pop()
  @keep(place)
}

fn has_sizes_of(found: Chances, part: Part) -> Bool {
  every patch, group in part.groups { found.sizes[group] == part.sizes[patch] }
}
