// Cleans the table or an index in one pass over its leaves, in order: a sweep or a rebuild.
//
// It works in rounds. Each decides what's to become of as many leaves as the allowance covers at
// worst, and then the cores prune them side by side.
import cores
import ./allowance { has_whole_step }
import ./bitmap { Bitmap }
import ./block
import ./bucket { is_between }
import ./estimates { is_worth_sorting }
import ./filter { Filter }
import ./layout { Layout }
import ./leaf { Leaf, Packer }
import ./lookup { is_home, is_in_reach }
import ./page_file { PageFile, Pager }
import ./rows { Row }
import ./scope { Scope }
import ./search { leaves_with }
import ./segment { Segment, each_page, have_same_rows, table_run }
import ./space { SharedSpace }
import ./visit { Position, Visit, cost_to_begin, cost_to_end, has_cleaned, is_cleaned }

part pass_fates

pub data Pass { run: Size, is_rebuild: Bool, filter: read Filter, layout: read Layout }

// Works while the pager has room, and returns true once the run is clean in every segment.
pub fn Pass.advance(
  self,
  edit segments: [Segment],
  edit position: Position,
  edit pager: Pager,
) -> Bool {
  claim have_same_rows(old segments, segments)
  claim if succeeds { has_cleaned(segments, old position, position, @run, result) }
  claim if succeeds and has_whole_step(old pager, old segments) { result or has_made_headway() }

  while position.find_work(segments) {
    invariant has_cleaned(segments, old position, position, @run, false)
    invariant if has_whole_step(old pager, old segments) {
      has_whole_step(pager, segments) or has_made_headway()
    }

    // The last of the allowance isn't worth a round.
    if not pager.has_room(pager.meter.allowance / 8) { return false }
    round = @plan_round(segments, edit position, edit pager)
    if round.stops.is_empty() { return false }
    @run_round(round, edit segments, edit position, edit pager)
  }

  true
}

// Whether it has finished with a segment, or dealt with at least one more of a segment's leaves.
pub spec fn has_made_headway() -> Bool {
  Visit.end(is_complete: true) returned _
    or any Pass.run_round(_, round) returned _ { round.has_a_leaf() }
}

// A round's visit to a segment. The visit has the leaves that are clean so far.
data Stop { visit: Visit, later_leaves: List<Leaf> }

data Job { stop: Size, leaves: List<Leaf>, fates: List<Fate> }

data Round { stops: List<Stop> = [], jobs: List<Job> = [] }

spec fn Round.has_a_leaf(self) -> Bool {
  any job in @jobs { job.leaves.size > 0 }
}

spec fn Round.makes_headway(self) -> Bool {
  @stops.size > 0 and (@stops[0].later_leaves.is_empty() or @has_a_leaf())
}

spec fn Stop.completes(self, number: Int, run: Size) -> Bool {
  @visit.segment == number and @visit.run == run and @later_leaves.is_empty()
}

spec fn Round.will_clean(
  self,
  segments: [Segment],
  from: Position,
  to: Position,
  run: Size,
) -> Bool {
  from.segment <= to.segment and every number in from.segment..to.segment {
    segments.get(number)?.doomed_count == 0 or any stop in @stops { stop.completes(number, run) }
  }
}

// These bound the memory that a job and a round take.
const pages_per_job = 32
const pages_per_round = 2000

fn Pass.plan_round(self, segments: [Segment], edit position: Position, edit pager: Pager) -> Round {
  claim if succeeds { result.will_clean(segments, old position, position, @run) }

  spec can_begin = has_whole_step(old pager, segments)
    and segments.get(old position.segment) is some(it)
    and it.doomed_count > 0
  claim if succeeds and can_begin { result.makes_headway() }

  var round = Round {}, reserved = 0
  while reserved < pages_per_round and position.find_work(segments) {
    invariant if can_begin {
      round.makes_headway()
        or (round.stops.is_empty()
          and reserved == 0
          and position == old position
          and has_whole_step(pager, segments))
    }

    segment = segments[position.segment]
    least = reserved + cost_to_prune(segment, 1)
    if not pager.has_room(cost_to_begin(segment) + least) { break }
    var visit = Visit.begin(segments, position.segment, @run, edit pager)
    fates = @fates(segment, visit, pager.meter.room() - least, edit pager)

    var end = position.next, job_start = end, pruned = 0
    while end < fates.size {
      invariant position.next <= job_start <= end and 0 <= pruned <= end - position.next

      is_pruned = fates[end] is :prune
      if is_pruned and not pager.has_room(reserved + cost_to_prune(segment, pruned + 1)) { break }
      if is_pruned and pruned > 0 and pruned % pages_per_job == 0 {
        round.add_job(visit.leaves[job_start..end], fates[job_start..end])
        job_start = end
      }

      pruned += Int(is_pruned)
      end += 1
    }

    round.add_job(visit.leaves[job_start..end], fates[job_start..end])
    reserved += cost_to_prune(segment, pruned)
    later_leaves = visit.leaves.split_off(end)
    visit.leaves.truncate(position.next)
    round.stops.push(Stop { visit, later_leaves })
    if end < fates.size { break }
    position = Position { segment: position.segment + 1 }
  }

  round
}

// Pruning never makes more leaves than it reads.
fn cost_to_prune(segment: Segment, leaves: Int) -> Int { 2 * leaves + cost_to_end(segment, leaves) }

fn Round.add_job(edit self, leaves: [Leaf], fates: [Fate]) {
  @jobs.push(Job { stop: @stops.size, leaves, fates })
}

// What has become of a job's leaves, and how many of them are new.
data Pruned { leaves: List<Leaf>, written: Size }

fn Pass.run_round(
  self,
  take round: Round,
  edit segments: [Segment],
  edit position: Position,
  edit pager: Pager,
) {
  claim have_same_rows(old segments, segments) and position.segment == old position.segment
  claim if succeeds {
    every stop in round.stops {
      not stop.later_leaves.is_empty() or is_cleaned(stop.visit.segment, stop.visit.run)
    }
  }

  pager.meter.spend(round.jobs.sum(job => job.fates.count(it => it is :prune)))
  results = with SharedSpace = copy pager.space {
    pruned =
      cores.map(round.jobs, job => @prune(job, round.stops[job.stop].visit.doomed, pager.file))
    pager.space = SharedSpace.current()
    pruned
  }

  for at, pruned in take results {
    pager.meter.spend(pruned.written)
    round.stops[round.jobs[at].stop].visit.leaves.append(take pruned.leaves)
  }

  for stop in take round.stops {
    invariant have_same_rows(old segments, segments)

    var visit = take stop.visit
    is_complete = stop.later_leaves.is_empty()
    if not is_complete { position.next = visit.leaves.size }
    visit.leaves.append(take stop.later_leaves)
    visit.end(is_complete, edit segments, edit pager)
  }
}

fn Pass.prune(self, job: Job, doomed: Bitmap, file: PageFile) -> Pruned {
  var packer = Packer { page_size: file.page_size }, to_read = List<Leaf>()
  for at, old in job.leaves {
    if job.fates[at] is :prune { to_read.push(old) }
  }

  // How many leaves each one that's read adds to the packer, or none if it can stay as it is.
  var added = Deque<Int?>()
  packer.reserve(to_read.size)
  each_page(file, to_read, (old, page) => {
    before = packer.leaves.size
    leaf.each_cell(page, cell => if @run == table_run {
      block.prune(@layout.columns, cell, doomed.bits_from(block.first_slot(cell)), edit packer)
    } else {
      bucket.prune(cell, doomed, edit packer)
    })

    count = packer.leaves.size - before
    is_unchanged = not @is_rebuild and count > 0 and packer.last_leaf().entries == old.entries
    if not @is_rebuild { packer.end_leaf() }
    if is_unchanged { packer.drop_last_leaf() }
    added.push_back(if is_unchanged { none } else { count })
  })

  fresh = packer.write(file, count => SharedSpace.allocate(count))
  var leaves = List<Leaf>(), old_pages = List<Size>(), next = 0
  for at, old in job.leaves {
    replacements: Int? = match job.fates[at] {
      :keep => none
      :drop => 0
      :prune => added.pop_front() else panic("each leaf to prune has been read")
    }

    if replacements is some(count) {
      old_pages.push(old.page)
      leaves.extend(fresh[next..next + count])
      next += count
    } else {
      leaves.push(old)
    }
  }

  SharedSpace.release_all(old_pages)
  Pruned { leaves, written: fresh.size }
}
