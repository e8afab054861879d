// The order in which a delete does things, and the method that it has chosen for each cleanup.
import bytes { Bytes }
import ./cleanup { Method }
import ./costs { Costs }

pub type Phase =
  | marking   // saving the set of doomed rows, which queries still see
  | planning  // The rows have disappeared, and each cleanup is given a method.
  | cleaning
  | releasing  // making the doomed rows' slots free for new rows
  | finished
  | canceled  // It was ended while it was marking, so its rows never disappeared.

pub type Task {
  pub readonly costs: Costs,
  pub readonly method: Method,
  pub readonly pages_spent: Size = 0,
  pub readonly is_done: Bool = false,
}
  // Its method has the lowest estimated cost.
  claim @costs.of(@method) <= min(@costs.individual, min(@costs.sweep, @costs.rebuild))

pub Task is Bytes

// The first task is the table's, and then there's one for each index.
pub type Schedule {
  pub readonly phase: Phase = :marking,
  pub readonly index_count: Size,
  pub readonly tasks: List<Task> = [],
}
  claim if @phase is :marking | :planning { @tasks.size <= @index_count }
  claim if @phase is :cleaning | :releasing { @tasks.size == @index_count + 1 }

  // No slot is released until the table and every index have been cleaned.
  claim if @phase is :releasing { @tasks.all(task => task.is_done) }

  // Once the doomed rows have disappeared, they never come back.
  claim every method {
    if (old self).hides_rows() { @hides_rows() }
  }

  // A delete that has been canceled never goes on.
  claim every method {
    if old @phase is :canceled { @phase is :canceled }
  }

pub Schedule is Bytes

pub fn Schedule.new(index_count: Size) -> Schedule { Schedule { index_count } }

pub fn Schedule.hides_rows(self) -> Bool { @phase is not :marking | :canceled }

pub fn Schedule.cancel(edit self) {
  require @phase is :marking

  @phase = :canceled
}

pub fn Schedule.finish_marking(edit self, doomed_count: Size) {
  require @phase is :marking

  @phase = if doomed_count == 0 { :finished } else { :planning }
}

// Adds the next task.
pub fn Schedule.plan(edit self, costs: Costs) {
  require @phase is :planning

  @tasks.push(Task { costs, method: costs.cheapest() })
  if @tasks.size > @index_count { @phase = :cleaning }
}

// Individual removals and sweeps of indexes come before the table, since they may read their keys
// from its doomed rows. An index's rebuild reads only that index, so it can wait until after the
// table.
pub fn Schedule.next_task(self) -> Size? {
  require @phase is :cleaning

  claim if result is some(at) { at < @tasks.size and not @tasks[at].is_done }
  claim if result is none { @tasks.all(task => task.is_done) }

  // The table keeps its doomed rows for as long as an index needs them.
  claim if result == 0 {
    every at in 1..@tasks.size { @tasks[at].is_done or @tasks[at].method is :rebuild }
  }

  for at in 1..@tasks.size {
    if not @tasks[at].is_done and @tasks[at].method is not :rebuild { return at }
  }

  @tasks.find_where(task => not task.is_done)
}

pub fn Schedule.charge_task(edit self, at: Size, pages: Size) { @tasks[at].pages_spent += pages }

pub fn Schedule.finish_task(edit self, at: Size) {
  require @phase is :cleaning, at < @tasks.size

  @tasks[at].is_done = true
  if @tasks.all(task => task.is_done) { @phase = :releasing }
}

pub fn Schedule.finish_releasing(edit self) {
  require @phase is :releasing

  @phase = :finished
}

test "indexes that are rebuilt wait for the table, and the slots wait for everything" {
  var schedule = Schedule.new(3)
  schedule.finish_marking(1)
  schedule.plan(Costs { individual: 5, sweep: 5, rebuild: 9 })
  schedule.plan(Costs { individual: 9, sweep: 5, rebuild: 1 })
  schedule.plan(Costs { individual: 1, sweep: 5, rebuild: 9 })
  schedule.plan(Costs { individual: 9, sweep: 5, rebuild: 5 })
  expect schedule.tasks.map(task => task.method) == [:sweep, :rebuild, :individual, :sweep]
  for expected in [2, 3, 0, 1] {
    expect schedule.phase is :cleaning and schedule.next_task() == expected
    schedule.finish_task(expected)
  }

  expect schedule.phase is :releasing
}
