// How much work a search may do before it gives up.
part of planner

// A step is about the work of looking for one name in one file. The limit is in steps and not in
// time, so that one catalog always gives one answer. A page of 25 boards may use it 25 times.
const max_steps = 5_000_000

// What other work counts as, in steps.
const count_steps = 30  // asking the store how many overlays declare a label
const read_steps = 100  // reading an overlay from the store
const copy_steps = 4    // copying a line
const keep_steps = 40   // keeping an overlay in a set or a sorted list

type Budget { steps_left: Size }

type GaveUp {}

// Each piece of work is paid for first, at the most that it could cost.
fn Budget.spend(edit self, steps: Int) {
  if steps > @steps_left { fail GaveUp {} }
  @steps_left -= steps
}
