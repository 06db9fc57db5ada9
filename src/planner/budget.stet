// How much work a search may do before it gives up.
part of planner

// A step is about the work of looking for one name in one file. The limit is in steps and not in
// time, so that one catalog always gives one answer. A page of 25 boards may use it 25 times.
const max_steps = 5_000_000

// What else counts, in steps: asking the store about a label, reading an overlay from it, copying a
// line, and keeping an overlay in a set or a sorted list.
const store_steps = 30
const read_steps = 100
const copy_steps = 4
const keep_steps = 40

type GaveUp {}

// Each piece of work is paid for first, at the most that it could cost.
fn Search.spend(edit self, steps: Int) {
  if steps > @steps_left { fail GaveUp {} }
  @steps_left -= steps
}
