// Records how a sort hands out its work. In a copy of the package, test/sharing.sh puts this module
// in the place of std's `parallel`, and has each run and each slice report to it.

// A first run to sort, a slice of a merge to fill, or a share of one of a drawing order's other
// steps. Each has its number of splats, except that tallying has its number of sections.
pub type Work = run(Int) | slice(Int) | tallying(Int) | examining(Int) | joining(Int) | writing(Int)

// A pass is one call of a parallel loop's closure, which is the least that a thread can be handed.
pub type Event = loop_begins | pass_begins | does(Work) | loop_ends

pub port Watch {
  note(event: Event)
}

pub data Recorder { events: List<Event> = [] }

pub Recorder is Watch {
  fn note(edit self, event: Event) { @events.push(event) }
}

pub fn report(work: Work) { Watch.note(:does(work)) }

// These stand in for std's. They run their passes in order, so what's recorded doesn't depend
// on the machine's cores or on how busy they are.
pub fn each_index(count: Int, pass: fn(Int)) {
  Watch.note(:loop_begins)
  for k in 0..count {
    Watch.note(:pass_begins)
    pass(k)
  }

  Watch.note(:loop_ends)
}

pub fn parts<T: Any>(edit items: [T], bounds: [Int], pass: fn(Int, edit [T])) {
  each_index(bounds.size - 1, k => pass(k, edit items[bounds[k]..bounds[k + 1]]))
}

pub fn map_parts<T: Any, U: Owned>(
  edit items: [T],
  bounds: [Int],
  pass: fn(Int, edit [T]) -> U,
) -> List<U> {
  var results = List<U>()
  parts(edit items, bounds, (k, edit part) => results.push(pass(k, edit part)))
  results
}
