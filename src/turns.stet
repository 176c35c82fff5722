// Shares bands of rows among the cores, and lets them take turns in the order of the bands.
import cores
import tasks

const turn_taken = tasks.Notify.new()

pub locked port Turns = Order { next_band, try_turn, totals }

// `ends` is how much has been placed in each file by the bands before `turn`.
pub type Order { started: Size = 0, turn: Size = 0, ends: List<Size> = [] }

pub fn Order.new() -> Order { Order {} }

fn Order.next_band(edit self) -> Size {
  @started += 1
  @started - 1
}

fn Order.try_turn(edit self, band: Size, sizes: [Size]) -> List<Size>? {
  if band != @turn { return none }
  @ends.grow_to(sizes.size, 0)
  places = copy @ends
  for at, size in sizes { @ends[at] += size }
  @turn += 1
  turn_taken.wake_all()
  places
}

fn Order.totals(self) -> List<Size> { @ends }

// Waits until every earlier band has called this, and returns the sums of the sizes that they gave.
// Returns none if the work was canceled, as it is when another band fails.
pub fn places(band: Size, sizes: [Size]) -> List<Size>? {
  var found: List<Size>? = none
  _ = turn_taken.wait_until(test: () => {
    found = Turns.try_turn(band, sizes)
    found is not none
  })

  found
}

// Calls `visit` for one band after another, until there are none left for any core.
inline fn take_bands<E>(count: Size, visit: fn(Size) fails E) {
  while not tasks.is_canceled() {
    band = Turns.next_band()
    if band >= count { return }
    visit(band)
  }
}

// Returns what `work` does for each band, in order. Each core has one scratch space for all of its
// bands. Provide `Turns` with a new `Order` for each call.
pub inline fn map_bands<S, R: Copy + Owned, E: Copy>(
  count: Size,
  new_scratch: concurrent fn() -> S,
  work: concurrent fn(edit S, Size) -> R fails E,
) -> List<R> {
  shares = cores.map(List.filled(min(cores.count(), count), 0), _ => {
    var scratch = new_scratch(), done = List<(Size, R)>()
    take_bands(count, band => done.push((band, work(edit scratch, band))))
    done
  })

  var all = List<(Size, R)>(), results = List<R>()
  for share in take shares { all.append(share) }
  all.sort_by_int(((band, _)) => band)
  for (_, answer) in take all { results.push(answer) }
  results
}

// Like `map_bands`, but with no answers.
pub inline fn each_band<S, E: Copy>(
  count: Size,
  new_scratch: concurrent fn() -> S,
  work: concurrent fn(edit S, Size) fails E,
) {
  cores.each(min(min(cores.count(), count), 256), _ => {
    var scratch = new_scratch()
    take_bands(count, band => work(edit scratch, band))
  })
}
