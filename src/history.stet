// The recent lengths of the queues, for the graphs.
import ./roads { Road }

pub const sample_seconds = 15

// A sample takes one column, and this is more than a screen has.
const samples_kept = 1000

// Each road's longest queue in the sample's time, and whether the student changed anything in it.
pub type Sample { peaks: [Size; 4] = [0; 4], pub readonly has_change: Bool = false }

pub fn Sample.peak(self, road: Road) -> Size { @peaks[Int(road)] }

pub type History { finished: Deque<Sample> = Deque(), open: Sample = Sample {}, seconds: Size = 0 }

pub fn History.new() -> History { History {} }

pub fn History.record_second(edit self, queue: fn(Road) -> Size) {
  if @seconds == sample_seconds {
    @finished.push_back(replace(edit @open, Sample {}))
    @seconds = 0
    if @finished.size > samples_kept { _ = @finished.pop_front() }
  }

  for road in Road.all { @open.peaks[Int(road)] = max(@open.peak(road), queue(road)) }
  @seconds += 1
}

pub fn History.mark_change(edit self) { @open.has_change = true }

// At most `count` samples, oldest first. The last one is still being taken.
pub fn History.latest(self, count: Size) -> List<Sample> {
  total = @finished.size + 1
  first = max(total - count, 0)
  List.filled_by(total - first, index => @finished.get(first + index) else @open)
}

test "a sample holds its longest queue, and the oldest ones are dropped" {
  var past = History()
  for second in 0..31 {
    past.record_second(road => if road is :east { 40 - second } else { 0 })
  }

  past.mark_change()
  expect past.latest(9).map(sample => sample.peak(:east)) == [40, 25, 10]
  expect past.latest(2).map(sample => sample.has_change) == [false, true]

  for _ in 0..20_000 { past.record_second(_ => 1) }
  expect past.latest(2000).map(sample => sample.peak(:east)) == List.filled(1001, 1)
}
