// Which exits are blocked, and for how much longer.
import ./roads { Road }

const block_seconds = 60

pub type Blocks { remaining: [Size; 4] = [0; 4] }
  // No block has more than a minute to run.
  claim every road: Road { @remaining[Int(road)] <= 60 }

pub fn Blocks.new() -> Blocks { Blocks {} }

pub fn Blocks.start(edit self, road: Road) { @remaining[Int(road)] = block_seconds }

// For how many of the coming seconds no car may leave by this road.
pub fn Blocks.seconds_left(self, road: Road) -> Size { @remaining[Int(road)] }

// Takes a second off every block, and returns the roads that are blocked during that second.
pub fn Blocks.pass_second(edit self) -> List<Road> {
  blocked = Road.all.filter(road => @seconds_left(road) > 0)
  for edit seconds in @remaining {
    if seconds > 0 { seconds -= 1 }
  }

  blocked
}
