// A road's queue beyond the map. It has a single lane, and can be of any length.
import ./drivers { Driver, Nerve }

// `since` is the second in which the driver came.
pub data Waiting { driver: Driver, since: Size }

pub type Backlog {
  pub readonly queue: Deque<Waiting> = Deque(),
  // How many have each nerve, so that a long queue takes no longer to count.
  by_nerve: [Size; 3] = [0; 3],
}
  claim every nerve: Nerve {
    @by_nerve[Int(nerve)] == @queue.count(waiting => waiting.driver.nerve == nerve)
  }
  claim @by_nerve.sum() == @queue.size

pub fn Backlog.new() -> Backlog { Backlog {} }

pub fn Backlog.with_nerve(self, nerve: Nerve) -> Size { @by_nerve[Int(nerve)] }

pub fn Backlog.join(edit self, driver: Driver, now: Size) {
  @queue.push_back(Waiting { driver, since: now })
  @by_nerve[Int(driver.nerve)] += 1
}

pub fn Backlog.remove_first(edit self) {
  first = @queue.pop_front() else panic("only a driver who's waiting is let onto the map")
  @by_nerve[Int(first.driver.nerve)] -= 1
}
