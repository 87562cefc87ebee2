// The state of the page that compares layouts, and its keys. It lasts only while the page is open,
// and the flows can't be changed in that time, so its figures are never out of date.
import extra/term_ui as ui
import ./drivers { Group, groups }
import ./entrances { Layout }
import ./layouts { Letter, Shelf }
import ./study { Study }
import ./trials { Trials }

// An hour is run at each beat. With a shorter one, a key that's slow to read never gets its turn.
const beat = 5ms

pub type Comparison {
  pub readonly trials: Trials,
  // It's none if nothing is kept.
  pub readonly picked: Letter?,
  pub readonly row: Group = :everyone,
}
  // The seed and the flows stay as they were when the page opened.
  claim every method {
    @trials.first_seed == old @trials.first_seed and @trials.flows == old @trials.flows
  }

pub type Request = stay | close | put_on(Layout)

pub fn Comparison.new(experiment: Study, shelf: Shelf) -> Comparison {
  claim result.trials.first_seed == experiment.seed and result.trials.flows == experiment.demand

  Comparison { trials: Trials(experiment.seed, experiment.demand), picked: shelf.baseline }
}

// An hour takes some hundredths of a second, so a key never has long to wait.
pub fn Comparison.work(edit self, shelf: Shelf) {
  layouts = shelf.layouts()
  if not @trials.are_done(layouts) and ui.every("trial", beat) { @trials.run_next(layouts) }
}

pub fn Comparison.handle_keys(edit self, edit shelf: Shelf) -> Request {
  if ui.is_pressed(:escape) or ui.is_pressed(:char('c')) { return :close }

  picked = @picked else return :stay
  if ui.is_pressed(:enter) { return :put_on(shelf.kept_layout(picked)) }
  if ui.is_pressed(:left) { @picked = beside(shelf.letters(), picked, -1) }
  if ui.is_pressed(:right) { @picked = beside(shelf.letters(), picked, 1) }
  if ui.is_pressed(:up) { @row = beside(groups, @row, -1) }
  if ui.is_pressed(:down) { @row = beside(groups, @row, 1) }
  if ui.is_pressed(:char('b')) { shelf.make_baseline(picked) }
  if ui.is_pressed(:char('x')) {
    shelf.forget(picked)
    @picked = shelf.baseline
  }

  :stay
}

// Picking stops at the ends.
fn beside<T: Equal + Copy>(all: [T], picked: T, step: Int) -> T {
  position = all.find(picked) else panic("what's picked is on the page")
  all.get(position + step) else picked
}
