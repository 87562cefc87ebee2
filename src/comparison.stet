// The state of the page that compares layouts, and its keys. It lasts only while the page is open,
// and the flows can't be changed in that time, so its figures are never out of date.
import extra/term_ui as ui
import ./drivers { Group, groups }
import ./entrances { Layout }
import ./layouts { Letter, Shelf }
import ./study { Study }
import ./trials { Trials }

pub type Comparison {
  pub readonly trials: Trials,
  // It's none if nothing is kept.
  pub readonly picked: Letter?,
  pub readonly row: Group = :everyone,
}
  // The seed and the flows stay as they were when the page opened.
  claim every method {
    @trials.first_seed == old @trials.first_seed and @trials.flows == old @trials.flows
  }

pub type Request = stay | close | put_on(Layout)

pub fn Comparison.new(experiment: Study, shelf: Shelf) -> Comparison {
  claim result.trials.first_seed == experiment.seed and result.trials.flows == experiment.demand

  Comparison { trials: Trials(experiment.seed, experiment.demand), picked: shelf.baseline }
}

pub fn Comparison.is_ready(self, shelf: Shelf) -> Bool { @trials.are_done(shelf.layouts()) }

pub fn Comparison.run_next_hour(edit self, shelf: Shelf) { @trials.run_next(shelf.layouts()) }

pub fn Comparison.handle_keys(edit self, edit shelf: Shelf) -> Request {
  if ui.is_pressed(:escape) or ui.is_pressed(:char('c')) { return :close }

  picked = @picked else return :stay
  if ui.is_pressed(:enter) { return :put_on(shelf.kept_layout(picked)) }
  if ui.is_pressed(:left) { @picked = beside(shelf.letters(), picked, -1) }
  if ui.is_pressed(:right) { @picked = beside(shelf.letters(), picked, 1) }
  if ui.is_pressed(:up) { @row = beside(groups, @row, -1) }
  if ui.is_pressed(:down) { @row = beside(groups, @row, 1) }
  if ui.is_pressed(:char('b')) { shelf.make_baseline(picked) }
  if ui.is_pressed(:char('x')) {
    shelf.forget(picked)
    @picked = shelf.baseline
  }

  :stay
}

// Picking stops at the ends.
fn beside<T: Equal + Copy>(all: [T], picked: T, step: Int) -> T {
  position = all.find(picked) else panic("what's picked is on the page")
  all.get(position + step) else picked
}
