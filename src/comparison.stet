// The state of the page that compares layouts, and its keys. It lasts only while the page is open,
// and the flows can't be changed in that time, so its figures are never out of date.
import extra/term_ui as ui
import ./layouts { Shelf }
import ./study { Study }
import ./trials { Trials }

pub type Comparison { pub readonly trials: Trials }

pub type Request = stay | close

pub fn Comparison.new(experiment: Study) -> Comparison {
  claim result.trials.first_seed == experiment.seed and result.trials.flows == experiment.demand

  Comparison { trials: Trials(experiment.seed, experiment.demand) }
}

// An hour takes some hundredths of a second, so a key never has long to wait.
pub fn Comparison.work(edit self, shelf: Shelf) {
  layouts = shelf.layouts()
  if not @trials.are_done(layouts) and ui.every("trial", 1ms) { @trials.run_next(layouts) }
}

pub fn handle_keys() -> Request {
  if ui.is_pressed(:escape) or ui.is_pressed(:char('c')) { :close } else { :stay }
}
