// A graph of each entrance's queue. They share one scale, so that a starved entrance stands out.
import extra/term_ui as ui
import extra/tui { Color, Frame, Style }
import ./entrances { Entrance }
import ./history { Sample, sample_seconds }
import ./junction { Junction }
import ./palette
import ./roads { Lane, Road }
import ./study { Study }
import ./wording

const label_columns = 11

// A few cars shouldn't look like a jam.
const least_scale = 10

const eighths = ["▁", "▂", "▃", "▄", "▅", "▆", "▇", "█"]

pub fn show(experiment: Study, selected: Road) {
  ui.with_size((columns, rows) => {
    width = max(columns - label_columns, 0)
    samples = experiment.history.latest(width)
    longest = samples.flat_map(sample => Road.all.map(road => sample.peak(road))).max() else 0
    scale = max(longest, least_scale)
    ui.row(() => {
      ui.label("Queues", style: palette.heading, width: :fixed(label_columns))
      ui.label(
        "0-{wording.compact(scale)} cars, {width * sample_seconds / 60} minutes",
        style: palette.muted,
      )
    })

    for road in Road.all {
      ui.row(height: :fixed(max((rows - 2) / 4, 1)), () => {
        label(experiment.junction, road, road == selected)
        peaks = samples.map(sample => sample.peak(road))
        ui.canvas((edit frame) => draw_bars(edit frame, peaks, scale, palette.of_road(road)))
      })
    }

    ui.label(change_marks(samples), style: palette.key, align: :right)
  })
}

// Unlike `ui.sparkline`, this has a baseline and rounds up, so a short queue still shows beside a
// very long one.
fn draw_bars(edit frame: Frame, peaks: [Size], scale: Size, color: Color) {
  bottom = frame.rows - 1
  frame.put(0, bottom, "_".repeat(frame.columns), palette.muted)
  for index, peak in peaks {
    column = frame.columns - peaks.size + index
    height = (peak * frame.rows * 8).ceil_div(scale)
    for level in 0..height.ceil_div(8) {
      frame.put(column, bottom - level, eighths[min(height - 8 * level, 8) - 1], Style { color })
    }
  }
}

fn label(site: Junction, road: Road, is_selected: Bool) {
  ui.column(width: :fixed(label_columns), () => {
    style = Style { color: palette.of_road(road), reverse: is_selected }
    queue = wording.compact(site.queue(road))
    ui.spacer()
    ui.label("{road.title.pad_end(5)}{queue.pad_start(5)}", style, width: :fit)
    ui.label(summary(site.entrance(road)), style: palette.muted)
  })
}

// The arrows as a driver sees them. On the map, a queue hides them.
fn summary(entrance: Entrance) -> Text {
  var text =
    Lane.all.map(lane => entrance.arrows(lane).map(turn => turn.arrow).join("")).join("│") + " "
  if entrance.has_bypass { text.add("b") }
  if entrance.has_signal() { text.add("s") }
  text
}

fn change_marks(samples: [Sample]) -> Text {
  samples.map(sample => if sample.has_change { "▲" } else { " " }).join("")
}
