// Retraces how a run's background was reached, one layer at a time.
import ./article { Run }
import ./blend { Effect }
import ./declarations { Declaration }
import ./paint { Rgb }
import ./reading
import ./settings { Site, Theme }

// `so_far` is the background once this layer has been painted.
pub data Step { source: Declaration, effect: Effect, so_far: Rgb?, is_covered: Bool }

pub fn steps(run: Run, theme: Theme, site: Site) -> List<Step> {
  claim result.size == run.layers.size
  claim every i, step in result { identical(step.source, run.layers[i].source) }

  // The trace ends in the background that the run is judged on.
  claim if result.last() is some(step) {
    identical(step.so_far, reading.behind(run, theme, site).seen())
  }

  page = Rgb(site.colors(theme).page)
  effects = reading.effects(run.layers, theme, site)
  List.filled_by(effects.size, index => Step {
    source: run.layers[index].source,
    effect: effects[index],
    so_far: blend.flatten(page, effects[..index + 1]).seen(),
    is_covered: effects[index] is :fill(_) | :picture and blend.is_covered_by(effects[index + 1..]),
  })
}

pub fn Step.summary(self) -> Text {
  if @is_covered { return "covered" }

  match @effect {
    :fill(fill) if fill.is_opaque() => "solid"
    :fill(fill) => "{percent(fill.alpha)}% tint"
    :fade(opacity) => "fades to {percent(opacity)}%"
    :picture | :distortion => "can't be read"
  }
}

fn percent(share: F64) -> Int { (share * 100.0).round().to_int_clamped(0, 99) }
