// Finds the declarations that could be why a run doesn't pass.
import ./article { Run }
import ./audit { Row }
import ./blend
import ./declarations { Declaration }
import ./reading { Reading }
import ./settings { Settings, Theme, ThemeColors }
import ./style { Layer }

// The likeliest comes first. There are none if the theme's own colors are all that shows.
pub fn suspects(row: Row, theme: Theme, settings: Settings) -> List<Declaration> {
  showing = showing_layers(row.run, settings.site.colors(theme))
  ratio = row.on(theme).exact
    else return sources(showing.filter(layer => layer.coat is :distortion | :color(:unreadable)))

  // A run that looks the same on both themes has one cause. It was written for a light page.
  tried_on = if row.light == row.dark { Theme.light } else { theme }
  var curing = List<Layer>(), helping = List<Layer>()
  for layer in showing {
    trial = Reading(without(row.run, layer.source.key()), tried_on, settings)
    if trial.status == :passes { curing.push(layer) }
    if trial.exact is some(changed) and changed > ratio { helping.push(layer) }
  }

  sources([curing, helping].first_where(layers => not layers.is_empty()) else showing)
}

// The text's color, and then the layers that aren't covered, from the nearest outward.
fn showing_layers(run: Run, colors: ThemeColors) -> List<Layer> {
  var showing = List<Layer>()
  if run.colors.last() is some(color) { showing.push(color) }

  effects = reading.effects(run.layers, colors)
  for index, layer in reverse run.layers {
    is_covered = layer.coat is :color(_) and blend.is_covered_by(effects[index + 1..])
    if not is_covered { showing.push(layer) }
  }

  showing
}

fn without(run: Run, key: Str) -> Run {
  Run {
    ..run,
    colors: run.colors.filter(layer => layer.source.key() != key),
    layers: run.layers.filter(layer => layer.source.key() != key),
  }
}

fn sources(layers: [Layer]) -> List<Declaration> { layers.map(layer => layer.source) }
