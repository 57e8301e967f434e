// Finds the declarations that could be why a run doesn't pass.
import ./article { Run }
import ./audit { Entry }
import ./blend
import ./reading { Reading }
import ./settings { Settings, Site, Theme }
import ./style { Coat, Layer }

// What leaving a declaration out does for a run, from the least good to the most.
pub type Relief = no_help | helps | cures

// The nearest to the text comes first. There are none if the theme's own colors are all that shows.
pub fn suspects(entry: Entry, theme: Theme, settings: Settings) -> List<Layer> {
  claim every layer in result { is_suspect(layer, entry, theme, settings) }
  claim every layer: Layer {
    if is_suspect(layer, entry, theme, settings) {
      any found in result { identical(found, layer) }
    }
  }

  showing = showing_layers(entry.run, theme, settings.site)
  if entry.on(theme).status == :unknown {
    return showing.filter(layer => layer.coat.on(theme) is :distortion | :color(:unreadable))
  }

  trials = showing.map(layer => (layer, Int(relief(layer, entry, theme, settings))))
  best = trials.map(trial => trial.1).max()
  prove every layer in showing {
    best is some(most) and Int(relief(layer, entry, theme, settings)) <= most
  }

  trials.filter(trial => trial.1 == best).map(trial => trial.0)
}

// A suspect shows. It can't be evaluated if the run is unknown, and otherwise no other that shows
// would do more good by being left out.
pub spec fn is_suspect(layer: Layer, entry: Entry, theme: Theme, settings: Settings) -> Bool {
  if not shows(layer, entry.run, theme) { return false }
  if entry.on(theme).status == :unknown {
    return layer.coat.on(theme) is :distortion | :color(:unreadable)
  }

  every other: Layer {
    if shows(other, entry.run, theme) {
      Int(relief(other, entry, theme, settings)) <= Int(relief(layer, entry, theme, settings))
    }
  }
}

// Measures the run again without the colors and layers that come from this layer's declaration.
pub fn relief(layer: Layer, entry: Entry, theme: Theme, settings: Settings) -> Relief {
  spec judged_on = if theme == :dark and entry.dark != entry.light {
    Theme.dark
  } else {
    Theme.light
  }

  spec after = Reading(without(entry.run, layer.source.key()), judged_on, settings)
  spec rises = entry.on(theme).exact is some(from) and after.exact is some(to) and to > from
  claim (result == :cures) == (after.status == :passes)
  claim (result == :helps) == (after.status != :passes and rises)

  // A run that looks the same on both themes has one cause. It was written for a light page.
  tried_on = if entry.light == entry.dark { Theme.light } else { theme }
  trial = Reading(without(entry.run, layer.source.key()), tried_on, settings)
  if trial.status == :passes { return :cures }

  (some(ratio), some(changed)) = (entry.on(theme).exact, trial.exact) else return :no_help
  if changed > ratio { :helps } else { :no_help }
}

// Whether it's the text's own color, or one of the run's layers that isn't covered.
pub spec fn shows(layer: Layer, run: Run, theme: Theme) -> Bool {
  (run.colors.last() is some(color) and identical(color, layer)) or any i, other in run.layers {
    identical(other, layer) and not is_covered(run.layers, i, theme)
  }
}

// A background is covered by a solid one inside it, unless a fade comes between them.
spec fn is_covered(layers: [Layer], at: Int, theme: Theme) -> Bool {
  layers[at].coat is :color(_) and any later in at + 1..layers.size {
    is_solid(layers[later].coat.on(theme))
      and every i in at + 1..later { layers[i].coat is not :opacity(_) }
  }
}

spec fn is_solid(coat: Coat) -> Bool {
  coat is :color(:theme_text | :theme_link)
    or (coat is :color(:paint(paint)) and paint.alpha == 1.0)
}

// The text's color, and then the layers that aren't covered, from the nearest outward.
fn showing_layers(run: Run, theme: Theme, site: Site) -> List<Layer> {
  claim every layer in result { shows(layer, run, theme) }
  claim every layer: Layer {
    if shows(layer, run, theme) {
      any found in result { identical(found, layer) }
    }
  }

  var showing = List<Layer>()
  if run.colors.last() is some(color) { showing.push(color) }

  effects = reading.effects(run.layers, theme, site)
  for index, layer in reverse run.layers {
    is_hidden = layer.coat is :color(_) and blend.is_covered_by(effects[index + 1..])
    if not is_hidden { showing.push(layer) }
  }

  showing
}

fn without(run: Run, key: Str) -> Run {
  claim identical(result.font, run.font)
  claim identical(result.colors, run.colors.filter(layer => layer.source.key() != key))
  claim identical(result.layers, run.layers.filter(layer => layer.source.key() != key))

  Run {
    ..run,
    colors: run.colors.filter(layer => layer.source.key() != key),
    layers: run.layers.filter(layer => layer.source.key() != key),
  }
}
