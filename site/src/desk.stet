// The article that's being checked, and all that's worked out from it.
import ./article { Article }
import ./audit { Audit, Spot }
import ./settings { Settings }

pub const sample: Str = embed "sample.html"

pub var source: Text = sample
pub var chosen = Settings {}
pub var selected: Spot? = none

live parsed: Article? = article.read(@source, @chosen.site.base_pixels) catch _ { none }

pub live is_too_deep = @parsed is none
pub live content = @parsed else Article {}
pub live results = Audit(@content.runs, @chosen)

pub fn select(spot: Spot) {
  @selected = spot
  Window.scroll_into_view(id_of(spot))
}

pub fn deselect() {
  if @selected is some(spot) { Window.focus(id_of(spot)) }
  @selected = none
}

pub fn id_of(spot: Spot) -> HtmlName { "run-{spot.theme.name}-{spot.run}" }
