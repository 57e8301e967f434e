// The article that's being checked, and all that's worked out from it.
import ./article { Article }
import ./audit { Audit, Spot }
import ./groups
import ./settings { Settings }

pub const sample: Str = embed "sample.html"
const one_column = "(width < 60rem) or (height < 34rem)"

pub var source: Text = sample
pub var chosen = Settings {}
pub var selected: Spot? = none

live parsed: Article? = article.read(@source, @chosen.site.base_pixels) catch _ { none }

pub live is_too_deep = @parsed is none
pub live content = @parsed else Article {}
pub live results = Audit(@content.runs, @chosen)
pub live grouped = groups.of(@results, @chosen)
pub live open_group = @grouped.first_where(group => group.findings.any(it => it.spot == @selected))
pub live related = Set.of((@open_group?.findings else []).map(finding => finding.spot))

pub fn select(spot: Spot) {
  @selected = spot

  // In one column, the run and its group can't both be in view.
  if Window.matches_media(one_column) { return }
  Window.scroll_into_view(id_of(spot))
  Window.scroll_into_view("open-group")
}

pub fn close_group() { @selected = none }

pub fn deselect() {
  if @selected is some(spot) { Window.focus(id_of(spot)) }
  @selected = none
}

pub fn id_of(spot: Spot) -> HtmlName { "run-{spot.theme.name}-{spot.run}" }
