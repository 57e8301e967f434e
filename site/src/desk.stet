// The article that's being checked, and all that's worked out from it.
import storage
import extra/undo
import ./article
import ./audit { Audit, Spot }
import ./groups
import ./settings { Settings }

pub const sample: Str = embed "sample.html"

// The style sheets have this query too.
const one_column = "(width < 60rem) or (height < 34rem)"

pub table Pane | label: Str {
  preview      | "Preview"
  runs         | "All runs"
  html         | "HTML"
}

// A spot only means the same text while the article has as many runs as it had then.
data Selection { spot: Spot, run_count: Int }

pub var source: Text = Storage.get(:session, "article") else sample
pub var is_kept = true
pub var history = undo.History<Text>.new(max_steps: 100)

// This counts the changes that didn't come from typing.
pub var revision = 0
var is_typing = false

pub var pane = Pane.preview
var selection: Selection? = none

live saved_settings = storage.slot("settings", Settings {})
pub live chosen = @saved_settings.value
live base_pixels = @chosen.site.base_pixels
live has_pairs = @chosen.site.sets_color_scheme

pub live content = article.read(@source, @base_pixels, has_pairs: @has_pairs)
pub live results = Audit(@content.runs, @chosen)

pub live selected: Spot? = if @selection?.run_count == @content.runs.size {
  @selection?.spot
} else {
  none
}

pub live grouped = groups.of(@results, @chosen)
pub live open_group = @grouped.first_where(group => group.findings.any(it => it.spot == @selected))
pub live related = Set.of((@open_group?.findings else []).map(finding => finding.spot))

// Each tab keeps its own article. If one is too large to keep, an older one mustn't come back.
task keep_source {
  restart on @source

  @is_kept = Storage.set(:session, "article", @source)
  if not @is_kept { _ = Storage.set(:session, "article", none) }
}

pub fn load(text: Str) {
  change_source(text)
  @pane = :preview
}

pub fn change_source(text: Str) {
  @history.change(edit @source, it => it = text)
  start_afresh()
}

pub fn undo_change() {
  if @history.undo(edit @source) { start_afresh() }
}

pub fn redo_change() {
  if @history.redo(edit @source) { start_afresh() }
}

fn start_afresh() {
  @revision += 1
  @is_typing = false
  @selection = none
}

// A stretch of typing is one step of the history.
pub fn retype(text: Str) {
  if text == @source { return }
  if not @is_typing { @history.record(@source) }

  @is_typing = true
  @source = text
}

pub fn choose(next: Settings) { @saved_settings.set(next) }

pub fn show(next: Pane) { @pane = next }

pub fn select(spot: Spot, is_from_list: Bool = false) {
  @selection = Selection { spot, run_count: @content.runs.size }

  // In one column, the run and its group can't both be in view, so stay with what was clicked.
  shows_both = not Window.matches_media(one_column)
  if shows_both or not is_from_list { Window.scroll_into_view(id_of(spot)) }
  if shows_both or is_from_list { Window.scroll_into_view("open-group") }
}

// Moves through the findings in the order in which they're listed, and wraps around.
pub fn step(distance: Int) {
  spots = @grouped.flat_map(group => group.findings.map(finding => finding.spot))
  if spots.is_empty() { return }

  current = spots.find_where(spot => spot == @selected) else if distance > 0 { -1 } else { 0 }
  select(spots[(current + distance).floor_mod(spots.size)])
}

pub fn close_group() { @selection = none }

pub fn deselect() {
  if @selected is some(spot) { Window.focus(id_of(spot)) }
  @selection = none
}

pub fn id_of(spot: Spot) -> HtmlName { "run-{spot.theme.name}-{spot.run}" }
