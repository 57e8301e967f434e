// Fix all on generated articles, against a slow model that's written from README.md's rules.
import html
import random
import ./article { Run }
import ./declarations
import ./helpers { with_pairs }
import ./ink { Ink }
import ./nearby
import ./paint { Paint }
import ./plan { Plan }
import ./reading { Reading }
import ./settings { Theme }
import ./style { Layer }

// An obstacle may keep a run from a fix that would pass.
table Markup | is_obstacle: Bool | html: Str {
  text       | false             | "a<br>"
  black      | false             | `<div style="color:black">a`
  wrapper    | false             | `<div style="color:#111!important">`
  gray       | false             | `<p style="color:#777">a`
  heading    | false             | `<h1>a`
  red        | false             | `<font color="#c00000">a`
  faint      | false             | `<i style="color:rgba(0,90,0,.4)">a`
  automatic  | false             | `<u style="color:windowtext">a`
  filled     | false             | `<s style="-webkit-text-fill-color:#222">a`
  bold       | false             | "<b>"
  link       | false             | `<a href="/">a`
  blue_link  | false             | `<a href="/" style="color:#1155cc"><em>a`
  mark       | false             | "<mark>a"
  bare_mark  | false             | `<mark style="background:none">a`
  yellow     | false             | `<strong style="background:yellow">a`
  tint       | false             | `<p style="background:#0078d440">a`
  cell       | false             | "<table bgcolor=navy><td>a"
  faded      | false             | `<p style="opacity:.6">a`
  picture    | false             | `<li style="background:url(a)">a`
  end_block  | false             | "</p></div><br>"
  end_inline | false             | "</b></font></a></mark><br>"
  end_table  | false             | "</table><br>"
  new_line   | false             | "</p>\n<br>"
  next_block | false             | "</p>\n<table>\n<td>a"
  pair       | true              | `<q style="color:light-dark(#999,#a00)">a`
  system     | true              | `<q style="background:window;color:linktext">a`
  scheme     | true              | `<div style="color-scheme:light">a`
  variable   | true              | `<q style="color:var(--a)">a`
  current    | true              | `<q style="background:currentcolor">a`
  plain_link | true              | `<a href="/" style="color:inherit">a`
  stray      | true              | "a</small>a"
  raw        | true              | "<xmp>a</xmp>"
}

type Pieces = List<Markup> where it.size <= 14

fn reads(run: Run, color: Ink, theme: Theme, chosen: Settings) -> Reading {
  source = declarations.read("color:a", "", 0)[0]
  Reading(Run { ..run, colors: [Layer { coat: :color(color), source }] }, theme, chosen)
}

fn passes(run: Run, color: Ink, themes: [Theme], chosen: Settings) -> Bool {
  themes.all(theme => reads(run, color, theme, chosen).status == :passes)
}

fn nearest(run: Run, color: Paint, themes: [Theme], chosen: Settings) -> Paint? {
  nearby.all_shades(color).first_where(it => passes(run, :paint(it), themes, chosen))
}

fn model_fix(entry: Entry, is_link: Bool, chosen: Settings) -> Ink? {
  run = entry.run
  if entry.light.status != :below and entry.dark.status != :below { return none }
  if run.ink() is :theme_text | :theme_link and run.layers.is_empty() { return none }

  colors = dye.Colors(run.ink(), chosen.site)
  (light, dark) = (try colors.light, try colors.dark)
  is_gray = [light, dark].all(it => {
    channels = [it.rgb.red, it.rgb.green, it.rgb.blue]
    channels.all(a => channels.all(b => (a - b) * 255.0 < 16.5))
  })

  own: Ink = if is_link { :theme_link } else { :theme_text }
  if (is_link or is_gray) and passes(run, own, Theme.all, chosen) { return own }

  start = if entry.dark.status == :passes { dark } else { light }
  if nearest(run, start, Theme.all, chosen) is some(shade) { return :paint(shade) }
  if not chosen.site.sets_color_scheme { return none }

  on_light = try nearest(run, light, [:light], chosen)
  :pair(:paint(on_light), :paint(try nearest(run, dark, [:dark], chosen)))
}

// Nothing has more contrast than black or white.
fn some_pair_passes(run: Run, chosen: Settings) -> Bool {
  Theme.all.all(
    theme => [paint.black, paint.white].any(
      rgb => passes(run, :paint(Paint { rgb }), [theme], chosen)
    )
  )
}

// The articles here have no <span> of their own.
fn without_text_colors(source: Str) -> List<Text> {
  html.tokens(source).filter_map(token => match token {
    :start(tag) if tag.name == "span" => none
    :end(name) if name == "span" => none
    :start(tag) => {
      others =
        declarations.of(tag, 0).filter(it => it.property is not "color" | "-webkit-text-fill-color")
      "{tag.name} {tag.get("href") else ""} {others.map(it => it.text()).join(";")}"
    }
    :end(name) => "/{name}"
    :text(text) | :comment(text) => text
  })
}

fn check_plan(survey: Survey, found: Plan, has_obstacle: Bool) {
  (before, chosen) = (survey.before, survey.settings)
  after = Audit.of(found.source, chosen)
  expect without_text_colors(found.source) == without_text_colors(survey.source)
  expect after.entries.map(it => it.run.text) == before.entries.map(it => it.run.text)
  expect found.left.map(it => it.spot) == after.findings()
  expect found.cleared == before.findings().count(it => after.at(it).status == :passes)

  for run, entry in before.entries {
    now = after.entries[run]
    row = found.rows.first_where(it => it.runs.has(run))
    if not has_obstacle {
      expect row?.fix.dye.ink == model_fix(entry, survey.outline.places[run].is_in_link, chosen)
    }

    if row is some(it) and it.fix.is_ticked {
      expect (now.light.status, now.dark.status) == (:passes, :passes)
      expect Names(now.run.ink(), chosen.site) == it.shift.to
      if it.runs[0] == run {
        expect (now.light, now.dark) == (it.after.light, it.after.dark)
      }
    } else {
      expect (now.run.ink(), now.light, now.dark) == (entry.run.ink(), entry.light, entry.dark)
    }
  }

  for leftover in found.left {
    run = before.entries[leftover.spot.run].run
    expect (leftover.reason == :unknown) == (after.at(leftover.spot).status == :unknown)
    expect match leftover.reason {
      :unknown => true
      :site => run.layers.is_empty() and run.ink() is :theme_text | :theme_link
      :unticked => found.rows.any(it => it.runs.has(leftover.spot.run) and not it.fix.is_ticked)
      :needs_pair =>
        some_pair_passes(run, chosen) and (has_obstacle or not chosen.site.sets_color_scheme)
      :no_color => not some_pair_passes(run, chosen)
      :markup => has_obstacle
    }
  }
}

fn check_article(pieces: [Markup], chosen: Settings, ticks: u16) {
  source = pieces.map(it => it.html).join("")
  survey = Survey(source, Audit.of(source, chosen), chosen)
  full = Plan(survey, Set())
  has_obstacle = pieces.any(it => it.is_obstacle)
  check_plan(survey, full, has_obstacle)

  var unticked = Set<Shift>()
  for index, row in full.rows {
    if (ticks >> (index % 16)) & 1 == 0 { unticked.add(row.shift) }
  }

  check_plan(survey, Plan(survey, unticked), has_obstacle)
  expect Plan(survey, Set.of(full.rows.map(it => it.shift))).source == source
}

const strict = Settings { targets: settings.level_aaa }

test "each run gets the model's fix, unless its row is unticked" (pieces: Pieces, ticks: u16) {
  set_time_limit(120s)
  for chosen in [Settings {}, with_pairs, strict] {
    check_article(pieces.filter(it => not it.is_obstacle), chosen, ticks)
  }
}

test "whatever is in the way, the plan is true and harms nothing" (pieces: Pieces, ticks: u16) {
  set_time_limit(120s)
  for chosen in [Settings {}, with_pairs, strict] { check_article(pieces, chosen, ticks) }
}

// Generated lists are mostly short, and it takes many unclosed tags to trouble the parser.
test "the plan is true and harms nothing in long, badly nested articles" {
  set_time_limit(120s)
  var rng = random.new(each(0..4))
  for round in 0..100 {
    pool = Markup.all.filter(it => round % 2 == 0 or not it.is_obstacle)
    pieces = List.filled_by(24, _ => pool[rng.below(pool.size)])
    check_article(pieces, [Settings {}, with_pairs, strict][round % 3], u16(rng.below(65536)))
  }
}

test "a highlight that's reopened once more is no harm, since it looks the same" {
  check_article([:yellow, :yellow, :yellow, :yellow, :heading], Settings {}, 0)
  check_article([:gray, :yellow, :red, :yellow, :yellow, :yellow, :tint], Settings {}, 1)
}
