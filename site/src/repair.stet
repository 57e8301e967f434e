// Writes the HTML in which each run has its best fix. `placement` only proposes that HTML. It's
// read again from the start, and wherever it isn't as intended, a fix is given up for the run's
// next.
import ./audit { Audit, Entry }
import ./dye { Dye, Names, Shift }
import ./fixes
import ./outline { Outline }
import ./placement
import ./reading
import ./rewrite
import ./settings { Settings, Site, Theme }

// Why a finding is left.
pub table Reason | label: Str {
  unknown        | "unknown"
  site           | "the site's own colors"
  unticked       | "unticked"
  needs_pair     | "needs a pair"
  no_color       | "no color passes"
  markup         | "markup that can't be fixed"
}

// The fixes that are still open to a run, the best first, and why it's left if there are none.
pub data Prospect { dyes: List<Dye>, reason: Reason } where reason is not :unknown | :unticked

// What's worked out once for an article, whichever rows are ticked.
pub data Survey {
  source: Text,
  settings: Settings,
  before: Audit,
  outline: Outline,
  prospects: List<Prospect>,
}

pub data Fix { dye: Dye, shift: Shift, is_ticked: Bool }

// `fixes` has one for each run, and `after` has the results of `source`.
pub data Repair { source: Text, after: Audit, fixes: List<Fix?>, prospects: List<Prospect> }

// `before` has the results of `source`.
pub fn Survey.new(source: Str, before: Audit, settings: Settings) -> Survey {
  outline = Outline(source, settings.site)
  prospects = prospects_for(before, outline, settings.site)

  // A fix that fails with every row ticked isn't offered, so that it's in no row to be unticked.
  var survey = Survey { source, settings, before, outline, prospects }
  survey.prospects = Repair(survey, Set()).prospects
  survey
}

// Looking for fixes is slow, and many runs have the same need, so each need's are kept. A need has
// floats, which can't be in a map's key. Printed, it has all their digits, and so is as exact.
fn prospects_for(before: Audit, outline: Outline, site: Site) -> List<Prospect> {
  var by_need = Map<Text, List<Dye>>(), prospects = List<Prospect>()
  for run, entry in before.entries {
    need = fixes.need_of(entry, outline.places[run].is_in_link, site) else {
      prospects.push(Prospect { dyes: [], reason: :site })
      continue
    }

    key = "{need}"
    if not by_need.has(key) { by_need[key] = fixes.for_need(need, site) }
    prospects.push(prospect_of(by_need[key], site))
  }

  prospects
}

fn prospect_of(passing: [Dye], site: Site) -> Prospect {
  has_shade = passing.any(it => it.ink is :paint(_))
  Prospect {
    dyes: passing.filter(it => site.sets_color_scheme or it.ink is not :pair(_, _)),
    reason: if has_shade { :markup } else if passing.is_empty() { :no_color } else { :needs_pair },
  }
}

pub fn Repair.new(survey: Survey, unticked: Set<Shift>) -> Repair {
  claim identical(result.after, Audit.of(result.source, survey.settings))
  claim result.after.entries.size == survey.before.entries.size == result.fixes.size
  claim every run, entry in survey.before.entries {
    came_out(entry, result.after.entries[run], result.fixes[run], survey.settings.site)
  }

  claim every run, entry in survey.before.entries {
    if result.fixes[run] is some(fix) {
      fix.shift.from == Names(entry.run.ink(), survey.settings.site)
        and fix.is_ticked == not unticked.has(fix.shift)
    }
  }

  (before, site) = (survey.before.entries[..], survey.settings.site)
  var prospects = survey.prospects, hunt = Hunt {}
  loop {
    tried = attempt(survey, prospects, unticked)
    strays = strays_in(before, tried.after.entries, tried.fixes, site)
    is_in_step = tried.after.entries.size == before.size
    if strays.is_empty() and is_in_step { return tried }

    for run in hunt.runs_to_give_up(tried.fixes, strays, is_in_step) {
      _ = prospects[run].dyes.remove(0)
    }
  }
}

// A run passes in its new colors if its fix is ticked, and otherwise is as it was.
pub spec fn came_out(before: Entry, after: Entry, fix: Fix?, site: Site) -> Bool {
  differs_only_in_color(before, after, site)
    and if fix is some(it) and it.is_ticked {
      passes_on_both(after) and Names(after.run.ink(), site) == it.shift.to
    } else {
      is_unchanged(before, after)
    }
}

pub spec fn differs_only_in_color(before: Entry, after: Entry, site: Site) -> Bool {
  after.run.text == before.run.text and after.run.font == before.run.font and every theme: Theme {
    reading.behind(after.run, theme, site) == reading.behind(before.run, theme, site)
  }
}

pub spec fn passes_on_both(entry: Entry) -> Bool {
  entry.light.status == :passes and entry.dark.status == :passes
}

pub spec fn is_unchanged(before: Entry, after: Entry) -> Bool {
  after.run.ink() == before.run.ink() and after.light == before.light and after.dark == before.dark
}

// Gives each run the best fix that's still open to it, and reads the HTML that comes of that.
fn attempt(survey: Survey, prospects: [Prospect], unticked: Set<Shift>) -> Repair {
  before = survey.before.entries
  chosen = List.filled_by(before.size, run => {
    best_fix(before[run], prospects[run], unticked, survey.settings.site)
  })

  source = rewrite.recolor(survey.source, placement.place(survey.outline, chosen.map(applied)))
  Repair { source, after: Audit.of(source, survey.settings), fixes: chosen, prospects }
}

fn best_fix(entry: Entry, prospect: Prospect, unticked: Set<Shift>, site: Site) -> Fix? {
  best = try prospect.dyes.get(0)
  shift = Shift { from: Names(entry.run.ink(), site), to: Names(best.ink, site) }
  Fix { dye: best, shift, is_ticked: not unticked.has(shift) }
}

fn applied(fix: Fix?) -> Dye? {
  if fix is some(it) and it.is_ticked { it.dye } else { none }
}

// The runs that didn't come out as intended. If one was lost or added, those after it are out of
// step, so only the first is given.
fn strays_in(before: [Entry], after: [Entry], chosen: [Fix?], site: Site) -> List<Int> {
  claim if result.is_empty() and after.size == before.size {
    every run, entry in before { came_out(entry, after[run], chosen[run], site) }
  }

  var strays = List<Int>()
  for run, entry in before {
    if after.get(run) is some(now) and is_as_intended(entry, now, chosen[run], site) { continue }
    if after.size != before.size and after.get(run)?.run.text != entry.run.text { return [run] }

    strays.push(run)
  }

  strays
}

fn is_as_intended(before: Entry, after: Entry, fix: read Fix?, site: Site) -> Bool {
  claim result == came_out(before, after, fix, site)

  (was, now) = (before.run, after.run)
  if now.text != was.text or now.font != was.font { return false }
  for theme in Theme.all {
    if reading.backdrop(now, theme, site) != reading.backdrop(was, theme, site) { return false }
  }

  if fix is some(it) and it.is_ticked {
    passes = after.light.status == :passes and after.dark.status == :passes
    return passes and Names(now.ink(), site) == it.shift.to
  }

  now.ink() == was.ink() and after.light == before.light and after.dark == before.dark
}

// The search for the fixes that spoil an attempt. `reach` is how far from a stray it looks, in
// runs. That only grows, so a fix that's far from the run which it harms is found in a few rounds.
type Hunt { reach: Int = 0 }

// `is_in_step` says that no run was lost or added. Only then can a stray be its own fix's failure.
fn Hunt.runs_to_give_up(edit self, chosen: [Fix?], strays: [Int], is_in_step: Bool) -> List<Int> {
  dyes = chosen.map(applied)
  changed = List.filled_by(dyes.size, run => run).filter(run => dyes[run] is not none)
  if changed.is_empty() { panic("an article that isn't changed reads as it did") }

  failed = strays.filter(run => is_in_step and dyes[run] is not none)
  if not failed.is_empty() { return failed }

  // If no fix has failed, one has harmed another run. It's most likely to be one nearby.
  loop {
    near = changed.filter(run => strays.is_empty() or strays.any(it => (it - run).abs() <= @reach))
    @reach = 2 * @reach + 1
    if not near.is_empty() { return near }
  }
}
