// Decides which tags to change, so that some runs get new colors and the rest keep theirs. A run
// whose new color can't be placed gives way to those that keep theirs. The plan finds it out.
import ./dye { Dye }
import ./ink { Ink }
import ./outline { Holder, Outline, Property, Slot }
import ./rewrite { Recoloring, TextColor }

// What the text inside an element asks of it. It `needs` a color if the text would otherwise have
// to be wrapped, and only `likes` one that a tag further in could give.
type Wish = free | mixed | likes(Dye) | needs(Dye)

// The work on one property. `wants` has a color for each run, and `firm` has one for each element
// that has no choice. The sets and maps hold the offsets of tags.
// - A `shared` tag was left open, and so stands for several elements.
// - A `frozen` one stays as it's written.
// - A `cleared` one lets the site's color through.
type Placer {
  article: read Outline,
  property: Property,
  wants: List<Dye>,
  firm: List<Dye?>,
  shared: Set<Size>,
  frozen: Set<Size> = Set(),
  cleared: Set<Size> = Set(),
}

// `dyes` has each run's new color, or none if it keeps its own.
pub fn place(article: Outline, dyes: [Dye?]) -> Recoloring {
  var recoloring = Recoloring {}
  for property in Property.all {
    var placer = Placer {
      article,
      property,
      wants: List.filled_by(dyes.size, run => {
        want_of(article.holders[article.places[run].holder], property, dyes[run])
      }),
      firm: List.filled(article.holders.size, none),
      shared: shared_tags(article),
    }

    placer.hold()
    placer.clear()
    placer.write(placer.aims(), edit recoloring)
  }

  recoloring
}

// The site's color has to come through both properties. Another goes in the one that shows.
fn want_of(holder: Holder, property: Property, given: read Dye?) -> Dye {
  new = given else return holder.slot(property).dye
  if new.is_sites() {
    return if property == :color { new } else { outline.no_fill }
  }

  shows: Property = if holder.fill.dye == outline.no_fill { :color } else { :fill }
  if property == shows { new } else { holder.slot(property).dye }
}

fn shared_tags(article: Outline) -> Set<Size> {
  var seen = Set<Size>(), shared = Set<Size>()
  for holder in article.holders {
    at = holder.at else continue
    if seen.has(at) { shared.add(at) } else { seen.add(at) }
  }

  shared
}

fn Placer.slot(self, index: Size) -> read Slot { @article.holders[index].slot(@property) }

fn Placer.is_in(self, tags: Set<Size>, index: Size) -> Bool {
  @article.holders[index].at is some(at) and tags.has(at)
}

fn Placer.keeps(self, run: Size) -> Bool {
  @wants[run].ink == @slot(@article.places[run].holder).dye.ink
}

fn Placer.can_take(self, index: Size, color: Dye) -> Bool {
  color.css is not none and @article.holders[index].at is not none and not @is_in(@shared, index)
}

// Finds the elements whose color no wrap could make up for. One that can't be given that color
// stays as it's written, and holds its parent to the color that it had.
fn Placer.hold(edit self) {
  for run, place in @article.places {
    want = copy @wants[run]
    if place.span is not none and want.css is not none { continue }
    if @keeps(run) or (@firm[place.holder] is none and @can_take(place.holder, want)) {
      @firm[place.holder] = want
    }
  }

  for index, holder in reverse @article.holders {
    slot = holder.slot(@property)
    if slot.is_held { @firm[index] = slot.dye }
    if @firm[index] is some(color) and not @can_take(index, color) {
      if holder.at is some(at) { @frozen.add(at) }
      if not slot.is_own or slot.leans {
        @firm[holder.parent] = @article.holders[holder.parent].slot(@property).dye
      }
    }
  }
}

fn Placer.clear(edit self) {
  for run in 0..@wants.size {
    if @wants[run].css is none and not @keeps(run) {
      for at in @tags_up_to_site(run) else [] { @cleared.add(at) }
    }
  }

  // A tag that no longer matched its twin would be reopened, and hide the site's color again.
  for index, holder in reverse @article.holders {
    (some(at), some(twin)) = (holder.at, holder.twin) else continue
    if @cleared.has(twin) and @firm[index] is none and not @frozen.has(at) { @cleared.add(at) }
  }
}

// The tags between a run and the site's color. It's none if one of them has to go on hiding that.
fn Placer.tags_up_to_site(self, run: Size) -> List<Size>? {
  var tags = List<Size>(), index = @article.places[run].holder
  loop {
    if @firm[index] is some(color) {
      return if color.ink == @wants[run].ink { tags } else { none }
    }

    if @is_in(@frozen, index) and @hides_site(index) { return none }

    holder = @article.holders[index]
    if holder.at is some(at) and not @is_in(@frozen, index) { tags.push(at) }
    if @is_link(index) { return tags }
    index = holder.parent
  }
}

// Whether the site gives this element a color of its own.
fn Placer.is_link(self, index: Size) -> Bool {
  @property == :color and @article.holders[index].is_link
}

fn Placer.hides_site(self, index: Size) -> Bool {
  slot = @slot(index)
  if @is_link(index) { not slot.is_own or slot.dye.ink is not :theme_link } else { slot.is_own }
}

// The color that each element should come out with, if it matters. A new color goes on the tag that
// had the old one, and an old one is put back as far out as it can be.
fn Placer.aims(self) -> List<Dye?> {
  var wishes = List.filled(@firm.size, Wish.free), aims: List<Dye?> = List.filled(@firm.size, none)
  for run, place in @article.places {
    if @wants[run].css is not none { wishes[place.holder] = :needs(@wants[run]) }
  }

  agreed = @aims_of_shared_tags()
  for index, holder in reverse @article.holders {
    slot = @slot(index)
    var wish = if @firm[index] is some(color) { Wish.needs(color) } else { wishes[index] }
    is_cleared = @is_in(@cleared, index)
    if holder.at is some(at) and not is_cleared and not @frozen.has(at) {
      aims[index] = match wish {
        _ if @shared.has(at) => agreed.get(at)
        :needs(color) => color
        :likes(color) if slot.is_own or color.ink == slot.dye.ink => color
        else => none
      }
    }

    if aims[index] is some(color) { wish = :likes(color) }
    inherits = if is_cleared { not @is_link(index) } else { not slot.is_own }
    if inherits { wishes[holder.parent] = merged(wishes[holder.parent], wish) }
  }

  aims
}

// If the text of a shared tag's elements disagrees, the tag stays out of it where it can.
fn Placer.aims_of_shared_tags(self) -> Map<Size, Dye> {
  var runs_by_tag = Map<Size, List<Size>>(), aims = Map<Size, Dye>()
  for run, place in @article.places {
    at = @article.holders[place.holder].at else continue
    if @shared.has(at) and @wants[run].css is not none {
      runs_by_tag.get_or_insert(at, []).push(run)
    }
  }

  for at, runs in runs_by_tag {
    first = @wants[runs[0]]
    is_in_the_way = @slot(@article.places[runs[0]].holder).is_own and not runs.any(it => @keeps(it))
    if is_in_the_way or runs.all(it => @wants[it].ink == first.ink) { aims[at] = first }
  }

  // An old color isn't put back on a tag that also stands where there was another.
  for index, holder in @article.holders {
    at = holder.at else continue
    is_old = runs_by_tag.get(at) is some(runs) and @keeps(runs[0])
    if is_old and aims.get(at)?.ink != @slot(index).dye.ink { _ = aims.swap_remove(at) }
  }

  aims
}

fn merged(first: Wish, second: Wish) -> Wish {
  match (first, second) {
    (:needs(_), _) | (_, :free) => first
    (:free, _) | (_, :needs(_)) => second
    (:likes(color), :likes(other)) if color.ink == other.ink => first
    else => :mixed
  }
}

// Changes only the tags that wouldn't come out right as they are, and wraps the runs that are left.
fn Placer.write(self, aims: [Dye?], edit recoloring: Recoloring) {
  var inks = List<Ink>(), edits = Map<Size, Text?>()
  for index, holder in @article.holders {
    slot = @slot(index)
    var given = if slot.is_own { slot.dye.ink } else { inks[holder.parent] }
    if holder.at is some(at) and @cleared.has(at) and @hides_site(index) {
      is_overridden = @property == :color and holder.has_default and not holder.is_link
      edits[at] = if is_overridden { "inherit" } else { none }
      given = if @is_link(index) { :theme_link } else { inks[holder.parent] }
    } else if holder.at is some(at) and aims[index] is some(aim) and aim.ink != given {
      edits[at] = aim.css
      given = aim.ink
    }

    inks.push(given)
  }

  property = @property.css
  for at, value in edits {
    recoloring.tags.get_or_insert(at, []).push(TextColor { property, value })
  }

  for run, place in @article.places {
    (some(span), some(value)) = (place.span, @wants[run].css) else continue
    if inks[place.holder] != @wants[run].ink {
      recoloring.wraps.get_or_insert(span, []).push(TextColor { property, value })
    }
  }
}
