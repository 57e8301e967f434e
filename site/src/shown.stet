// Decides what a reader sees of each node, and so what makes a run. An article's runs and its
// outline's places are both taken from here, which keeps them in step.
import unicode
import ./style { Style }
import ./tags
import ./tree { Element, Node, Span }

// The text between two tags. It's a run unless it leaves no mark, as a space doesn't.
pub data Stretch { text: Text, span: Span?, is_run: Bool }

pub type Shown =
  | text(Stretch)
  | element(read Element, Style)
  | untraced(tag: Str, texts: List<Stretch>)

// It's none for a node that's hidden, with all that's inside it.
pub fn of(node: Node, parent: Style) -> Shown? {
  match node {
    :text(text, span) => if shows_text(parent) { :text(stretch_of(text, span)) } else { none }
    :element(element) => {
      own = parent.child(element.tag, element.at)
      if hides_contents(own) { none } else { :element(element, own) }
    }
    // A space stands in for the tags that parted these.
    :untraced(tag, texts) => :untraced(tag, texts.map(text => stretch_of("{text} ", none)))
  }
}

fn stretch_of(text: Str, span: Span?) -> Stretch {
  Stretch { text, span, is_run: not leaves_no_mark(text) }
}

fn shows_text(style: Style) -> Bool { style.is_visible and style.font.points != 0.0 }

fn hides_contents(style: Style) -> Bool {
  style.display == :hidden or tags.hides_contents(style.tag)
}

fn leaves_no_mark(text: Str) -> Bool {
  text.chars.all(char => unicode.trim("{char}").is_empty() or unicode.is_default_ignorable(char))
}
