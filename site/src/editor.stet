// The article's HTML, to edit by hand.
import html
import extra/code_view { CodeField, Mark }
import ./desk
import ./remedies

pub view Editor() {
  // The field starts over when something other than typing changes the article.
  <Field key={desk.revision}/>
}

view Field() {
  var draft = desk.source
  live culprits = if desk.open_group is some(group) {
    remedies.culprits_of(group, desk.results).keys()
  } else {
    []
  }

  task pass_on {
    restart on @draft

    desk.retype(@draft)
  }

  <div class="editor">
    <CodeField
      aria-label="Article HTML"
      language="html"
      marks={mark_tags(desk.source, @culprits)}
      value={edit @draft}
    />
  </div>
}

// Marks the start tags at these offsets. A tag may run over several lines.
fn mark_tags(source: Str, offsets: [Int]) -> List<Mark> {
  spans = offsets.map(at => (at, at + tag_size(source[at..])))
  var marks = List<Mark>(), line_start = 0
  for index, line in source.split('\n').list() {
    for (from, to) in spans {
      (start, end) = (max(from - line_start, 0), min(to - line_start, line.size))
      if start < end { marks.push(Mark { line: index + 1, start, end }) }
    }

    line_start += line.size + 1
  }

  marks
}

fn tag_size(source: Str) -> Int {
  var tokens = html.tokenizer(source)
  _ = tokens.next()
  tokens.position
}
