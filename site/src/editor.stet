// The article's HTML, to edit by hand.
import extra/code_view { CodeField }
import ./desk

pub view Editor() {
  // The field starts over when something other than typing changes the article.
  <Field key={desk.revision}/>
}

view Field() {
  var draft = desk.source

  task pass_on {
    restart on @draft

    desk.retype(@draft)
  }

  <div class="editor">
    <CodeField aria-label="Article HTML" language="html" value={edit @draft}/>
  </div>
}
