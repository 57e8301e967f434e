import ./desk
import ./fan { Tracer }
import ./findings { Findings }
import ./preview { Previews }

view Page() {
  <div class="app" class.tracing={desk.selected is not none}>
    <header class="top">
      <img src="/icon.svg" alt="" width="34" height="34"/>
      <hgroup>
        <h1>"Article Contrast Tracer"</h1>
        <p>"Find the text that's hard to read, and the style that made it so."</p>
      </hgroup>
    </header>
    <main class="work">
      <div class="stage"><Stage/></div>
      if desk.selected is some(spot) { <Tracer spot={spot}/> }
    </main>
    <Findings/>
  </div>
}

view Stage() {
  if desk.is_too_deep {
    <p class="empty" role="alert">
      "This HTML is nested too deeply to check. Look for tags that are opened again and again, and never closed."
    </p>
  } else if desk.content.runs.is_empty() {
    <p class="empty">"There's no text to check. Paste an article's HTML to begin."</p>
  } else {
    <Previews/>
  }
}
