.previews { display: grid; grid-template-columns: 1fr 1fr; min-height: 100%; }
.preview { display: flex; flex-direction: column; min-width: 0; }

.score {
  position: sticky;
  top: 0;
  z-index: 1;
  display: flex;
  flex-wrap: wrap;
  align-items: baseline;
  justify-content: space-between;
  gap: 0 1rem;
  padding: 0.6rem 1.5rem 0.75rem;
  background: var(--muted);
  color: var(--foreground);
}
.score h2 { font-size: 0.875rem; }
.score ul { display: flex; gap: 0.9rem; margin: 0; padding: 0; list-style: none; }
.score li { margin: 0; font-size: 0.8125rem; }
.score b { color: var(--status-ink); font-size: 0.9375rem; }
.shares { position: absolute; inset: auto 0 0; display: flex; height: 4px; }
.shares span { background: var(--status-mark); transition: flex-grow 0.3s; }

.sheet { flex: 1; padding: 0.75rem 1.5rem 2rem; overflow-x: auto; overflow-wrap: break-word; line-height: 1.55; }

/* Every element of the article is drawn as a span, and gets its shape here. */
.as-block { display: block; }
.as-inline_block { display: inline-block; }
.as-block.filled { margin-block: 0.6em; padding: 0.5em 0.85em; border-radius: 6px; }
.part:is([data-tag="p"], [data-tag="ul"], [data-tag="ol"], [data-tag="dl"], [data-tag="pre"]) { margin-block: 0.7em; }
.as-block:is([data-tag^="h"], [data-tag="figure"]) { margin-block: 0.5em; }
.part:is([data-tag="h1"], [data-tag="h2"]) { line-height: 1.4; }
.part:is([data-tag="ul"], [data-tag="ol"]) { padding-inline-start: 1.6em; counter-reset: list-item; list-style: disc; }
.part[data-tag="ol"] { list-style: decimal; }
.part[data-tag="li"] { display: list-item; }
.part:is([data-tag="blockquote"], [data-tag="dd"]) { margin-inline-start: 1.5em; }
.part:is([data-tag="pre"], [data-tag="code"]) { font-family: var(--font-code); }
.part[data-tag="pre"] { white-space: pre-wrap; }
.part[data-tag="sup"] { vertical-align: super; }
.part[data-tag="sub"] { vertical-align: sub; }
.part[data-tag="hr"] { border-top: 1px solid #8886; }
.part[data-tag="br"]::before { content: "\a"; white-space: pre; }
.part[data-tag="img"]::before { content: "image"; padding: 0.1em 0.6em; border: 1px dashed #888; border-radius: 4px; font-size: 0.75rem; }
.part[data-tag="table"] { display: table; width: 100%; margin-block: 0.7em; border-collapse: collapse; }
.part[data-tag="caption"] { display: table-caption; }
.part:is([data-tag="colgroup"], [data-tag="col"]) { display: none; }
.part:is([data-tag="thead"], [data-tag="tbody"], [data-tag="tfoot"]) { display: table-row-group; }
.part[data-tag="tr"] { display: table-row; }
.part:is([data-tag="td"], [data-tag="th"]) { display: table-cell; padding: 0.3em 0.6em; border: 1px solid #8885; border-radius: 0; }

/* An underline has to show on whatever is behind its run, which may not match the theme. */
.run { --wave: #d4113c; --dots: #8a5a00; --ring-color: #5b4bdb; text-underline-offset: 0.2em; text-decoration-skip-ink: none; }
.run.on-dark { --wave: #ff7a93; --dots: #ffc94d; --ring-color: #b3a9ff; }
.run.on-midtone { --wave: #40000f; --dots: #2e1e00; }
.run.on-midtone.on-dark { --wave: #ffe3e8; --dots: #ffeab8; }
.run:is(.below, .unknown) { padding-bottom: 6px; } /* An underline hangs below its text's box. */
.run { border-radius: 2px; cursor: pointer; outline-offset: 2px; }
.run:hover { outline: 1px solid var(--ring-color); }
.run.related { position: relative; outline: 1.5px dashed var(--ring-color); }
.run:is(.selected, :focus-visible) { position: relative; outline: 3px solid var(--ring-color); }
.run.italic { font-style: italic; }
.run.below { text-decoration: underline wavy var(--wave) 1.5px; }
.run.unknown { text-decoration: underline dotted var(--dots) 3px; }

@media (width < 44rem) {
  .previews { grid-template-columns: 1fr; }
  .score, .sheet { padding-inline: 1rem; }
}
