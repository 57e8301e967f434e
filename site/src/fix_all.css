.plan { width: min(44rem, 100vw - 1rem); max-width: none; max-height: none; }

/* The rows scroll by themselves, so that the total and the buttons stay in view. */
form { display: flex; flex-direction: column; gap: 0.75rem; max-height: calc(100dvh - 5rem); }
form > * { flex: none; margin: 0; }
hgroup p { margin: 0.15rem 0 0; color: var(--muted-foreground); font-size: 0.8125rem; }

.steps { flex: 0 1 auto; min-height: 5rem; padding: 0; overflow-y: auto; border: 1px solid var(--border); border-radius: 10px; list-style: none; scroll-padding-block: 1rem 8rem; }
.step { margin: 0; padding: 0.65rem 0.8rem; }
.step + .step { border-top: 1px solid var(--border); }
.shift { display: flex; align-items: center; gap: 0.6rem; }
.shift input, .shift small { flex: none; }
.colors { flex: 1; min-width: 0; font: 600 0.8125rem / 1.4 var(--font-code); }

.looks { display: grid; grid-template-columns: repeat(2, minmax(0, 1fr)); gap: 0.35rem 0.6rem; margin-top: 0.5rem; }
.look { margin: 0; }
.words { margin: 0; padding: 0.25rem 0.55rem; overflow: hidden; border-radius: 6px; box-shadow: inset 0 0 0 1px #8885; text-overflow: ellipsis; white-space: nowrap; }
.italic { font-style: italic; }
figcaption { margin: 0.1rem 0 0; color: var(--muted-foreground); font-size: 0.75rem; }
figcaption b { color: var(--status-ink); font-variant-numeric: tabular-nums; }

.total { margin: 0; font-weight: 600; }
.totals ul { display: flex; flex-wrap: wrap; gap: 0.35rem; margin: 0.35rem 0 0; padding: 0; list-style: none; }
.totals li { margin: 0; }
.totals small { display: block; margin-top: 0.35rem; }
