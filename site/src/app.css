.app { display: grid; grid-template: auto minmax(0, 1fr) / minmax(0, 1fr) auto; height: 100dvh; }

.top {
  grid-column: 1 / -1;
  display: flex;
  flex-wrap: wrap;
  align-items: center;
  gap: 0.6rem 0.75rem;
  padding: 0.65rem 1.25rem;
  border-bottom: 1px solid var(--border);
}
.top hgroup { flex: 1 1 14rem; }
.top h1 { font-size: 1.0625rem; line-height: 1.25; }
.top p { margin: 0; color: var(--muted-foreground); font-size: 0.8125rem; }

.work { display: flex; flex-direction: column; min-width: 0; }
.stage { flex: 1; min-height: 0; margin: 0; padding: 0; overflow: auto; scroll-padding-block: 4.5rem 1.5rem; }
.empty { margin: 3rem auto; max-width: 30rem; }

@media (width < 60rem) or (height < 34rem) {
  .app { display: block; height: auto; }
  .stage { overflow: visible; }

  /* The layers are fixed to the bottom of the window, so leave room to scroll clear of them. */
  .app.tracing { padding-bottom: 60dvh; }
}
