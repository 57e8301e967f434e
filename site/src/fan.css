.tracer {
  position: relative;
  z-index: 2;
  display: grid;
  grid-template-columns: 17rem minmax(0, 1fr);
  border-top: 1px solid var(--border);
  background: var(--secondary);
  color: var(--foreground);
  box-shadow: 0 -6px 24px #0002;
}
.close { position: absolute; top: 0.4rem; right: 0.4rem; }

.verdict { display: flex; flex-direction: column; justify-content: center; gap: 0.9rem; min-width: 0; padding: 1rem 0 1rem 1.5rem; }
.verdict p { margin: 0; }
.verdict .segmented { align-self: start; }
q { display: block; overflow: hidden; color: var(--muted-foreground); text-overflow: ellipsis; white-space: nowrap; }
.ratio { color: var(--status-ink); font-size: 2.5rem; font-weight: 700; letter-spacing: -0.03em; line-height: 1.25; }
.ruling { font-weight: 600; }
.size { color: var(--muted-foreground); font-size: 0.8125rem; }

.fan { display: flex; justify-content: safe center; margin: 0; padding: 1.1rem 2.5rem 2.5rem 1.75rem; overflow: auto hidden; list-style: none; outline-offset: -3px; }
.legend { position: absolute; inset: auto 0 0.35rem 17rem; margin: 0; color: var(--muted-foreground); font-size: 0.75rem; text-align: center; pointer-events: none; }

.leaf {
  /* This goes from -1 for the first chip to 1 for the last. */
  --lean: calc(2 * var(--place) / (var(--count) - 1) - 1);
  display: flex;
  flex: 0 1 9.25rem;
  flex-direction: column;
  gap: 0.2rem;
  min-width: 7.5rem;
  min-height: 12rem;
  margin: 0;
  padding: 0.5rem;
  border: 1px solid var(--border);
  border-radius: 10px;
  background: var(--popover);
  box-shadow: -3px 4px 12px #0003;
  transform: translateY(calc(var(--lean) * var(--lean) * min(var(--count), 5) * 3px))
    rotate(calc(var(--lean) * min(var(--count), 5) * 1.3deg));
  animation: spread 0.5s cubic-bezier(0.2, 0.9, 0.3, 1.05);
}
@keyframes spread {
  from { transform: translateX(calc(var(--place) * -96%)) rotate(-6deg); }
}
.leaf.blamed { z-index: 1; border-color: var(--primary); outline: 1px solid var(--primary); }
.leaf strong { position: absolute; top: -0.6rem; left: 0.8rem; padding: 0 0.5rem; border-radius: 1rem; background: var(--primary); color: var(--primary-foreground); font-size: 0.6875rem; line-height: 1.15rem; }
.leaf h3 { margin: 0.2rem 0 0; font-size: 0.8125rem; overflow-wrap: anywhere; }
.leaf small { font-size: 0.75rem; font-weight: 400; }
.leaf :is(p, code, del) { margin: 0; padding: 0; border: 0; background: none; color: var(--muted-foreground); font-size: 0.75rem; line-height: 1.35; }
.leaf :is(code, del) { display: -webkit-box; overflow: hidden; font-family: var(--font-code); font-size: 0.6875rem; overflow-wrap: anywhere; -webkit-box-orient: vertical; -webkit-line-clamp: 3; }
.leaf .outcome { display: flex; align-items: center; gap: 0.4rem; margin-top: auto; padding-top: 0.4rem; border-top: 1px solid var(--border); color: var(--foreground); font-family: var(--font-code); }
.outcome i { width: 1.6rem; height: 1.1rem; border-radius: 4px; box-shadow: inset 0 0 0 1px #8886; }

.swatch { display: grid; height: 4rem; overflow: hidden; border-radius: 6px; background: repeating-conic-gradient(#d5d5d5 0 25%, #fff 0 50%) 0 0 / 14px 14px; }
.swatch span { display: grid; place-items: center; border-radius: inherit; box-shadow: inset 0 0 0 1px #8885; font-size: 2rem; font-weight: 600; }
.blank { background-color: var(--popover); }
.fading { background: linear-gradient(90deg, #555, transparent); }

@media (prefers-reduced-motion) {
  .leaf { animation: none; }
}

@media (width < 60rem) or (height < 34rem) {
  .tracer { position: fixed; inset: auto 0 0; max-height: 60dvh; overflow-y: auto; }
}

@media (width < 44rem) {
  .tracer { grid-template-columns: minmax(0, 1fr); }
  .verdict { gap: 0.4rem; padding: 0.7rem 3rem 0 1rem; }
  .verdict .ratio { float: left; margin-right: 0.7rem; font-size: 1.75rem; line-height: 1.5; }
  .ruling { font-size: 0.8125rem; }
  .fan { padding: 0.6rem 1.5rem 1.5rem; }
  .legend { position: static; padding-bottom: 0.35rem; }
  .leaf { min-height: 0; }
  .swatch { height: 2.5rem; }
  .swatch span { font-size: 1.4rem; }
}
