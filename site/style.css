@import "stet/look";

/* The frame stays nearly gray, so that the only strong colors are the article's. */
@palette { color: #5b4bdb; gray: cool }

:root { --font-code: ui-monospace, "SF Mono", Menlo, Consolas, "DejaVu Sans Mono", monospace; }

.below { --status-ink: var(--destructive); --status-mark: #e0284f; }
.unknown { --status-ink: var(--warning); --status-mark: var(--warning-mark); }
.passes { --status-ink: var(--success); --status-mark: var(--success-mark); }

/* Stripes stand for a color that can't be worked out. */
.hatched { background-image: repeating-linear-gradient(135deg, #8884 0 6px, #8881 6px 12px); }

/* Whatever is scrolled to stays clear of the layers, which are fixed to the bottom here. */
@media (width < 60rem) or (height < 34rem) {
  :root:has(.tracer) { scroll-padding-block: 4rem 50dvh; }
}
