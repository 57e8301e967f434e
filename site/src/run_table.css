.run-table { padding: 1rem 1.25rem; }
.result { display: inline-block; width: auto; padding: 0.1rem 0.5rem; border-radius: 1rem; color: var(--status-ink); font-variant-numeric: tabular-nums; font-weight: 600; white-space: nowrap; }
.result.below { background: var(--destructive-soft); }
.result.unknown { background: var(--warning-soft); }
.result:is(:hover, [aria-pressed="true"]) { box-shadow: inset 0 0 0 2px var(--ring); }
