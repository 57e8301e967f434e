.toolbar { display: flex; flex-wrap: wrap; align-items: center; justify-content: space-between; padding: 0 0.75rem 0 1.25rem; border-bottom: 1px solid var(--border); }
.toolbar :global([role="tablist"]) { margin: 0; border: 0; box-shadow: none; }
.tools { display: flex; padding-block: 0.2rem; }
.badge { margin-inline: 1rem auto; }
