.targets { display: flex; flex-wrap: wrap; align-items: center; gap: 0.5rem 0.7rem; }
.target { display: flex; align-items: center; gap: 0.4rem; color: var(--muted-foreground); font-size: 0.8125rem; font-weight: 400; white-space: nowrap; }
.target input { width: 3.4rem; padding-inline: 0.25rem; text-align: center; }
.theme-colors { display: grid; grid-template-columns: repeat(3, 1fr); gap: 0.6rem; }
.theme-colors input { width: 100%; }

@media (width < 44rem) {
  .target { width: min-content; line-height: 1.1; white-space: normal; }
}
