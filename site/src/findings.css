.findings { width: clamp(19rem, 25vw, 24rem); padding: 0.9rem; overflow-y: auto; border-left: 1px solid var(--border); background: var(--sidebar); scroll-padding-block: 0.9rem; }
header { display: flex; flex-wrap: wrap; align-items: center; justify-content: space-between; margin: 0 0.25rem 0.75rem; }
h2 { font-size: 1rem; outline: none; }
header p { width: 100%; margin: 0.15rem 0 0; color: var(--muted-foreground); font-size: 0.8125rem; }
.alert { margin-bottom: 0.75rem; }
.nothing { display: grid; justify-items: center; gap: 0.75rem; margin: 3rem 2rem; font-weight: 600; text-align: center; }
.nothing :global(svg) { width: 2.75rem; height: 2.75rem; }

.group { margin-bottom: 0.45rem; overflow: hidden; border: 1px solid var(--border); border-radius: 10px; background: var(--card); }
#open-group { border-color: var(--ring); box-shadow: 0 0 0 1px var(--ring); }
.heading, .member { display: flex; align-items: center; gap: 0.7rem; width: 100%; border-radius: 0; text-align: start; outline-offset: -2px; }
:is(.heading, .member):hover { background: var(--muted); }

.heading { padding: 0.55rem 0.8rem 0.55rem 0.55rem; }
.heading b { color: var(--status-ink); font-size: 1.0625rem; }
.specimen { display: grid; flex: none; place-items: center; width: 2.5rem; height: 2.5rem; border-radius: 7px; box-shadow: inset 0 0 0 1px #8885; font-size: 1.0625rem; font-weight: 600; }
.name { display: grid; flex: 1; min-width: 0; }
.name code { padding: 0; overflow: hidden; border: 0; background: none; font: 600 0.8125rem / 1.5 var(--font-code); text-overflow: ellipsis; white-space: nowrap; }

ul { max-height: 14rem; margin: 0; padding: 0; overflow-y: auto; border-top: 1px solid var(--border); list-style: none; }
li { margin: 0; }
.member { padding: 0.35rem 0.8rem; font-size: 0.8125rem; }
.member[aria-pressed="true"] { background: var(--selected); }
.theme { flex: 0 0 2rem; color: var(--muted-foreground); }
.words { flex: 1; overflow: hidden; text-overflow: ellipsis; white-space: nowrap; }
.figure { color: var(--status-ink); font-variant-numeric: tabular-nums; font-weight: 600; }

.remedies { display: grid; gap: 0.4rem; padding: 0.6rem 0.8rem; border-top: 1px solid var(--border); background: var(--muted); }
.remedy { display: flex; flex-wrap: wrap; align-items: center; justify-content: space-between; gap: 0.2rem 0.6rem; }

@media (width < 60rem) or (height < 34rem) {
  .findings { width: auto; border-top: 1px solid var(--border); border-left: 0; }
}
