.paste-box { min-height: 10rem; max-height: 40dvh; font-family: var(--font-code); }
