.editor { --code-min-height: 16rem; padding: 1rem; }
