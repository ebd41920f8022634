.help { width: 50rem; max-width: calc(100vw - 1rem) }
h2 { margin: 0 }
p + p { margin-top: 0.75rem }
