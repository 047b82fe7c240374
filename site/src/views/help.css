.help { width: min(50rem, 100vw - 1rem); max-width: none }

.pages { display: flex; gap: 2.5rem }
.wide-only { flex: 0 0 14rem }

h3 { margin: 0.9rem 0 0.15rem; color: #ffdfa8; font-size: 1.15rem; font-style: italic; font-weight: 400 }
p { margin: 0 }
