h1, .note, .ending { overflow-wrap: anywhere }
.note { max-width: none }
.step { --gap: 0.75rem }
.step > button { width: 100%; min-height: 2.75rem }
.due { font-size: 2.5rem; letter-spacing: -0.02em; line-height: 1; text-align: start }
