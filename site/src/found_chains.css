header { margin-top: 2rem }
.headline { font: 600 1.4rem / 1.25 var(--font-heading) }
