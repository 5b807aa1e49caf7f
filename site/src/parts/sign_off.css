.signature { display: flex; align-items: center; gap: 0.4em; margin: 0; color: var(--primary-text) }
.signature b { font: italic 1.15em var(--font-heading); overflow-wrap: anywhere }

form { max-width: none; align-items: center }
form > input { flex: 0 1 12rem }
label { flex-basis: 100% }

@media print {
  form, button { display: none }
}
