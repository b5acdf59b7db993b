.scrape { justify-self: end; white-space: nowrap }
.scrape.unused { border-color: var(--gold); background: var(--gold); color: var(--ink) }
.patter { grid-column: 1 / -1; margin: 0; color: #9fd3cf; font-size: 15px; font-style: italic; text-align: center }

@media (max-width: 700px) {
  .scrape { justify-self: stretch }
}
