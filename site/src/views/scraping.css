.scrape-controls { display: flex; justify-content: end; align-items: center; gap: 4px 10px }
.scrape { flex: none; white-space: nowrap }
.scrape.unused { border-color: var(--gold); background: var(--gold); color: var(--ink) }
.conquests {
  display: flex;
  align-items: center;
  gap: 6px;
  min-height: 40px;
  color: var(--paper);
  font: bold 13px/1.15 var(--serif);
  cursor: pointer;
}

/* The words take two lines, so that the switch fits beside the button on a phone. */
.conquests span { width: 5.5em }
.conquests input { flex: none; margin: 0; background-color: #66788a }
.conquests input:checked { background-color: var(--gold) }
.conquests input:focus-visible { outline: 2px solid var(--gold); outline-offset: 2px }

.patter { grid-column: 1 / -1; margin: 0; color: #9fd3cf; font-size: 15px; font-style: italic; text-align: center }

@media (700px < width <= 900px) {
  .scrape-controls { flex-wrap: wrap }
}

@media (max-width: 700px) {
  .scrape { flex: 1; white-space: normal }
}
