.timeline { --thumb: 30px; position: relative; grid-column: 1 / -1; padding: 12px 0 14px }

input {
  position: relative;
  z-index: 1;
  display: block;
  width: 100%;
  height: var(--thumb);
  min-height: 0;
  margin: 0;
  appearance: none;
  cursor: ew-resize;

  --rope: repeating-linear-gradient(-55deg, var(--red) 0 9px, var(--paper) 9.5px 17.5px, var(--red) 18px);
  --ball: radial-gradient(var(--paper) 0 20%, transparent 23%), repeating-conic-gradient(var(--gold) 0 45deg, var(--red) 0 90deg);
}

/* A browser drops a whole rule that names another browser's part, so these can't be joined. */
input::-webkit-slider-runnable-track { height: 10px; border-radius: 5px; background: var(--rope) }
input::-moz-range-track { height: 10px; border-radius: 5px; background: var(--rope) }
input::-moz-range-progress { background: none }

input::-webkit-slider-thumb {
  width: var(--thumb);
  height: var(--thumb);
  margin-top: -10px;
  appearance: none;
  border: 3px solid var(--paper);
  border-radius: 50%;
  background: var(--ball);
  box-shadow: 0 0 0 3px var(--navy);
}

input::-moz-range-thumb {
  box-sizing: border-box;
  width: var(--thumb);
  height: var(--thumb);
  border: 3px solid var(--paper);
  border-radius: 50%;
  background: var(--ball);
}

input:focus-visible { outline: none }
input:focus-visible::-webkit-slider-thumb { outline: 2px solid var(--gold); outline-offset: 2px }
input:focus-visible::-moz-range-thumb { outline: 2px solid var(--gold); outline-offset: 2px }

.scale { position: absolute; inset: 0 calc(var(--thumb) / 2); font-size: 12px; line-height: 1 }
.scale span { position: absolute; translate: -50%; white-space: nowrap }
.year { bottom: 2px }
.notice { top: 0; color: #9fd3cf; font-style: italic }
.notice::after { content: ""; display: block; width: 2px; height: 9px; margin: 1px auto 0; background: currentColor }

.yours { padding: 0 3px; background: linear-gradient(var(--navy) 14px, transparent 0); color: var(--gold); font-weight: bold }

.transport { display: flex; gap: 6px }
.play { min-width: 7.5em }

.dateline { margin: 0; text-align: center; line-height: 1.15 }
.date { display: block; color: var(--gold); font-size: clamp(17px, 2.2cqw, 23px); white-space: nowrap }
.tally { font-size: 13px }

@media (max-width: 700px) {
  .year:nth-child(even) { display: none }
  .dateline { grid-row: 2 }
  .play { flex: 1 }
}
