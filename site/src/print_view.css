/* Lengths on a page are in --mm, which is a millimeter on paper, and is scaled down on a screen. */
.page { --mm: 1mm; background: white; color: var(--foreground); print-color-adjust: exact; }
.page + .page { break-before: page; }

/* fitting.stet has the size of a cell too, in points. */
.grid {
  display: grid;
  grid-template-columns: repeat(2, calc(90 * var(--mm)));
  grid-auto-rows: minmax(calc(60 * var(--mm)), auto);
  place-content: start center;
}

.one-card { grid-template: minmax(calc(240 * var(--mm)), auto) / calc(180 * var(--mm)); }

.cell {
  position: relative;
  display: grid;
  outline: 1px solid #b9b4aa;
  outline-offset: -0.5px;
  font-size: calc(var(--points) * 0.3528 * var(--mm));
}

/* This draws the dotted fold over the solid line between a front and its back. */
.folded:nth-child(even)::before {
  content: "";
  position: absolute;
  inset: 1px auto 1px -2px;
  width: 4px;
  background: repeating-linear-gradient(#8c867a 0 2px, white 0 6px) center / 1px 100% no-repeat white;
}

@media screen {
  .print-view { display: flex; flex-wrap: wrap; align-items: start; gap: var(--gutter); height: 100%; padding: var(--gutter); overflow: auto; }
  aside { flex: 1 1 17rem; padding: 1.25rem; }
  .segmented, .segmented > * { width: 100%; }
  .pages { display: grid; flex: 999 1 26rem; grid-template-columns: repeat(auto-fit, minmax(min(26rem, 100%), 1fr)); gap: var(--gutter); justify-items: center; }
  .page { container-type: inline-size; width: 100%; max-width: 50rem; box-shadow: var(--paper-shadow); }
  .grid { --mm: calc(100cqw / 210); min-height: calc(270 * var(--mm)); padding-block: calc(15 * var(--mm)); }
}

@media screen and (min-width: 800px) {
  aside { position: sticky; top: 0; }
}

@media print {
  aside { display: none; }
}
