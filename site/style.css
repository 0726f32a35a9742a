@import "stet/look";

@palette { color: #1f5f4a; gray: warm }

:root {
  --font-heading: Charter, "Bitstream Charter", "Iowan Old Style", Georgia, serif;
  --desk: light-dark(#f5f2ea, #171614);
  --good: light-dark(#17694b, #79d6ae);
  --bad: light-dark(#ab3a16, #ffa07c);
  --caution: light-dark(#8a5a00, #e8b05c);
}

@media screen {
  html, body { background: var(--desk) }
}

.good { color: var(--good) }
.bad { color: var(--bad) }

/* The offer to leave an order short looks alike on both screens, and unlike a suggestion. */
.tradeoff {
  border: 1px dashed var(--caution);
  border-radius: 0.4rem;
  background: color-mix(in srgb, var(--caution) 8%, var(--card));
}

/* Each supplier has one color on every screen. */
.tint-0 { --tint: light-dark(#2c7a5b, #62c39b) }
.tint-1 { --tint: light-dark(#3566b0, #85aef0) }
.tint-2 { --tint: light-dark(#9a4684, #dd92c9) }
.tint-3 { --tint: light-dark(#a96a12, #e8b05c) }
.tint-4 { --tint: light-dark(#177c8c, #62c6d6) }
.tint-5 { --tint: light-dark(#b5453f, #f0948f) }
.tint-6 { --tint: light-dark(#6953bd, #b1a1f2) }
.tint-7 { --tint: light-dark(#66741c, #b7c766) }

.dot {
  display: inline-block;
  flex: none;
  width: 0.6em;
  height: 0.6em;
  margin-inline-end: 0.4em;
  border-radius: 50%;
  background: var(--tint);
}

.screen-head {
  display: flex;
  flex-wrap: wrap;
  align-items: end;
  justify-content: space-between;
  gap: 0.75rem;
}

.screen-head h2 { margin: 0; font: 700 1.6rem var(--font-heading) }

/* The notice for a wide sheet may name dozens of skipped columns. */
.toast { align-items: safe center; max-height: 50dvh; overflow-y: auto }

@page { margin: 18mm }
