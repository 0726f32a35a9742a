.record {
  --row-background: var(--card);
  margin-inline: 0;
  padding-inline: 1rem;
  border: 1px solid var(--border);
  border-radius: 0.6rem;
  background: var(--card);
}

#sent { scroll-margin-top: 12rem }
h2 { overflow-wrap: anywhere }
.progress { display: grid; justify-items: start; gap: 0.15rem }
.closing { display: inline-flex; gap: 0.5rem }
