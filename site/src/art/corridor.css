figure { margin: 0.7rem 0 0; overflow-x: auto; border: 1.5px solid var(--ink); }
.corridor { display: block; width: 100%; min-width: 42rem; }
.nameplate { font-size: 14px; font-weight: 700; }
.fate { fill: var(--faded-ink); font: 600 14px var(--typewriter); }
.fate.returned { fill: var(--red-ink); text-transform: uppercase; }
.fate.waved { fill: var(--green-ink); text-transform: uppercase; }
.flyover { color: #a39370; }
.flyover.taken { color: var(--green-ink); }
.arc { fill: none; stroke: currentColor; stroke-width: 3; stroke-dasharray: 7 6; }
.taken .arc { stroke-dasharray: none; }

@media (prefers-reduced-motion: no-preference) {
  figure { scroll-behavior: smooth; }
  .walker { transition: translate 0.32s ease-in-out; }
}
