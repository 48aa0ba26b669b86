/* A gradient stops working inside `display: none`, so this is given no size instead. */
.paints { position: absolute; width: 0; height: 0; }
.base { stop-color: var(--base); }
.body { stop-color: var(--body); }
.tip { stop-color: var(--tip); }
.deep { stop-color: color-mix(in oklab, var(--base), #200 22%); }

.bloom { display: block; width: 100%; height: auto; overflow: visible; }
.specimen { display: block; width: 1.9rem; height: 1.9rem; margin-inline: auto; }
.shade { fill: var(--shade); }
.organ { stroke-linejoin: round; stroke-linecap: round; }
.petal { stroke: var(--base); stroke-opacity: 0.6; stroke-width: 1.2; }
.ring-5 .petal, .ring-6 .petal { stroke-width: 2; }
.ring-7 .petal { stroke-width: 4; }
.sepal { stroke: #1f4526; stroke-opacity: 0.7; stroke-width: 1.5; }
.stamen { stroke: #8a5206; stroke-opacity: 0.6; stroke-width: 1.3; }
.carpel { stroke: #175a52; stroke-width: 5; }

.bud { transition: scale 0.6s; }
.bud path { fill: none; stroke: #3c6531; stroke-opacity: 0.6; stroke-width: 1.5; }

@media (prefers-reduced-motion: no-preference) {
  .layer { animation: unfurl 0.8s cubic-bezier(0.2, 0.9, 0.3, 1.1); }
}

@keyframes unfurl {
  from { scale: 0.3; rotate: -28deg; }
}
