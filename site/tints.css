/* Each organ is shaded from its base to its tip. Petals inherit their paint from the flower. */
.tint-ivory {
  --base: #c4b078; --body: #f4ecd4; --tip: #fffefa;
  fill: url(#paint-ivory); --shade: url(#shade-ivory);
}
.tint-blush {
  --base: #c73e72; --body: #f5a0ba; --tip: #ffe6ec;
  fill: url(#paint-blush); --shade: url(#shade-blush);
}
.tint-crimson {
  --base: #54061c; --body: #be1538; --tip: #f4546a;
  fill: url(#paint-crimson); --shade: url(#shade-crimson);
}
.tint-primrose {
  --base: #cba22c; --body: #f7e58e; --tip: #fffbdc;
  fill: url(#paint-primrose); --shade: url(#shade-primrose);
}
.tint-gold {
  --base: #ad4f06; --body: #f5a915; --tip: #ffdf5e;
  fill: url(#paint-gold); --shade: url(#shade-gold);
}
.tint-coral {
  --base: #bd2a2e; --body: #fa7c55; --tip: #ffcb9c;
  fill: url(#paint-coral); --shade: url(#shade-coral);
}
.tint-sky {
  --base: #4660c0; --body: #9dbcf5; --tip: #e9f2ff;
  fill: url(#paint-sky); --shade: url(#shade-sky);
}
.tint-indigo {
  --base: #1d1468; --body: #4b46cf; --tip: #a2a2ff;
  fill: url(#paint-indigo); --shade: url(#shade-indigo);
}
.tint-plum {
  --base: #42094f; --body: #9a2fa4; --tip: #e796e2;
  fill: url(#paint-plum); --shade: url(#shade-plum);
}
.tint-dusk {
  --base: #3b1f86; --body: #a56bc0; --tip: #ffd48a;
  fill: url(#paint-dusk); --shade: url(#shade-dusk);
}
.tint-sepal, .organ.sepal {
  --base: #1c4526; --body: #42843f; --tip: #8fbf5c;
  fill: url(#paint-sepal);
}
.tint-stamen, .organ.stamen {
  --base: #fffbe6; --body: #ffe9a0; --tip: #ffab00;
  fill: url(#paint-stamen);
}
.tint-carpel, .organ.carpel {
  --base: #23806f; --body: #7fd6b4; --tip: #dcfbe4;
  fill: url(#paint-carpel);
}
