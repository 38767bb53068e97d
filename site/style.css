@import "stet/look";

@palette { color: #1f5a4c; gray: warm }

:root {
  --font-heading: Rockwell, "Roboto Slab", Georgia, "DejaVu Serif", serif;
  --girder: #173f38;
  --brass: #f6c453;
  --cream: #fff8e7;
  --paper: #f7efdc;
  --rule: #d9cba8;
  --ink: #22282a;
  --faded-ink: #665f50;
  --signal-red: #bd3425;
}

/* Several style sheets change together at these two sizes of window:

     phone:           (width < 36rem) or (height < 32rem)
     smallest phone:  (height < 20rem) or ((orientation: portrait) and (height < 35.5rem))

   They have to agree. The panel leaves room for the signal box, the words and the tools at their size
   for that window, and the cliff's marks grow to match the words. CSS can't name a condition, so each
   sheet has a copy, with the name in a comment after it. test/window_sizes.py checks the copies. */

/* Stet's notices have colors of their own. */
button:not(.primary, .ghost, .plain, :where(#notices *)) { background: #e9ddbf }
button:not(.primary, .ghost, .plain, :disabled, :where(#notices *)):hover { background: var(--rule) }

/* In high contrast, every button takes the theme's colors. Stet's look would leave one that's pressed
   or current with half of its own and half of ours, and would fade a disabled one. */
@media (forced-colors: active) {
  button:is([aria-pressed="true"], [aria-current="true"]) {
    forced-color-adjust: auto;
    color: ButtonText;
    background: ButtonFace;
    border: 3px solid ButtonText;
  }

  button:disabled { color: GrayText; border: 1px dashed GrayText; opacity: 1 }
}

/* Each line is seen under one of these skies. */
.sky-frost {
  --zenith: #6ea9d8; --horizon: #e9f1f5; --peaks: #a3bbd6;
  --lit-stone: #c9c0bd; --shaded-stone: #9a98ad;
  --turf: #fff; --meadow: #eef4f8; --pine: #35655f; --water: #8fc6e3;
}

.sky-noon {
  --zenith: #3f9bd8; --horizon: #d9f0ee; --peaks: #86b1c9;
  --lit-stone: #e6d3ac; --shaded-stone: #bba27f;
  --turf: #6aa648; --meadow: #8dbb5c; --pine: #2c6547; --water: #6dbddd;
}

.sky-canyon {
  --zenith: #3aa3ad; --horizon: #fbe6bb; --peaks: #d8a188;
  --lit-stone: #efb27c; --shaded-stone: #c9785a;
  --turf: #8ba03f; --meadow: #c9bb6a; --pine: #50683a; --water: #5cb9ba;
}

.sky-dawn {
  --zenith: #8796d2; --horizon: #ffdcbd; --peaks: #c09fc0;
  --lit-stone: #f0c8b2; --shaded-stone: #b495a5;
  --turf: #6fa565; --meadow: #8fb47c; --pine: #3c6158; --water: #a3cbe6;
}

.sky-dusk {
  --zenith: #40357a; --horizon: #fba76b; --peaks: #96598a;
  --lit-stone: #dd9f7e; --shaded-stone: #90708f;
  --turf: #8fae58; --meadow: #5c7d5b; --pine: #303f4c; --water: #a5a9dc;
  --starlight: 0.45; --panes: #ffd75e;
}

.sky-night {
  --zenith: #0c1436; --horizon: #41558d; --peaks: #222f5e;
  --lit-stone: #939ec2; --shaded-stone: #69739e;
  --turf: #7cc3a4; --meadow: #30565a; --pine: #142c3a; --water: #86b1e0;
  --starlight: 1; --panes: #ffd75e;
}
