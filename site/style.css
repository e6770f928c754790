@import "stet/look";

@palette { color: #17695f; gray: warm }

:root {
  --font-size: 15px;
  --font-heading: "Iowan Old Style", "Palatino Linotype", Palatino, Georgia, "Liberation Serif", serif;
  --radius: 0.6rem;
  --gutter: max(0.8rem, 1.8vw, 50vw - 46rem);
  --glide: cubic-bezier(0.2, 0.8, 0.2, 1);
  --band: #12403b;
}

/* Green is for people who have an outing, amber for those who'd gain one, red for a loss, and violet
   for the selection. */
:root, .light {
  --going: #17756a;
  --new: #eb9a22;
  --new-text: #9a5400;
  --loss: #bb3e2e;
  --picked: #5553a8;
  --picked-soft: #e9e8f8;
  --outline: #b5ab96;
  --paper: #f6f0e3;
}

.dark { --going: #74dcc9; --new: #f5b04a; --new-text: #f5b04a; --loss: #ff9483 }

@media screen and (prefers-color-scheme: dark) {
  :root {
    --going: #5cc7b5;
    --new: #f5b04a;
    --new-text: #f5b04a;
    --loss: #ff9483;
    --picked: #aaa8f5;
    --picked-soft: #2d2c4d;
    --outline: #6b675e;
    --paper: #0f1211;
    --left-out-coat: #625e57;
    --left-out-head: #a5a199;
  }
}

body { background: var(--paper) }
h1, h2 { font-family: var(--font-heading) }

/* The green band along the top. The look's dark grays are muddy on it, so these replace them. */
.masthead, .overview {
  --secondary: #ffffff21;
  --accent: #ffffff33;
  --border: transparent;
  --muted-foreground: #b9d0cb;
  padding-inline: var(--gutter);
  background: var(--band);
  color: #fbf6ea;
  print-color-adjust: exact;
}

.masthead { display: flex; flex-wrap: wrap; align-items: center; gap: 0 2rem; padding-block: 0.25rem; border-bottom: 1px solid #ffffff1f }
.masthead h1 { display: flex; align-items: center; gap: 0.55rem; margin: 0; font-size: 1.3rem }
.masthead h1 svg { width: 1.4rem; height: 1.4rem; color: var(--new) }
.history { display: flex; gap: 0.2rem; margin-inline-start: auto }

.overview { display: grid; grid-template-columns: minmax(0, 1fr); gap: 0.8rem; padding-block: 0.8rem 1rem }
.standing { display: grid; grid-template-columns: repeat(auto-fit, minmax(min(24rem, 100%), 1fr)); align-items: center; gap: 0.8rem 2rem }

[role="tabpanel"] { margin: 0; padding: 0 }

/* A name covers the people next to its owner, who still have to be clickable. */
.tip { pointer-events: none }

.dashboard, .people-and-advice, .advice { display: grid; grid-template-columns: minmax(0, 1fr); align-items: start; gap: 1rem }
.dashboard { padding: 1rem var(--gutter) 2rem }

.panel { display: grid; grid-template-columns: minmax(0, 1fr); gap: 0.6rem; padding: 0.9rem 1.1rem 1rem; border-radius: 0.9rem; background: var(--card); box-shadow: 0 0 0 1px var(--border), 0 2px 8px #0000000a; print-color-adjust: exact }
.panel > h2, .panel > header h2 { margin: 0; font-size: 1.25rem }
.panel > p, .panel > header p { margin: 0 }
.panel > header p { font-size: 0.87rem; color: var(--muted-foreground) }

@media (min-width: 800px) {
  .dashboard { grid-template-columns: minmax(0, 1.1fr) minmax(0, 1fr) }
}

/* The crowd stays in sight while the lower bars are tried. */
@media (min-width: 1180px) {
  .dashboard { grid-template-columns: minmax(0, 1fr) minmax(0, 1.58fr) }
  .people-and-advice { position: sticky; top: 1rem; grid-template-columns: minmax(0, 1.14fr) minmax(0, 1fr) }
}

@media (max-width: 640px) {
  .masthead { column-gap: 0.5rem }
  .masthead h1 { flex-basis: 100%; padding-top: 0.4rem }

  /* This leaves room for Undo and Redo beside the tabs. */
  .masthead [role="tablist"] { gap: 0.9rem }
  .history { gap: 0 }
  .history button { padding-inline: 0.45rem }
  .history svg { display: none }

  .panel { padding-inline: 0.8rem }
}

/* The lists are printed by themselves. */
@media print {
  body:has(.lists) { background: none }
  .app:has(.lists) > :not(main), main:has(.lists) > .alert { display: none }
}

@media (prefers-reduced-motion: reduce) {
  * { animation: none !important; transition: none !important }
}
