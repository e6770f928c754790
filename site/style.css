@import "stet/look";

@palette { color: #17695f; gray: warm }

:root {
  --font-size: 15px;
  --font-heading: "Iowan Old Style", "Palatino Linotype", Palatino, Georgia, "Liberation Serif", serif;
  --radius: 0.6rem;
  --gutter: max(1rem, 2vw, 50vw - 46rem);
  --glide: cubic-bezier(0.2, 0.8, 0.2, 1);
  --band: #12403b;
}

/* Green is for people who have an outing, amber for those who'd gain one, red for a loss, and violet
   for the selection. */
:root, .light {
  --going: #17756a;
  --new: #eb9a22;
  --new-text: #9a5400;
  --loss: #bb3e2e;
  --picked: #5553a8;
  --picked-soft: #e9e8f8;
  --outline: #c4bba8;
  --paper: #f6f0e3;
}

.dark { --going: #74dcc9; --new: #f5b04a; --new-text: #f5b04a; --loss: #ff9483 }

@media screen and (prefers-color-scheme: dark) {
  :root {
    --going: #5cc7b5;
    --new: #f5b04a;
    --new-text: #f5b04a;
    --loss: #ff9483;
    --picked: #aaa8f5;
    --picked-soft: #2d2c4d;
    --outline: #5b5850;
    --paper: #0f1211;
  }
}

body { background: var(--paper) }
h1, h2 { font-family: var(--font-heading) }

.masthead, .overview { padding-inline: var(--gutter); background: var(--band); color: #fbf6ea }

.masthead { display: flex; flex-wrap: wrap; align-items: center; gap: 0.4rem 1.5rem; padding-block: 0.6rem; border-bottom: 1px solid #ffffff1f }
.masthead h1 { display: flex; align-items: center; gap: 0.55rem; margin: 0; font-size: 1.3rem }
.masthead h1 svg { width: 1.4rem; height: 1.4rem; color: var(--new) }
.history { display: flex; gap: 0.2rem; margin-inline-start: auto }

.overview { display: grid; gap: 0.9rem; padding-block: 0.9rem 1.1rem }
.standing { display: grid; grid-template-columns: repeat(auto-fit, minmax(min(22rem, 100%), 1fr)); align-items: center; gap: 0.8rem 2rem }

/* The look's dark buttons are a warm gray, which is muddy on the green band. */
.masthead, .overview { --secondary: #ffffff21; --accent: #ffffff33 }

.dashboard {
  display: grid;
  grid-template-columns: minmax(0, 1.28fr) minmax(0, 1.05fr) minmax(0, 0.92fr);
  align-items: start;
  gap: 1rem;
  padding: 1rem var(--gutter) 2rem;
}

.advice { display: grid; grid-template-columns: minmax(0, 1fr); gap: 1rem }

.panel { display: grid; grid-template-columns: minmax(0, 1fr); gap: 0.6rem; padding: 0.9rem 1.1rem 1rem; border-radius: 0.9rem; background: var(--card); box-shadow: 0 0 0 1px var(--border), 0 2px 8px #0000000a }
.panel > h2, .panel > header h2 { margin: 0; font-size: 1.25rem }
.panel > p, .panel > header p { margin: 0 }
.panel > header p { font-size: 0.87rem; color: var(--muted-foreground) }

@media (prefers-reduced-motion: reduce) {
  * { animation: none !important; transition: none !important }
}
