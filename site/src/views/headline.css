.headline h2 { margin: 0; font-size: 1.7rem; font-weight: 400; line-height: 1.1 }
.headline strong { font-size: 2.7rem; color: var(--going) }
.headline p { margin: 0.2rem 0 0; color: #ffffffcc }
.headline .link { color: inherit }

.running-total { position: sticky; bottom: 0.7rem; width: fit-content; margin: -1rem auto 1rem; padding: 0.3rem 1rem; border-radius: 2rem; background: var(--band); color: #fbf6ea; box-shadow: 0 2px 10px #0005; pointer-events: none }
.running-total b { font: 700 1.25rem var(--font-heading); color: var(--going) }

@media (min-width: 800px), print { .running-total { display: none } }

@media (max-width: 640px) {
  .headline h2 { font-size: 1.35rem }
  .headline strong { font-size: 2.3rem }
}
