.season { display: flex; align-items: start; gap: 0.6rem 1rem }

.tickets { flex: 1; display: grid; grid-template-columns: repeat(auto-fit, minmax(12.6rem, 1fr)); gap: 0.55rem; margin: 0; padding: 0; list-style: none; outline: none }

/* There's room for two lines of title and two of cost, so that a new ticket doesn't push the bars down. */
.tickets > li { max-width: 20rem; min-height: 7.1rem; margin: 0; border-radius: 0.55rem }

.blank { display: grid; place-items: center; border: 1.5px dashed #ffffff45; color: #ffffffb3; font-size: 0.87rem }

.ticket { --muted-foreground: #5f584a; --secondary: #00000012; --accent: #0000001f; position: relative; display: flex; background: #fdf8ec; color: #25221c; animation: arrive 0.4s var(--glide) }
.ticket.pinned { background: #ffe9b8 }

/* These are the notches at each end of the perforation. */
.ticket::before, .ticket::after { content: ""; position: absolute; inset-inline-end: calc(2rem - 5px); width: 10px; height: 10px; border-radius: 50%; background: var(--band) }
.ticket::before { top: -5px }
.ticket::after { bottom: -5px }

.face { flex: 1; min-width: 0; display: grid; grid-template-rows: 1fr; gap: 0.05rem; padding: 0.45rem 0.2rem 0.45rem 0.6rem }
.face h3 { display: flex; gap: 0.35rem; margin: 0; font-size: 0.85rem; line-height: 1.2; text-wrap: wrap; overflow-wrap: anywhere }
.face h3 :global(svg) { flex: none; color: var(--going) }
.face small { font-size: 0.76rem; line-height: 1.3; color: var(--muted-foreground) }
.tally b { display: block; color: var(--going); font-weight: 500 }
.tally span { white-space: nowrap }
.tally b.nobody { color: inherit; font-weight: 400 }

.stub { flex: none; display: grid; place-content: space-evenly center; width: 2rem; border-inline-start: 1.5px dashed #c4bba8 }
.stub [aria-pressed="true"] { background: #25221c; color: #ffe9b8 }

/* These stay at the top, so that a blank which starts a new row doesn't move them. */
.controls { display: grid; gap: 0.3rem; padding-top: 0.8rem }
.max-outings { display: flex; align-items: center; justify-content: space-between; gap: 0.4rem }
.max-outings span { min-width: 5.2rem; text-align: center; font-weight: 600 }

@keyframes arrive { from { opacity: 0; transform: translateY(0.7rem) rotate(-2deg) } }

@media (max-width: 1279px) {
  .season { flex-direction: column-reverse; align-items: stretch }
  .controls { display: flex; justify-content: space-between; padding-top: 0 }
  .tickets { grid-template-columns: repeat(auto-fit, minmax(11.8rem, 1fr)) }
}

/* On a phone the tickets are one row that scrolls sideways. */
@media (max-width: 640px) {
  .tickets { grid-template-columns: none; grid-auto-flow: column; grid-auto-columns: 13rem; margin-inline: calc(-1 * var(--gutter)); padding-inline: var(--gutter); overflow: auto hidden }
}
