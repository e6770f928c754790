.portrait { display: block; width: 100%; height: auto; overflow: visible; stroke-linecap: round; stroke-linejoin: round }

.going { --coat: var(--going); --hat: #d9b866; --head: #fbefd9 }
.gaining { --coat: var(--new); --hat: var(--new); --head: #fff3dc }
.losing { --coat: var(--loss); --head: #fbe0da }
.left_out { --coat: var(--left-out-coat, #aaa69d); --head: var(--left-out-head, #e6e3dc) }

.coat { fill: var(--coat); transition: fill 0.2s }
.trim { fill: none; stroke: #ffffffb0; stroke-width: 1.4 }
.hair { fill: #f7f7f5; stroke: #8f8b83; stroke-width: 0.7 }
.head { fill: var(--head); stroke: #8f8b83; stroke-width: 0.7 }
.eyes, .mouth, .glasses { fill: none; stroke: #3d3932 }
.eyes { stroke-width: 1.7 }
.mouth { stroke-width: 1.1 }
.glasses { stroke-width: 0.6 }
.hat { fill: var(--hat); stroke: #0000003d; stroke-width: 0.7; animation: put-on 0.35s var(--glide) }

@keyframes put-on { from { opacity: 0; transform: translateY(-7px) } }
