.headline h2 { margin: 0; font-size: 1.7rem; font-weight: 400; line-height: 1.1 }
.headline strong { font-size: 2.7rem; color: var(--going) }
.headline p { margin: 0.2rem 0 0; color: #ffffffcc }
.headline .link { color: inherit }
