.member { display: inline-flex; align-items: center; gap: 0.5rem; vertical-align: middle; font-weight: 600 }
.member > span { flex: none; width: 1.5rem }
