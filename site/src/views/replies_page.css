.replies { --background: var(--card); margin: 1rem var(--gutter) 2rem }
header { display: flex; flex-wrap: wrap; align-items: center; justify-content: space-between; gap: 0.6rem }
.alert { overflow-wrap: anywhere }
