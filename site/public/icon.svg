<svg xmlns="http://www.w3.org/2000/svg" viewBox="0 0 32 32">
  <rect width="32" height="32" rx="7" fill="#12403b"/>
  <circle cx="16" cy="19" r="8" fill="#fbefd9"/>
  <path d="M3.5 15q1-2.3 6-2.8.5-6.2 6.5-6.2t6.5 6.2q5 .5 6 2.8z" fill="#f5b04a"/>
  <path d="M13 18.5v.1m6-.1v.1M13.3 22.2q2.7 2.6 5.4 0" fill="none" stroke="#3d3932" stroke-width="1.6" stroke-linecap="round"/>
</svg>
