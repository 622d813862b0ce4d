<svg xmlns="http://www.w3.org/2000/svg" viewBox="0 0 64 64" stroke-linecap="round" stroke-linejoin="round">
  <path d="M39 29l9-4c2 4 2 9-1 13l-8-2z" fill="#ffe29a"/>
  <path d="M27 9l1-6 4 4 4-4 1 6 5-1-2 6z" fill="#f08a24"/>
  <path d="M35 42c3 6 4 10 1 14s-11 3-11-2c0-4 6-4 5 0" fill="none" stroke="#ffb43b" stroke-width="4.5"/>
  <path d="M31 7c7 0 11 5 10 12-1 4-1 7 0 11s1 11-2 17l-6 0c-2-3-11-5-11-13 0-6 6-8 8-12-3 1-6 0-8-1l-8 3c-3 0-4-4-2-5l9-4c1-5 5-8 10-8z" fill="#ffb43b"/>
  <path d="M26 29l6 1M24 34h8M26 39l7-1M31 43l4-1" fill="none" stroke="#e07b1a" stroke-width="1.5"/>
  <circle cx="29" cy="14" r="2.2" fill="#10283a"/>
</svg>
