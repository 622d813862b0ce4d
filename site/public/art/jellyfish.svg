<svg xmlns="http://www.w3.org/2000/svg" viewBox="0 0 64 64" stroke-linecap="round" stroke-linejoin="round">
  <path d="M18 32c-4 7 3 11-1 19M46 32c4 7-3 11 1 19" fill="none" stroke="#f9c8f2" stroke-width="1.6"/>
  <path d="M25 32c-4 8 4 13-1 23M32 32c-4 9 4 16 0 27M39 32c-3 8 4 13 0 23" fill="none" stroke="#e684db" stroke-width="3"/>
  <path d="M11 30C11 16 20 7 32 7s21 9 21 23c-3 5-7 4-9 2-2 3-6 3-8 1-2 2-6 2-8 0-2 2-6 2-8-1-2 2-6 3-9-2z" fill="#f5a9ec"/>
  <path d="M18 22c2-6 6-9 11-10" fill="none" stroke="#fff" stroke-width="2.4"/>
</svg>
