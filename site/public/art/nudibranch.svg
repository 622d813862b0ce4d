<svg xmlns="http://www.w3.org/2000/svg" viewBox="0 0 64 64" stroke-linecap="round" stroke-linejoin="round">
  <path d="M18 33L9 22M18 33l-3-15M18 33l4-15M18 33l9-11" stroke="#ffa23e" stroke-width="3.5"/>
  <path d="M46 32l-1-13M52 34l4-13" stroke="#ffa23e" stroke-width="4"/>
  <path d="M3 46c8-2 10-7 20-7h30c6 0 9 4 7 7-3 4-7 0-11 2s-8-1-12 1-8-1-12 0-14 0-22-3z" fill="#ffd86b"/>
  <path d="M7 43c4-10 12-14 22-13 8 1 12-1 18-1 7 0 11 6 11 12-3 5-7 1-11 3s-7-1-11 1-8-1-12 0-10 0-17-2z" fill="#b98cff"/>
  <path d="M15 39c8-6 20 0 37-3" fill="none" stroke="#43237f" stroke-width="2.5"/>
</svg>
