<svg xmlns="http://www.w3.org/2000/svg" viewBox="0 0 96 44" stroke-linecap="round" stroke-linejoin="round">
  <path d="M19 20L2 11l1 11 15 3zM20 29L4 32l4 9 14-8z" fill="#ffd84d"/>
  <path d="M45 24l-14 1-12-3M45 25l-12 6-12 0" fill="none" stroke="#e9f6fb" stroke-width="5.5"/>
  <path d="M45 14l19-2" stroke="#ffd84d" stroke-width="8"/>
  <path d="M46 24l19-2" stroke="#e9f6fb" stroke-width="10"/>
  <path d="M64 24l7 7 11-2" fill="none" stroke="#e9f6fb" stroke-width="4"/>
  <circle cx="75" cy="17" r="6" fill="#e9f6fb"/>
  <path d="M77 16h4" stroke="#0b6f96" stroke-width="4"/>
  <path d="M81 24h10v9H81zM91 26h4v5h-4z" fill="#ff8a5c"/>
</svg>
