<svg xmlns="http://www.w3.org/2000/svg" viewBox="0 0 64 64" stroke-linecap="round" stroke-linejoin="round">
  <path d="M15 38c-5 2-9 6-10 10 6 0 12-3 15-8z" fill="#6fbf8b"/>
  <path d="M43 30c3-7 9-9 14-7s5 8 0 10c-4 2-8 2-12 5z" fill="#9fe0a8"/>
  <path d="M9 37c3 6 30 8 39-1z" fill="#f3e6b0"/>
  <path d="M7 37c2-13 11-20 22-20s17 8 19 18c-10 4-29 5-41 2z" fill="#3f9d6b"/>
  <path d="M21 24h12l4 7-4 7M21 24l-4 8 4 7M33 24l3-5M21 24l-2-4M37 31h9M17 32H9" fill="none" stroke="#1f6a4a" stroke-width="1.6"/>
  <path d="M43 37c2 9-5 18-17 20 2-7 5-14 9-19z" fill="#9fe0a8"/>
  <circle cx="55" cy="26.5" r="1.6" fill="#10283a"/>
</svg>
