<svg xmlns="http://www.w3.org/2000/svg" viewBox="0 0 64 64" stroke-linecap="round" stroke-linejoin="round">
  <path d="M23 34c-3 8-10 11-15 7s0-8 2-5M27 37c-1 9-4 16-10 17-4 0-5-3-3-5M32 38c1 7-3 12-1 18M37 37c1 9 4 16 10 17 4 0 5-3 3-5M41 34c3 8 10 11 15 7s0-8-2-5" fill="none" stroke="#f0647c" stroke-width="4.6"/>
  <path d="M32 6c10 0 16 7 16 15 0 6-4 9-4 13s-6 7-12 7-12-3-12-7-4-7-4-13c0-8 6-15 16-15z" fill="#ff8095"/>
  <path d="M26 30h0M38 30h0" stroke="#fff" stroke-width="7"/>
  <path d="M25 30h2M37 30h2" stroke="#10283a" stroke-width="2.6"/>
  <path d="M26 14h0M33 11h0M37 17h0" stroke="#ffc2cc" stroke-width="3"/>
</svg>
