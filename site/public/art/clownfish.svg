<svg xmlns="http://www.w3.org/2000/svg" viewBox="0 0 64 64" stroke-linecap="round" stroke-linejoin="round">
  <path d="M17 32L7 22c-4 6-4 14 0 20zM22 23c3-9 14-12 22-4zM24 41c2 8 8 9 12 3z" fill="#f2641b"/>
  <path d="M13 32c6-9 15-14 25-14 11 0 20 7 22 14-2 8-11 14-22 14-10 0-19-5-25-14z" fill="#ff8533"/>
  <path d="M43 18.5c-4 8-4 19 0 27l5-1.5c-3-7-3-17 0-24zM28 20c3 7 3 17 0 24l5 1.5c4-8 4-19 0-27zM15 29v6l4 4V25z" fill="#fff" stroke="#10283a" stroke-width="1.2"/>
  <circle cx="52.5" cy="29" r="2.2" fill="#10283a"/>
</svg>
