<svg xmlns="http://www.w3.org/2000/svg" viewBox="0 0 64 64" stroke-linecap="round" stroke-linejoin="round">
  <g transform="rotate(-12 32 40)">
    <path d="M45 33V12M40 18h10" stroke="#c9d6dd" stroke-width="2"/>
    <path d="M21 16h7v10h-7z" fill="#b3593a"/>
    <path d="M15 24h21v11H15z" fill="#c9d6dd"/>
    <path d="M6 34h54l-9 17H11l2-5-5-3 2-4z" fill="#d98058"/>
    <path d="M21 41h0M30 41h0M39 41h0M48 41h0M21 29h0M29 29h0" stroke="#10283a" stroke-width="3.6"/>
  </g>
  <path d="M5 55c8-7 18-5 27-5s19-3 27 5z" fill="#e8d7a5"/>
</svg>
