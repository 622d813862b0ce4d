<svg xmlns="http://www.w3.org/2000/svg" viewBox="0 0 896 80" stroke-linecap="round" stroke-linejoin="round">
  <path fill="#082d49" d="M0 52c40-18 80-20 130-6s90 6 140-8 110-4 160 10 100 4 150-10 120-6 170 8 100 22 146 6v28H0z"/>
  <g fill="none" stroke="#0b3a58" stroke-width="4">
    <path d="M84 66V36m0 16l-12-10V30m12 16l12-10V24m0 12l10-6M72 42l-9-4M612 66V30m0 24l-14-10-2-14m16 16l13-10 1-14m-1 14l11-4"/>
    <path d="M338 68c-8-14 6-22-2-40M348 68c6-12-4-20 4-32M328 68c-2-8-8-12-8-22M800 68c-8-14 6-26-2-46M810 68c6-12-4-20 4-34"/>
    <path stroke-width="9" d="M478 68V44M490 68V52M467 68l-2-13M205 68l2-18M195 68l-2-10"/>
  </g>
  <path fill="#0a2231" d="M0 70c50-12 90-8 140-4s90-8 150-4 90 8 150 2 100-6 160-2 110 8 160 2 90 16 136 6v10H0z"/>
</svg>
