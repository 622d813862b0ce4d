<svg xmlns="http://www.w3.org/2000/svg" viewBox="0 0 1000 300" preserveAspectRatio="none">
  <linearGradient id="fade" x2="0" y2="1">
    <stop stop-color="#fff" stop-opacity=".11"/>
    <stop offset="1" stop-color="#fff" stop-opacity="0"/>
  </linearGradient>
  <path fill="url(#fade)" d="M170 0h34L110 300H20zM300 0h16L250 300h-44zM400 0h52L440 300H330zM560 0h18l24 300h-50zM660 0h46l94 300H690zM820 0h20l130 300h-56z"/>
</svg>
