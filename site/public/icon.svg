<svg xmlns="http://www.w3.org/2000/svg" viewBox="-16 -16 32 32">
  <circle r="16" fill="#0b1224"/>
  <path d="M-8 -8L8 8M8 -8L-8 8" stroke="#dfe5ee" stroke-width="2"/>
  <circle r="11.5" fill="none" stroke="#f5b942" stroke-width="4"/>
  <circle r="3.5" fill="#dfe5ee"/>
</svg>
