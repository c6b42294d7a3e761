<svg xmlns="http://www.w3.org/2000/svg" viewBox="-16 -16 32 32">
  <circle r="16" fill="#22303a"/>
  <g stroke-width="7.4" stroke-linecap="round">
    <path d="M4.4 -7.6h0M8.8 0h0M4.4 7.6h0M-4.4 7.6h0" stroke="#3f9a88"/>
    <path d="M-4.4 -7.6h0" stroke="white"/>
    <path d="M-8.8 0h0" stroke="#d92b45"/>
    <path d="M0 0h0" stroke="#efd964"/>
  </g>
</svg>
