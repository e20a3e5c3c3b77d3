<svg xmlns="http://www.w3.org/2000/svg" viewBox="-16 -16 32 32">
  <circle r="14.8" fill="#161b40" stroke="#b9854f" stroke-width="2.2"/>
  <path d="M0,-12 L5.2,10.8 -9.4,-7.5 11.7,2.7 -11.7,2.7 9.4,-7.5 -5.2,10.8Z" fill="#ffc85755" fill-rule="evenodd" stroke="#ffc857" stroke-width="1.1" stroke-linejoin="round"/>
</svg>
