<svg xmlns="http://www.w3.org/2000/svg" viewBox="-16 -16 32 32">
  <path d="M0 0 -14 -8 0 -16 14 -8Z" fill="#f6bb3c"/>
  <path d="M0 0 14 -8 14 8 0 16Z" fill="#ec5a72"/>
  <path d="M0 0 0 16 -14 8 -14 -8Z" fill="#35b89c"/>
</svg>
