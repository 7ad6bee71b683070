<svg xmlns="http://www.w3.org/2000/svg" viewBox="0 0 32 32">
  <path d="M4 18a12 17 0 0 1 24 0a12 13 0 0 1-24 0" fill="#b3261e"/>
  <path d="M16 9l2.4 6.1L24.5 17.5l-6.1 2.4L16 26l-2.4-6.1L7.5 17.5l6.1-2.4z" fill="#f8ca28"/>
</svg>
