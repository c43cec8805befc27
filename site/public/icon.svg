<svg xmlns="http://www.w3.org/2000/svg" viewBox="0 0 32 32">
  <rect width="32" height="32" rx="6" fill="#0b1f24"/>
  <path d="M6 5h20l-1 7H7z" fill="#f04e62"/>
  <path d="M7 12h18l-1 8H8z" fill="#5cc8f0"/>
  <path d="M8 20h16l-1 8H9z" fill="#96d640"/>
</svg>
