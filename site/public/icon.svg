<svg xmlns="http://www.w3.org/2000/svg" viewBox="0 0 32 32">
  <rect width="32" height="32" rx="6" fill="#7c2229"/>
  <path d="M9 16c-7-2-7 8 0 7M22 22c5 0 3-6 7-7" fill="none" stroke="#fffaec" stroke-width="2.5" stroke-linecap="round"/>
  <path d="M11 13c-5 3-5 11 0 14h9c5-3 5-11 0-14z" fill="#fffaec"/>
  <path d="M15.5 4L24 7l-5 2v3h-7V9L7 7z" fill="#f6cf5b"/>
</svg>
