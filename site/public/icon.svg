<svg xmlns="http://www.w3.org/2000/svg" viewBox="0 0 32 32">
  <rect width="32" height="32" rx="7" fill="#35296b"/>
  <path d="M4 28v-7h9v-6h7v-4h4V8h4v20Z" fill="#ded2ea"/>
  <circle cx="8.5" cy="16.5" r="3.5" fill="#ffc53d"/>
  <circle cx="16.5" cy="11.5" r="2.7" fill="#5ab0ff"/>
  <circle cx="22" cy="8.5" r="1.7" fill="#ffc53d"/>
</svg>
