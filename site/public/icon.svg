<svg xmlns="http://www.w3.org/2000/svg" viewBox="0 0 32 32" stroke="#33241f" stroke-width="2" stroke-linejoin="round">
  <path fill="#6cc5c0" d="M1 31V20q7-3 15 7q8-10 15-7v11Z"/>
  <path fill="#f58f6c" d="M16 2l12 12l-12 12L4 14Z"/>
  <circle cx="16" cy="14" r="1.5"/>
</svg>
