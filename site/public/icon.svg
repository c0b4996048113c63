<svg xmlns="http://www.w3.org/2000/svg" viewBox="0 0 32 32">
  <path d="M15 1q9 7 12 17H13z" fill="#4fb76f"/>
  <path d="M2 19h28q-3 9-9 9H10q-6 0-8-9z" fill="#b76f29"/>
  <ellipse cx="16" cy="28" rx="16" ry="4" fill="#439bd8" opacity=".8"/>
</svg>
