<svg xmlns="http://www.w3.org/2000/svg" viewBox="0 0 32 32">
  <circle cx="16" cy="16" r="14.5" fill="#f4e9d0" stroke="#c99a3f" stroke-width="3"/>
  <path d="M10 6h3v9h9v11h-3v-8h-6v8h-3z" fill="#17130f" transform="rotate(28 16 16)"/>
</svg>
