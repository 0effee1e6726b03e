<svg xmlns="http://www.w3.org/2000/svg" width="72" height="104" viewBox="0 0 72 104">
  <g fill="#bfe3cf" opacity="0.055">
    <path id="sprig" d="M18 8c5 7 5 14 0 21c-5-7-5-14 0-21zM17 33c-8 0-12-5-12-12c7 1 11 5 12 12zM19 33c8 0 12-5 12-12c-7 1-11 5-12 12zM18 35l3 5l-3 5l-3-5z"/>
    <use href="#sprig" x="36" y="52"/>
    <path d="M0 0h.6v104H0zM36 0h.6v104H36z"/>
  </g>
</svg>
