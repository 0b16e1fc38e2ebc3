<svg xmlns="http://www.w3.org/2000/svg" width="128" height="128">
  <rect width="128" height="128" fill="#143128"/>
  <g id="tile">
    <rect x="1.5" y="1.5" width="125" height="61" rx="4" fill="#1d4438"/>
    <rect x="8" y="8" width="112" height="48" rx="2" fill="#204b3e"/>
    <path d="M5 58V5h117" fill="none" stroke="#fff" stroke-opacity=".07" stroke-width="2"/>
  </g>
  <use href="#tile" x="-64" y="64"/>
  <use href="#tile" x="64" y="64"/>
</svg>
