<svg xmlns="http://www.w3.org/2000/svg" viewBox="0 0 32 32">
  <circle cx="16" cy="16" r="15" fill="#0f4a56" stroke="#8c7d69" stroke-width="2"/>
  <circle cx="19" cy="13" r="7" fill="#f2705f"/>
  <circle cx="19" cy="13" r="2.5" fill="#fffaf0"/>
  <circle cx="11.5" cy="20.5" r="1.5" fill="#f3eee2"/>
  <circle cx="8" cy="24" r="1.5" fill="#f3eee2"/>
</svg>
