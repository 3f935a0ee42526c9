<svg xmlns="http://www.w3.org/2000/svg" viewBox="0 0 32 32">
  <circle cx="16" cy="16" r="15" fill="#fff" stroke="#141b33" stroke-width="2"/>
  <circle cx="20" cy="20" r="8" fill="#141b33"/>
</svg>
