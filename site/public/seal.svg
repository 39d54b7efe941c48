<svg xmlns="http://www.w3.org/2000/svg" viewBox="0 0 32 32">
  <circle cx="16" cy="16" r="15" fill="#a13a28"/>
  <circle cx="16" cy="16" r="9" fill="none" stroke="#d98472" stroke-width="2"/>
</svg>
