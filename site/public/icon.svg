<svg xmlns="http://www.w3.org/2000/svg" viewBox="0 0 32 32">
  <rect width="32" height="32" rx="7" fill="#1c2230"/>
  <path d="M6 25v-6m5 6v-6m10 6v-6m5 6v-6" stroke="#8794ad" stroke-width="3"/>
  <path d="M16 25V6" stroke="#ffb340" stroke-width="3"/>
</svg>
