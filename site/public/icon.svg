<svg xmlns="http://www.w3.org/2000/svg" viewBox="0 0 32 32">
  <rect width="32" height="32" rx="7" fill="#b8433c"/>
  <path d="M6 26v-5h5v-5h5v-5h5V6h5v20Z" fill="#fff4e0"/>
</svg>
