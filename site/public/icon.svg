<svg xmlns="http://www.w3.org/2000/svg" viewBox="0 -8 120 120">
  <linearGradient id="owners">
    <stop offset=".33" stop-color="#ee8b6a"/><stop offset=".33" stop-color="#5fb3a8"/>
    <stop offset=".67" stop-color="#5fb3a8"/><stop offset=".67" stop-color="#efc050"/>
  </linearGradient>
  <path fill="url(#owners)" stroke="#33281f" stroke-width="6" stroke-linecap="round"
    d="M20 44V32q0-10 10-10h60q10 0 10 10v12q12-2 12 8v18q0 6-6 6H14q-6 0-6-6V52q0-10 12-8zM20 76v10M100 76v10"/>
</svg>
