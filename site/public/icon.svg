<svg xmlns="http://www.w3.org/2000/svg" viewBox="0 0 32 32"><rect width="32" height="32" rx="7" fill="#10131c"/><path d="M5 16Q10.5 0 16 16T27 16" fill="none" stroke="#ffb648" stroke-width="3" stroke-linecap="round"/></svg>
