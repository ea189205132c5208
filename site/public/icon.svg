<svg xmlns="http://www.w3.org/2000/svg" viewBox="0 0 32 32"><circle cx="16" cy="16" r="16" fill="#0e1116"/><circle cx="16" cy="16" r="10" fill="none" stroke="#ffd21f" stroke-width="3" stroke-dasharray="24 7.4"/><circle cx="16" cy="16" r="4" fill="#f1f3f6"/></svg>
