<svg xmlns="http://www.w3.org/2000/svg" viewBox="0 0 32 32"><rect width="32" height="32" rx="7" fill="#182029"/><circle cx="7.5" cy="16" r="3.5" fill="#f5b041"/><rect x="14" y="12.5" width="14" height="7" rx="3.5" fill="#5fd4c4"/></svg>
