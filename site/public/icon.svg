<svg xmlns="http://www.w3.org/2000/svg" viewBox="0 0 24 24"><rect width="24" height="24" rx="5" fill="#f3e2c0"/><path d="M2 19H9C19 19 19 5 12 5S5 19 15 19H22" fill="none" stroke="#d9481f" stroke-width="2.2" stroke-linecap="round"/><circle cx="12" cy="9" r="2.4" fill="#39414b"/></svg>
