<svg xmlns="http://www.w3.org/2000/svg" viewBox="0 0 32 32"><rect width="32" height="32" rx="7" fill="#14626b"/><path d="M16 7v18M11 25h10M7 11h18M9 11l-4 8h8zM23 11l-4 8h8z" fill="none" stroke="#fff" stroke-width="2" stroke-linecap="round" stroke-linejoin="round"/></svg>
