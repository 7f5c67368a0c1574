<svg xmlns="http://www.w3.org/2000/svg" viewBox="0 0 32 32"><rect width="32" height="32" rx="7" fill="#fbcb32"/><path d="M2 11l7 5q11-11 21 1q-10 11-21 2l-7 5l2-6.5Z" fill="#2b6047"/><circle cx="24" cy="16" r="1.4" fill="#fff"/><path d="M6 0v5M11 0v3M16 0v5M21 0v3M26 0v5" stroke="#2b2018"/></svg>
