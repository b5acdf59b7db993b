<svg xmlns="http://www.w3.org/2000/svg" viewBox="0 0 32 32"><circle cx="16" cy="16" r="14.5" fill="#16525c" stroke="#f4b62c" stroke-width="3"/><path d="M7 11l5-4 4 2-1 4 4 1 3-4 4 5-3 8-5 1-1-5-5 4-1-6z" fill="#dc7428"/></svg>
