<svg xmlns="http://www.w3.org/2000/svg" viewBox="0 0 32 32"><rect width="32" height="32" rx="7" fill="#ffc933"/><path d="M7 14v4M13 9v14M19 6v20M25 12v8" stroke="#12151c" stroke-width="3" stroke-linecap="round"/></svg>
