<svg xmlns="http://www.w3.org/2000/svg" viewBox="0 0 32 32"><rect width="32" height="32" rx="6" fill="#1b1816"/><path d="M4 11h14l-6 10H4z" fill="#f5d76b"/><path d="M21 11h7v10H15z" fill="#62c8cf"/></svg>
