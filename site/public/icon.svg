<svg xmlns="http://www.w3.org/2000/svg" viewBox="0 0 32 32"><path d="M16 1l13 7.5v15L16 31 3 23.5v-15z" fill="#f7cd4d"/><path d="M3 17q6-5 13 0t13 0v6.5L16 31 3 23.5z" fill="#3388b0"/></svg>
