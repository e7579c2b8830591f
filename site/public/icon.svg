<svg xmlns="http://www.w3.org/2000/svg" viewBox="0 0 32 32"><path fill="#b3261e" d="M0 0h32v32H0z"/><path fill="#fffdf6" d="M2 15h28v2H2zM8 7h4v18H8zM20 7h4v18h-4zM4 11h3v10H4zM25 11h3v10h-3z"/></svg>
