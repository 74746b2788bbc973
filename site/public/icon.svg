<svg xmlns="http://www.w3.org/2000/svg" viewBox="0 0 32 32"><path d="M1 3h30L16 30z" fill="#2f68b8"/><path d="M16 5c3 4 5 6.5 5 9a5 5 0 0 1-10 0c0-2.5 2-5 5-9z" fill="#7dff4f"/></svg>
