<svg xmlns="http://www.w3.org/2000/svg" viewBox="-16 -16 32 32"><circle r="16" fill="#ffd23f"/><path d="M-10 -7L10 7V-7L-10 7Z" fill="#0b1c2c"/></svg>
