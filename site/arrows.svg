<svg xmlns="http://www.w3.org/2000/svg" viewBox="0 0 24 24"><path d="M1 12l7-6v4h8V6l7 6-7 6v-4H8v4z" fill="#221a33"/></svg>
