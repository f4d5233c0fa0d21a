<svg xmlns="http://www.w3.org/2000/svg" viewBox="0 0 32 32"><rect x="1" y="1" width="30" height="30" rx="7" fill="#b4ead2" stroke="#1d2b53" stroke-width="2"/><path d="M16 5c3 6 7 9 7 14a7 7 0 0 1-14 0c0-5 4-8 7-14z" fill="#1877e0"/></svg>
