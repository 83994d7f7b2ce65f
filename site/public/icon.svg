<svg xmlns="http://www.w3.org/2000/svg" viewBox="0 0 32 32"><rect x="6" y="1" width="20" height="30" rx="5" fill="#7fd6c2"/><path d="M6 21h20M10 9v7M10 25v2" stroke="#1c1b3a" stroke-width="2" stroke-linecap="round"/><circle cx="19" cy="10" r="3" fill="#ff5e9c"/></svg>
