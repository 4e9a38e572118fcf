<svg xmlns="http://www.w3.org/2000/svg" viewBox="0 0 32 32"><g transform="rotate(-8 16 16)"><path fill="#f2bd45" d="M5 17L16 5l11 12z"/><path fill="#b0402e" d="M2 16h28v5a7 7 0 0 1-7 7H9a7 7 0 0 1-7-7z"/></g></svg>
