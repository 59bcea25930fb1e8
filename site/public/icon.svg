<svg xmlns="http://www.w3.org/2000/svg" viewBox="0 0 32 32"><rect width="32" height="32" rx="7" fill="#12695f"/><path d="M5 12h8v8H5z" fill="#8fc7bf"/><path d="M14 12h13v8H14z" fill="#fff"/><path d="M21 6h2v20h-2z" fill="#f2b544"/></svg>
