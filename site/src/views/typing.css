.typing { display: contents }
