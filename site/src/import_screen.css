.sheet { max-width: none; --code-min-height: 10rem; --code-max-height: 18rem }
