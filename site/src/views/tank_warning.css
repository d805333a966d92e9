p { display: block; margin: 0.7rem 0; outline: none }
p:last-child { margin-bottom: 0.3rem }
