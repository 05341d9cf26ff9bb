form { max-width: none }
p { margin: 0 }
