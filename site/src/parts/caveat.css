.caveat:last-child { margin-bottom: 0 }
