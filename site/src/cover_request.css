.request { margin: 0 }
