main { --tile-width: 16.5rem }
h1 { overflow-wrap: anywhere }
