h1 { overflow-wrap: anywhere }
#losing { margin: 0 }
